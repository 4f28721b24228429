// Unit statistical reports: which one counts for a policy year, and what it adds up to.
import json { Json }
import time
import ./versions { Versions, is_replaced }

pub type Usd = Decimal(2)
pub type Amount = Usd where it >= 0

// Filing numbers rise through the life of a policy. Each should name one report, but a bureau may
// reuse one, and `is_tied` says when that leaves it unclear which report counts.
pub type Filing = Size

pub data Exposure is Json { payroll: Amount }
pub data Loss is Json { incurred: Amount }

// A report's exposures or its losses. If anything is wrong with them, they have no figures at all.
pub type Lines<T> = sound(List<T>) | bad(Box<BadLines>)

// The `fingerprint` is never shown. It's as much of the list's JSON as tells a repeat of a report
// from a different one.
pub data BadLines { problem: Text, fingerprint: Text }

// If they're bad, it fails with what `refusal` makes of their problem.
pub fn Lines.items<T, E: Owned>(self, refusal: fn(Str) -> E) -> [T] fails E {
  match self {
    :sound(items) => items
    :bad(lines) => fail refusal(lines.problem)
  }
}

// A class that isn't text has its JSON as a fingerprint too.
pub type Class = named(Text) | not_text(fingerprint: Text) | absent
pub type LossKind = ordinary | medical_only | unreadable

// Each exposure's class and each loss's kind, in the order of the report's lines. They're kept
// apart from the amounts, because only a mod needs them, and a wrong one spoils no amount.
pub data Codes { classes: Lines<Class>, kinds: Lines<LossKind> }

// A report covers a whole policy year. A correction restates all of it, and not just what changed.
pub data Report {
  filing: Filing,
  policy_year: time.Year,
  corrects: Filing? = none,
  exposures: Lines<Exposure>,
  losses: Lines<Loss>,
  codes: Box<Codes>? = none,  // They're only read if mods are wanted.
}

// Why a policy's reports can't be trusted for a rating.
pub type Flaw =
  | reused_filing(Filing)
  | total_too_large(Filing)
  | before_inception(Filing)
  | bad_figures(Filing, problem: Text)

Flaw is Shown {
  fn text(self) -> Text {
    match self {
      :reused_filing(filing) => "two different reports have filing number {filing}"
      :total_too_large(filing) => "the amounts in filing {filing} are too large to add up"
      :before_inception(filing) => "filing {filing} is for a year before the policy began"
      :bad_figures(filing, problem) => "filing {filing} has bad figures: {problem}"
    }
  }
}

// Whether a later filing stands for the same year.
spec fn is_outranked(report: Report, reports: [Report]) -> Bool {
  any other in reports {
    other.policy_year == report.policy_year
      and other.filing > report.filing
      and not is_replaced(other.filing, reports)
  }
}

// Whether this is the report that its policy year is rated on.
pub spec fn counts(report: Report, reports: [Report]) -> Bool {
  not is_replaced(report.filing, reports) and not is_outranked(report, reports)
}

// Whether a different report, for any year, shares the number of the one that counts for this year
// or of a later one that's filed under it. If none counts, that's any of the year's reports.
pub spec fn is_tied(reports: [Report], year: time.Year) -> Bool {
  any report in reports {
    report.policy_year == year
      and not is_outranked(report, reports)
      and any other in reports { other.filing == report.filing and other != report }
  }
}

// Returns the highest number in `filed`, from `lowest` up, that a different report has too.
fn highest_reused(filed: [Report], lowest: Filing, reports: [Report]) -> Filing? {
  proved require every report in filed { reports.has(report) }

  claim (result is none) == every report in filed {
    every other in reports {
      if report.filing >= lowest and other.filing == report.filing { other == report }
    }
  }

  var by_number = Map<Filing, read Report>()
  for report in filed {
    if report.filing >= lowest { by_number[report.filing] = report }
  }

  prove every report in filed {
    if report.filing >= lowest { by_number.has(report.filing) }
  }

  prove every number, report in by_number {
    report.filing == number and number >= lowest and filed.has(report)
  }

  rivals = reports.filter(other => by_number.get(other.filing) is some(report) and other != report)
  rivals.map(rival => rival.filing).max()
}

// Returns the report that counts for this year, or none if it's missing. Each report is whole, so
// it's the highest filing that hasn't been replaced.
pub fn current_report(reports: [Report], known: Versions, year: time.Year) -> Report? {
  proved require known.describes(reports)

  claim if succeeds and result is some(current) {
    reports.has(current) and current.policy_year == year and counts(current, reports)
  }

  claim if succeeds and result is none {
    every report in reports {
      if report.policy_year == year { is_replaced(report.filing, reports) }
    }
  }

  // A tie is never settled by the order of arrival, and nothing but a tie is refused.
  claim if succeeds and result is some(current) {
    every other in reports {
      if other.filing == current.filing { other == current }
    }
  }

  claim fails == is_tied(reports, year)

  filed = reports.filter(report => report.policy_year == year)
  highest = filed.map(report => report.filing).filter(filing => not known.has_later(filing)).max()

  // A later filing was moved away. But if its number is reused, the correction may have meant the
  // other report.
  lowest = highest else 0
  prove every report in reports {
    if report.policy_year == year {
      (report.filing >= lowest) == not is_outranked(report, reports)
    }
  }

  if highest_reused(filed, lowest, reports) is some(reused) { fail Flaw.reused_filing(reused) }
  filed.first_where(report => report.filing == highest)
}

pub data Totals { filing: Filing, payroll: Usd, losses: Usd }

spec fn payroll_cents(exposures: [Exposure]) -> Int { exposures.sum(line => line.payroll.units) }
spec fn loss_cents(losses: [Loss]) -> Int { losses.sum(loss => loss.incurred.units) }

pub spec fn adds_up(totals: Totals, report: Report) -> Bool {
  totals.filing == report.filing
    and report.exposures is :sound(exposures)
    and report.losses is :sound(losses)
    and totals.payroll.units == payroll_cents(exposures)
    and totals.losses.units == loss_cents(losses)
}

// Whether a report has bad figures, or a total that's too large to hold.
pub spec fn has_no_totals(report: Report) -> Bool {
  if report.exposures is :sound(exposures) and report.losses is :sound(losses) {
    (exposures.is_empty() and not losses.is_empty())
      or max(payroll_cents(exposures), loss_cents(losses)) > Int.max_value()
  } else {
    true
  }
}

pub fn Report.totals(self) -> Totals {
  claim if succeeds { adds_up(result, self) }
  claim fails == has_no_totals(self)

  // Its payroll can't be known, and a zero would make the mod wrong.
  if @exposures is :sound([]) and @losses is :sound([_, ..]) {
    fail Flaw.bad_figures(@filing, "exposures can't be empty when there are losses")
  }

  var payroll: Usd = 0, losses: Usd = 0
  for exposure in @exposures.items(problem => Flaw.bad_figures(@filing, problem)) {
    payroll = payroll.checked_add(exposure.payroll) else fail Flaw.total_too_large(@filing)
  }

  for loss in @losses.items(problem => Flaw.bad_figures(@filing, problem)) {
    losses = losses.checked_add(loss.incurred) else fail Flaw.total_too_large(@filing)
  }

  Totals { filing: @filing, payroll, losses }
}
