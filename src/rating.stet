// Puts a policy's reports together into a rating.
part proofs/rating

import time { Date }
import ./period { PolicyYear }
import ./reports { Report, Totals }
import ./versions { Versions }

// All that the bureau has on file for a policy.
pub type History { pub readonly inception: Date, pub readonly reports: List<Report> }

pub spec fn History.is_from(self, sent: [Report]) -> Bool { versions.are_meant_by(@reports, sent) }

pub fn History.new(inception: Date, take sent: List<Report>) -> History {
  claim result.inception == inception and result.is_from(old sent)

  History { inception, reports: versions.as_meant(sent) }
}

// A year's `totals` are none if its report is missing.
pub data Experience { year: PolicyYear, totals: Totals? }

pub type Status = final | contingent | no_experience

pub type Rating { pub readonly status: Status, pub readonly years: List<Experience> }
  // A rating is contingent if any report is missing, and final only if it has them all.
  claim (@status is :contingent) == @years.any(each => each.totals is none)
  claim (@status is :no_experience) == @years.is_empty()

fn Rating.new(take years: List<Experience>) -> Rating {
  status: Status = if years.is_empty() {
    :no_experience
  } else if years.any(each => each.totals is none) {
    :contingent
  } else {
    :final
  }

  Rating { status, years }
}

pub fn Rating.missing_years(self) -> List<time.Year> {
  claim every each in @years {
    if each.totals is none { result.has(each.year.start.year) }
  }

  claim every name in result {
    any each in @years { each.year.start.year == name and each.totals is none }
  }

  @years.filter(each => each.totals is none).map(each => each.year.name())
}

fn experience_of(year: PolicyYear, filed: [Report], known: Versions) -> Experience {
  proved require known.describes(filed)

  claim if succeeds { result.year == year and is_faithful(result, filed) }
  claim fails == is_unratable(year.start.year, filed)
  claim if fails reports.Flaw(flaw) { blames_what_stands(flaw, filed) }

  report = reports.current_report(filed, known, year.name())
    else return Experience { year, totals: none }
  Experience { year, totals: report.totals() }
}

// A report for an earlier year suggests that the inception is wrong, and that years would be left
// out, unless a correction has moved it.
fn check_inception(history: History, known: Versions) {
  proved require known.describes(history.reports)

  claim fails == predates_inception(history)
  claim if fails reports.Flaw(flaw) { blames_what_stands(flaw, history.reports) }

  years = history.reports.map(report => report.policy_year)
  for year in Set.of(years.filter(year => year < history.inception.year)) {
    if reports.current_report(history.reports, known, year) is some(early) {
      fail reports.Flaw.before_inception(early.filing)
    }
  }
}

pub fn rate(history: History, rating_date: Date) -> Rating {
  spec filed = history.reports
  spec wanted = period.experience_period(history.inception, rating_date)

  // The rules: when there's a rating, and what it has. A tie outside the period does no harm.
  claim fails
    == (predates_inception(history) or any year in wanted { is_unratable(year.start.year, filed) })
  claim if succeeds { result.years.map(each => each.year) == wanted }
  claim if succeeds {
    every each in result.years { is_faithful(each, filed) }
  }

  // The harms that must never happen, whatever the rules say.
  claim if succeeds { is_final_only_if_filed(result, filed) }
  claim if succeeds { uses_nothing_superseded(result, filed) }
  claim if succeeds { hides_no_bad_figures(result, filed) }
  claim if succeeds { has_payroll_for_its_losses(result, filed) }
  claim if succeeds { counts_nothing_twice(result, filed) }
  claim if fails reports.Flaw(flaw) { blames_what_stands(flaw, filed) }

  known = Versions(history.reports)
  check_inception(history, known)

  var years = List<Experience>()
  for year in period.experience_period(history.inception, rating_date) {
    years.push(experience_of(year, history.reports, known))
  }

  proof versions.stands_alone(history.reports)
  Rating(years)
}

// ## The rules

// Whether a year has the totals of the report that counts for it, or none if there's no such
// report. So no carrier is asked for a report that's on file and stands.
spec fn is_faithful(experience: Experience, filed: [Report]) -> Bool {
  year = experience.year.start.year
  if experience.totals is some(totals) {
    any report in filed {
      report.policy_year == year
        and reports.counts(report, filed)
        and reports.adds_up(totals, report)
    }
  } else {
    every report in filed {
      if report.policy_year == year { versions.is_replaced(report.filing, filed) }
    }
  }
}

// Whether a year has no one report to go by, or has one whose figures are bad or can't be added up.
spec fn is_unratable(year: time.Year, filed: [Report]) -> Bool {
  reports.is_tied(filed, year) or any report in filed {
    report.policy_year == year and reports.counts(report, filed) and reports.has_no_totals(report)
  }
}

// Whether a year before the inception has a report that counts, or has a tie for it.
spec fn predates_inception(history: History) -> Bool {
  any report in history.reports {
    report.policy_year < history.inception.year
      and (reports.counts(report, history.reports)
        or reports.is_tied(history.reports, report.policy_year))
  }
}

// ## The harms

// Nobody is rated as final on a year for which nothing was filed.
spec fn is_final_only_if_filed(issued: Rating, filed: [Report]) -> Bool {
  if issued.status is :final {
    every each in issued.years {
      any report in filed { report.policy_year == each.year.start.year }
    }
  }
}

// No figures come from a report that was corrected, or from one of two that share a number.
spec fn uses_nothing_superseded(issued: Rating, filed: [Report]) -> Bool {
  every each in issued.years {
    if each.totals is some(totals) {
      every report in filed {
        if report.filing > totals.filing {
          report.corrects != totals.filing
            and (report.policy_year != each.year.start.year
              or versions.is_replaced(report.filing, filed))
        } else if report.filing == totals.filing {
          report.policy_year == each.year.start.year and reports.adds_up(totals, report)
        }
      }
    }
  }
}

// Bad figures never become a zero, a missing year or an earlier report's figures.
spec fn hides_no_bad_figures(issued: Rating, filed: [Report]) -> Bool {
  every each in issued.years {
    every report in filed {
      if report.policy_year == each.year.start.year
          and (report.exposures is :bad(_) or report.losses is :bad(_)) {
        versions.is_replaced(report.filing, filed)
          or (each.totals is some(totals) and totals.filing > report.filing)
      }
    }
  }
}

// No loss is rated against a payroll that the carrier never stated.
spec fn has_payroll_for_its_losses(issued: Rating, filed: [Report]) -> Bool {
  every each in issued.years {
    every report in filed {
      if report.filing == each.totals?.filing and report.losses != :sound([]) {
        report.exposures is :sound(exposures) and exposures.size > 0
      }
    }
  }
}

// No losses are counted twice, through two versions of one report.
spec fn counts_nothing_twice(issued: Rating, filed: [Report]) -> Bool {
  every i, one in issued.years {
    every j, other in issued.years {
      if i != j and one.totals is some(first) and other.totals is some(second) {
        not versions.are_versions(first.filing, second.filing, filed)
      }
    }
  }
}

// Nobody goes unrated for a mistake that has since been corrected. A reused number is left out,
// since it's then unclear which report a correction meant.
spec fn blames_what_stands(flaw: reports.Flaw, filed: [Report]) -> Bool {
  match flaw {
    :before_inception(filing) | :total_too_large(filing) | :bad_figures(filing, _) => {
      any report in filed {
        report.filing == filing and not versions.is_replaced(filing, filed)
      }
    }
    :reused_filing(_) => true
  }
}

// Neither the order in which reports arrive nor an exact repeat changes a rating, or whether
// there is one.
pub proof fn arrival_is_ignored(one: History, other: History, rating_date: Date) {
  require one.inception == other.inception
  require every report in one.reports { other.reports.has(report) }
  require every report in other.reports { one.reports.has(report) }

  claim if rate(one, rating_date) returns issued { rate(other, rating_date) == issued }

  versions.same_are_replaced(one.reports, other.reports)
  if rate(one, rating_date) returns first and rate(other, rating_date) returns second {
    prove every i in 0..first.years.size { first.years[i] == second.years[i] } by {
      is_settled(first.years[i], second.years[i], one.reports, other.reports)
    }
  }
}
