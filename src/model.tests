// A plain model of the whole program, written from SPEC.md and NOTES.md, and made-up policies to
// try it on. It uses none of the program's modules, and writes its own JSON and CSV.
import random { Rng }
import time { Date }

// Amounts are in cents. A bad list is given as its JSON, with NAME for the amount's field.
pub type Figures = amounts(List<Int>) | bad(Text) | absent
pub data Filed { filing: Int, year: Int, corrects: Int?, payrolls: Figures, losses: Figures }
pub data Policy { number: Text, inception: Date, filed: List<Filed>, rating_dates: List<Date> }

fn dollars(cents: Int) -> Text { "{cents / 100}.{(cents % 100).zero_pad(2)}" }

fn lines_json(name: Str, amounts: [Int]) -> Text {
  amounts.map(cents => "\{\"{name}\": {dollars(cents)}, \"class\": \"8810\"\}").join(", ")
}

fn Figures.json(self, name: Str) -> Text? {
  match self {
    :amounts(amounts) => "[{lines_json(name, amounts)}]"
    :bad(list) => list.replace("NAME", name)
    :absent => none
  }
}

fn Figures.total(self) -> Text? {
  if self is :amounts(amounts) { dollars(amounts.sum()) } else { none }
}

// A report's cells in a row, or none if it has bad figures.
fn Filed.cells(self) -> Text? {
  (payroll, losses) = (try @payrolls.total(), try @losses.total())
  "{@filing},{payroll},{losses}"
}

fn Filed.json(self) -> Text {
  var fields: List<Text> = ["\"filing\": {@filing}", "\"policy_year\": {@year}"]
  if @payrolls.json("payroll") is some(list) { fields.push("\"exposures\": {list}") }
  if @losses.json("incurred") is some(list) { fields.push("\"losses\": {list}") }
  if @corrects is some(corrected) { fields.push("\"corrects\": {corrected}") }
  "\{{fields.join(", ")}\}"
}

// What the bureau answers for this policy.
pub fn Policy.answer(self) -> Text {
  reports = @filed.map(report => report.json()).join(", ")
  "\{\"policy\": \"{@number}\", \"inception\": \"{@inception}\", \"reports\": [{reports}]\}"
}

fn Policy.period(self, rating_date: Date) -> List<(Date, Date)> {
  cutoff = rating_date.plus_months(-12) else panic("that's in range")
  var complete = List<(Date, Date)>(), start = @inception
  while start.plus_months(12) is some(end) and end <= cutoff {
    complete.push((start, end))
    start = end
  }

  complete.last_items(3)
}

// A report's own number, and that of each report that it corrects, at any remove.
fn Policy.lineage(self, report: Filed) -> Set<Int> {
  var numbers = Set.of([report.filing])
  if report.corrects is some(corrected) and corrected < report.filing {
    numbers.add(corrected)
    for earlier in @filed {
      if earlier.filing == corrected { numbers.add_all(@lineage(earlier)) }
    }
  }

  numbers
}

fn Policy.stands(self, report: Filed) -> Bool {
  lineage = @lineage(report)
  not @filed.any(other => other.filing > report.filing and @lineage(other).has_any(lineage))
}

// Each year's highest filing that stands.
fn Policy.on_file(self) -> Map<Int, Filed> {
  var on_file = Map<Int, Filed>()
  for report in @filed.sorted_by(report => report.filing) {
    if @stands(report) { on_file[report.year] = report }
  }

  on_file
}

fn Policy.is_tied(self, year: Int) -> Bool {
  lowest = @on_file().get(year)?.filing else 0
  @filed.filter(report => report.year == year and report.filing >= lowest).any(report => {
    Set.of(@filed.filter(other => other.filing == report.filing)).size > 1
  })
}

// The rows that the program should write for this policy on this date.
pub fn Policy.rows(self, rating_date: Date) -> Text {
  (lead, period, on_file) = ("{@number},{rating_date}", @period(rating_date), @on_file())
  years = period.map(((start, _)) => Int(start.year))
  early = @filed.map(report => report.year).filter(year => year < @inception.year)
  if early.any(year => on_file.has(year)) or (early + years).any(year => @is_tied(year)) {
    return "{lead},unrated,,,,,,\n"
  }

  if years.is_empty() { return "{lead},no_experience,,,,,,\n" }
  missing = years.filter(year => not on_file.has(year)).map(year => "{year}").join(" ")
  status = if missing.is_empty() { "final" } else { "contingent" }
  var rows = ""
  for (start, end) in period {
    figures = if on_file.get(start.year) is some(report) {
      report.cells() else return "{lead},unrated,,,,,,\n"
    } else {
      ",,"
    }

    rows.add("{lead},{status},{missing},{start},{end},{figures}\n")
  }

  rows
}

// ## Made-up policies

// Half of these fall on the ends of the year or around a leap day, so that they often coincide.
fn any_date(edit rng: Rng, year: Int) -> Date {
  edges: [(Int, Int)] = [(1, 1), (2, 28), (2, 29), (3, 1), (12, 31)]
  loop {
    (month, day) = if rng.below(2) == 0 {
      edges[rng.below(edges.size)]
    } else {
      (1 + rng.below(12), 1 + rng.below(31))
    }

    if Date.of(year, month, day) is some(date) { return date }
  }
}

// The largest are too long for a float to hold exactly.
fn any_amounts(edit rng: Rng) -> List<Int> {
  bounds: [Int] = [1, 100, 100_000_000, 1 << 60]
  List.filled_by(rng.below(4), _ => rng.below(bounds[rng.below(bounds.size)]))
}

const bad_lists: [Str] = [
  "null",
  "7",
  `"none"`,
  `{"NAME": 7}`,
  "[7]",
  "[null]",
  `[{"class": "8810"}]`,
]

const bad_amounts: [Str] = [
  "-5",
  "-0.01",
  "null",
  "true",
  `"lots"`,
  "[7]",
  "0.001",
  "92233720368547758.08",
  "1e400",
]

fn any_bad_figures(edit rng: Rng) -> Figures {
  match rng.below(8) {
    0 => :absent
    1..=3 => :bad(bad_lists[rng.below(bad_lists.size)])
    else => :bad(`[{"NAME": 7}, {"NAME": ` + bad_amounts[rng.below(bad_amounts.size)] + "}]")
  }
}

fn any_figures(edit rng: Rng, may_be_bad: Bool) -> Figures {
  if may_be_bad and rng.below(8) == 0 {
    any_bad_figures(edit rng)
  } else {
    :amounts(any_amounts(edit rng))
  }
}

fn any_reports(edit rng: Rng, first_year: Int) -> List<Filed> {
  var filed = List<Filed>()
  is_careless = rng.below(2) == 0
  for next in 0..rng.below(16) {
    // Now and then a number is reused, a year is too early, or a report is sent twice.
    report = Filed {
      filing: if rng.below(20) == 0 { rng.below(next + 1) } else { next },
      year: first_year + if rng.below(100) == 0 { -1 } else { rng.below(6) },
      corrects: if rng.below(4) == 0 { rng.below(next + 2) } else { none },
      payrolls: any_figures(edit rng, is_careless),
      losses: any_figures(edit rng, is_careless),
    }

    filed.grow_by(if rng.below(10) == 0 { 2 } else { 1 }, report)
  }

  rng.shuffle(edit filed)
  filed
}

// Their numbers include some that start with another's, such as WC-1 and WC-10.
pub fn any_policies(seed: u64) -> List<Policy> {
  var rng = random.new(seed)
  List.filled_by(60, n => {
    year = 2016 + rng.below(12)
    Policy {
      number: "WC-{n}",
      inception: any_date(edit rng, year),
      filed: any_reports(edit rng, year),
      rating_dates: Set.of(
        List.filled_by(1 + rng.below(3), _ => any_date(edit rng, year + rng.below(9)))
      ).keys(),
    }
  })
}
