// A plain model of the whole program, written from SPEC.md, NOTES.md and README.md, and made-up
// policies to try it on. It uses none of the program's modules, and writes its own JSON and CSV.
import random { Rng }
import time { Date }

// `code` is the JSON of a line's class or medical_only, and is empty if it has none.
pub data Line { cents: Int, code: Text }

// A bad list is given as its JSON, with NAME for the amount's field. In all the JSON here, an
// amount or a rating value is written as <12.50>, until `spelled` chooses how to send it.
pub type Figures = amounts(List<Line>) | bad(Text) | absent
pub data Filed { filing: Int, year: Int, corrects: Int?, payrolls: Figures, losses: Figures }
pub data Policy { number: Text, inception: Date, filed: List<Filed>, rating_dates: List<Date> }

fn dollars(cents: Int) -> Text { "{cents / 100}.{(cents % 100).zero_pad(2)}" }

// The code goes in both fields, of which each kind of line has to ignore one.
fn Line.json(self, name: Str) -> Text {
  codes = if @code.is_empty() { "" } else { ", \"class\": {@code}, \"medical_only\": {@code}" }
  "\{\"{name}\": <{dollars(@cents)}>{codes}\}"
}

fn Figures.json(self, name: Str) -> Text? {
  match self {
    :amounts(lines) => "[{lines.map(line => line.json(name)).join(", ")}]"
    :bad(list) => list.replace("NAME", name)
    :absent => none
  }
}

fn Figures.total(self) -> Text? {
  if self is :amounts(lines) { dollars(lines.sum(line => line.cents)) } else { none }
}

fn Figures.recoded(self, recode: fn(Str) -> Text) -> Figures {
  :amounts(lines) = self else return self
  :amounts(lines.map(line => Line { ..line, code: recode(line.code) }))
}

// What's left of a report once the differences that don't matter are gone.
fn Filed.essence(self, has_values: Bool) -> Filed {
  Filed {
    ..self,
    payrolls: @payrolls.recoded(code => if has_values { code } else { "" }),
    losses: @losses.recoded(code => if has_values and code is not "false" | "null" {
      code
    } else {
      ""
    }),
  }
}

// A report's cells in a row, or none if it has bad figures.
fn Filed.cells(self) -> Text? {
  if @payrolls == :amounts([]) and @losses != :amounts([]) { return none }
  (payroll, losses) = (try @payrolls.total(), try @losses.total())
  "{@filing},{payroll},{losses}"
}

fn Filed.json(self) -> Text {
  var fields: List<Text> = ["\"filing\": {@filing}", "\"policy_year\": {@year}"]
  if @payrolls.json("payroll") is some(list) { fields.push("\"exposures\": {list}") }
  if @losses.json("incurred") is some(list) { fields.push("\"losses\": {list}") }
  if @corrects is some(corrected) { fields.push("\"corrects\": {corrected}") }
  "\{{fields.join(", ")}\}"
}

// What the bureau answers for this policy.
pub fn Policy.answer(self, edit rng: Rng) -> Text {
  reports = spelled(@filed.map(report => report.json()).join(", "), edit rng)
  "\{\"policy\": \"{@number}\", \"inception\": \"{@inception}\", \"reports\": [{reports}]\}"
}

// The policy as the bureau means it. Without a filing 0, a `corrects` of 0 names nothing.
fn Policy.meant(self) -> Policy {
  if @filed.any(report => report.filing == 0) { return self }
  Policy {
    ..self,
    filed: @filed.map(report => if report.corrects == 0 {
      Filed { ..report, corrects: none }
    } else {
      report
    }),
  }
}

fn Policy.period(self, rating_date: Date) -> List<(Date, Date)> {
  cutoff = rating_date.plus_months(-12) else panic("that's in range")
  var complete = List<(Date, Date)>(), start = @inception
  while start.plus_months(12) is some(end) and end <= cutoff {
    complete.push((start, end))
    start = end
  }

  complete.last_items(3)
}

// A report's own number, and that of each report that it corrects, at any remove.
fn Policy.lineage(self, report: Filed) -> Set<Int> {
  var numbers = Set.of([report.filing])
  if report.corrects is some(corrected) and corrected < report.filing {
    numbers.add(corrected)
    for earlier in @filed {
      if earlier.filing == corrected { numbers.add_all(@lineage(earlier)) }
    }
  }

  numbers
}

fn Policy.stands(self, report: Filed) -> Bool {
  lineage = @lineage(report)
  not @filed.any(other => other.filing > report.filing and @lineage(other).has_any(lineage))
}

// Each year's highest filing that stands.
fn Policy.on_file(self) -> Map<Int, Filed> {
  var on_file = Map<Int, Filed>()
  for report in @filed.sorted_by(report => report.filing) {
    if @stands(report) { on_file[report.year] = report }
  }

  on_file
}

fn Policy.is_tied(self, year: Int, has_values: Bool) -> Bool {
  lowest = @on_file().get(year)?.filing else 0
  @filed.filter(report => report.year == year and report.filing >= lowest).any(report => {
    twins = @filed.filter(other => other.filing == report.filing)
    Set.of(twins.map(twin => twin.essence(has_values))).size > 1
  })
}

// The rows that the program should write for this policy on this date. `sets` is empty if it
// has no rating values.
pub fn Policy.rows(self, rating_date: Date, sets: [RatingSet] = []) -> Text {
  @meant().rated(rating_date, sets)
}

fn Policy.rated(self, rating_date: Date, sets: [RatingSet]) -> Text {
  has_values = not sets.is_empty()
  blanks = if has_values { ",,,,,,,,,,,,," } else { ",,,,,," }
  (lead, period, on_file) = ("{@number},{rating_date}", @period(rating_date), @on_file())
  years = period.map(((start, _)) => Int(start.year))
  early = @filed.map(report => report.year).filter(year => year < @inception.year)
  if early.any(year => on_file.has(year))
      or (early + years).any(year => @is_tied(year, has_values)) {
    return "{lead},unrated{blanks}\n"
  }

  if years.is_empty() { return "{lead},no_experience{blanks}\n" }
  missing = years.filter(year => not on_file.has(year)).map(year => "{year}").join(" ")
  status = if missing.is_empty() { "final" } else { "contingent" }
  set = sets.filter(each => each.effective <= rating_date).max_by(each => each.effective)
  mod_cells: List<Text> = if set is some(in_force) {
    in_force.cells(years.map(year => on_file.get(year))) else return "{lead},unrated{blanks}\n"
  } else {
    List.filled(years.size, "")
  }

  var rows = ""
  for i, (start, end) in period {
    figures = if on_file.get(start.year) is some(report) {
      report.cells() else return "{lead},unrated{blanks}\n"
    } else {
      ",,"
    }

    rows.add("{lead},{status},{missing},{start},{end},{figures}{mod_cells[i]}\n")
  }

  rows
}

// ## The mod

// Amounts are in cents, `max_mod` is in hundredths, and the rest are in ten-thousandths.
pub data Class { code: Text, rate: Int, primary_share: Int }
pub data Band { from: Int, weight: Int, ballast: Int, max_mod: Int }

pub data RatingSet {
  effective: Date,
  split: Int,
  loss_limit: Int,
  classes: List<Class>,
  bands: List<Band>,
}

fn four_places(units: Int) -> Text { "{units / 10_000}.{(units % 10_000).zero_pad(4)}" }

fn RatingSet.json(self) -> Text {
  classes = @classes.map(class => {
    "\{\"class\": {class.code}, \"rate\": <{four_places(class.rate)}>, "
      + "\"primary_share\": <{four_places(class.primary_share)}>\}"
  })

  bands = @bands.map(band => {
    "\{\"from\": <{dollars(band.from)}>, \"weight\": <{four_places(band.weight)}>, "
      + "\"ballast\": <{dollars(band.ballast)}>, \"max_mod\": <{dollars(band.max_mod)}>\}"
  })

  "\{\"effective\": \"{@effective}\", \"split\": <{dollars(@split)}>, "
    + "\"loss_limit\": <{dollars(@loss_limit)}>, "
    + "\"classes\": [{classes.join(", ")}], \"bands\": [{bands.join(", ")}]\}"
}

pub fn values_json(sets: [RatingSet], edit rng: Rng) -> Text {
  spelled("[{sets.map(set => set.json()).join(", ")}]", edit rng)
}

fn nearest(numerator: i128, denominator: i128) -> i128 {
  numerator / denominator + if 2 * (numerator % denominator) >= denominator { 1 } else { 0 }
}

// A report's expected, expected primary, primary and excess losses, or none if it's unfit.
fn RatingSet.figures(self, report: Filed) -> [i128; 4]? {
  (:amounts(payrolls), :amounts(losses)) = (report.payrolls, report.losses) else return none
  if payrolls.any(line => not @classes.any(class => class.code == line.code)) { return none }

  var figures: [i128; 4] = [0; 4]
  for class in @classes {
    payroll = payrolls.filter(line => line.code == class.code).sum(line => i128(line.cents))
    expected = nearest(payroll * class.rate, 1_000_000)
    figures[0] += expected
    figures[1] += nearest(expected * class.primary_share, 10_000)
  }

  for loss in losses {
    tenths = match loss.code {
      "true" => 3
      "false" | "null" | "" => 10
      else => return none
    }

    figures[2] += nearest(i128(min(loss.cents, @split)) * tenths, 10)
    figures[3] += nearest(i128(loss.cents.clamp(@split, @loss_limit) - @split) * tenths, 10)
  }

  figures
}

// The weight, ballast and mod for these totals.
fn RatingSet.mod_cells(self, totals: [i128; 4]) -> Text {
  [expected, expected_primary, primary, excess] = totals
  band = @bands.sorted_by(each => each.from).last_where(each => each.from <= expected)
    else return ",,1.00"
  weighted = band.weight * excess + (10_000 - band.weight) * (expected - expected_primary)
  mod = nearest(10_000 * (primary + band.ballast) + weighted, 100 * (expected + band.ballast))
  "{four_places(band.weight)},{dollars(band.ballast)},{dollars(Int(min(mod, i128(band.max_mod))))}"
}

// The cells that follow `losses` on each year's row, or none if the rating is unrated.
fn RatingSet.cells(self, years: [Filed?]) -> List<Text>? {
  var cells = List<Text>(), totals: [i128; 4] = [0; 4]
  for year in years {
    if year is some(report) {
      figures = try @figures(report)
      for i, cents in figures { totals[i] += cents }
      cells.push(figures.map(cents => dollars(Int(cents))).join(","))
    } else {
      cells.push(",,,")
    }
  }

  shared = if years.all(year => year is none) { ",," } else { @mod_cells(totals) }
  cells.map(own => ",{own},{shared}")
}

// ## Made-up spellings

fn any_of(edit rng: Rng, choices: [Str]) -> Text { choices[rng.below(choices.size)] }

fn any_zeros(edit rng: Rng) -> Text { "0".repeat(rng.below(3) * rng.below(15)) }

// It pads the digits with zeros, and may move the point and make up for that with an exponent.
fn any_spelling(edit rng: Rng, number: Str) -> Text {
  (whole, fraction) = number.trim_prefix("-").cut('.')
  padded = any_zeros(edit rng) + whole
  digits = padded + (fraction else "") + any_zeros(edit rng)
  point = if rng.below(2) == 0 { padded.size } else { rng.below(digits.size + 1) }
  (before, after, shift) = (digits[..point], digits[point..], padded.size - point)

  var exponent = ""
  if shift != 0 or rng.below(4) == 0 {
    exponent.add(any_of(edit rng, ["e", "E"]))
    exponent.add(if shift < 0 { "-" } else { any_of(edit rng, ["", "+"]) })
    exponent.add("{any_zeros(edit rng)}{shift.abs()}")
  }

  sign = if number.starts_with("-") { "-" } else { "" }
  if rng.below(2) == 0 {
    lead = if sign.is_empty() { any_of(edit rng, ["", "+"]) } else { sign }
    mark = if after.is_empty() { any_of(edit rng, ["", "."]) } else { "." }
    return "\"{lead}{before}{mark}{after}{exponent}\""
  }

  // Without quotes, it has to be JSON.
  units = before[before.bytes.skip(0, "0")..].pad_start(1, '0')
  "{sign}{units}{if after.is_empty() { "" } else { "." }}{after}{exponent}"
}

// Half the time, all the numbers are left plain.
pub fn spelled(json: Str, edit rng: Rng) -> Text {
  is_plain = rng.below(2) == 0
  var sent = ""
  for piece in json.split('>') {
    (text, marked) = piece.cut('<')
    sent.add(text)
    if marked is some(number) {
      sent.add(if is_plain { number } else { any_spelling(edit rng, number) })
    }
  }

  sent
}

// ## Made-up policies

// Half of these fall on the ends of the year or around a leap day, so that they often coincide.
fn any_date(edit rng: Rng, year: Int) -> Date {
  edges: [(Int, Int)] = [(1, 1), (2, 28), (2, 29), (3, 1), (12, 31)]
  loop {
    (month, day) = if rng.below(2) == 0 {
      edges[rng.below(edges.size)]
    } else {
      (1 + rng.below(12), 1 + rng.below(31))
    }

    if Date.of(year, month, day) is some(date) { return date }
  }
}

// The largest are too long for a float to hold exactly.
fn any_amount(edit rng: Rng) -> Int {
  bounds: [Int] = [1, 100, 100_000_000, 1 << 60]
  rng.below(bounds[rng.below(bounds.size)])
}

// The first three of each are good.
const class_codes: [Str] = [`"5403"`, `"8810"`, `"0042"`, `"42"`, "5403", ""]
const marks: [Str] = ["true", "false", "", "null", `"yes"`]

fn any_code(edit rng: Rng, codes: [Str]) -> Text {
  codes[rng.below(if rng.below(10) == 0 { codes.size } else { 3 })]
}

fn any_lines(edit rng: Rng, codes: [Str]) -> List<Line> {
  List.filled_by(rng.below(4), _ => Line {
    cents: any_amount(edit rng),
    code: any_code(edit rng, codes),
  })
}

const bad_lists: [Str] = [
  "null",
  "7",
  `"none"`,
  `{"NAME": 7}`,
  "[7]",
  "[null]",
  `[{"class": "8810"}]`,
]

const bad_amounts: [Str] = [
  "<-5>",
  "<-0.01>",
  "null",
  "true",
  `"lots"`,
  "[7]",
  "<0.001>",
  "<92233720368547758.08>",
  "1e400",
]

fn any_bad_figures(edit rng: Rng) -> Figures {
  match rng.below(8) {
    0 => :absent
    1..=3 => :bad(bad_lists[rng.below(bad_lists.size)])
    else => :bad(`[{"NAME": <7>}, {"NAME": ` + bad_amounts[rng.below(bad_amounts.size)] + "}]")
  }
}

fn any_figures(edit rng: Rng, may_be_bad: Bool, codes: [Str]) -> Figures {
  if may_be_bad and rng.below(8) == 0 {
    any_bad_figures(edit rng)
  } else {
    :amounts(any_lines(edit rng, codes))
  }
}

fn any_reports(edit rng: Rng, first_year: Int) -> List<Filed> {
  var filed = List<Filed>()
  is_careless = rng.below(2) == 0

  // Filings are numbered from 0 or from 1, and an original may say that it corrects 0.
  (first, uncorrected) = (rng.below(2), if rng.below(3) == 0 { some(0) } else { none })
  for next in first..first + rng.below(16) {
    // Only a careless carrier sends losses without exposures.
    payrolls = any_figures(edit rng, is_careless, class_codes)
    has_losses = is_careless or payrolls != :amounts([])

    // Now and then a number is reused, a year is too early, or a report is sent twice.
    report = Filed {
      filing: if rng.below(20) == 0 { rng.below(next + 1) } else { next },
      year: first_year + if rng.below(100) == 0 { -1 } else { rng.below(6) },
      corrects: if rng.below(4) == 0 { rng.below(next + 2) } else { uncorrected },
      payrolls,
      losses: if has_losses { any_figures(edit rng, is_careless, marks) } else { :amounts([]) },
    }

    filed.grow_by(if rng.below(10) == 0 { 2 } else { 1 }, report)

    // Or it's sent again with other codes, or without its `corrects`.
    match rng.below(30) {
      0 => filed.push(Filed {
        ..report,
        payrolls: report.payrolls.recoded(_ => any_code(edit rng, class_codes)),
      })
      1 => filed.push(Filed {
        ..report,
        losses: report.losses.recoded(_ => any_code(edit rng, marks)),
      })
      2 => filed.push(Filed { ..report, corrects: none })
      else => {}
    }
  }

  rng.shuffle(edit filed)
  filed
}

// Their numbers include some that start with another's, such as WC-1 and WC-10.
pub fn any_policies(seed: u64) -> List<Policy> {
  var rng = random.new(seed)
  List.filled_by(60, n => {
    year = 2016 + rng.below(12)
    Policy {
      number: "WC-{n}",
      inception: any_date(edit rng, year),
      filed: any_reports(edit rng, year),
      rating_dates: Set.of(
        List.filled_by(1 + rng.below(3), _ => any_date(edit rng, year + rng.below(9)))
      ).keys(),
    }
  })
}

// Half of these are at an end of the range.
fn any_between(edit rng: Rng, low: Int, high: Int) -> Int {
  match rng.below(4) {
    0 => low
    1 => high
    else => low + rng.below(high - low + 1)
  }
}

fn any_set(edit rng: Rng, effective: Date) -> RatingSet {
  (one, other) = (any_amount(edit rng), any_amount(edit rng))
  var rates = class_codes[..3 + rng.below(2)].map(code => Class {
    code,
    rate: any_between(edit rng, 0, 1_000_000),
    primary_share: any_between(edit rng, 0, 10_000),
  })

  rng.shuffle(edit rates)

  starts = Set.of(List.filled_by(1 + rng.below(4), _ => any_amount(edit rng)))
  bands = starts.map(from => Band {
    from,
    weight: any_between(edit rng, 0, 10_000),
    ballast: 1 + any_amount(edit rng),
    max_mod: any_between(edit rng, 100, 10_000),
  })

  RatingSet {
    effective,
    split: min(one, other),
    loss_limit: max(one, other),
    classes: rates,
    bands,
  }
}

// There's a set for each year from before the first of the made-up policies began.
pub fn any_sets(seed: u64) -> List<RatingSet> {
  var rng = random.new(seed)
  var sets = List.filled_by(22, n => {
    effective = any_date(edit rng, 2015 + n)
    any_set(edit rng, effective)
  })

  rng.shuffle(edit sets)
  sets
}
