// The CSV that the analyst gives, and the CSV of ratings that they get back. The ratings have the
// columns of a list too, so that their rows can be given again for a reissue.
import csv
import format { Flat }
import time { Date }
import ./figures { Figures }
import ./modification { Factor, Worksheet }
import ./rating { Experience, Rating }
import ./reports
import ./values

// A line break would split its rows of output, which are picked by line for the next run.
type PolicyNumber = Text
  where not it.is_empty(), "can't be blank",
    not it.has('\n') and not it.has('\r'), "can't have a line break"

data Wanted is csv.Csv { policy: PolicyNumber, rating_date: Date }

// Each policy's rating dates, in the order in which they're first listed.
pub type Worklist = Map<Text, Set<Date>>

// Other columns may share a name, but it would be a guess which of two policies or dates was meant.
fn check_header(text: Str) {
  var rows = csv.reader(text, ',')
  if not rows.next() { return }
  for name in csv.column_names<Wanted>() {
    if rows.row.count(heading => heading.trim() == name) > 1 {
      fail csv.ParseError { line: rows.line, kind: :duplicate_column }
    }
  }
}

pub fn parse_worklist(text: Str) -> Worklist {
  strict = csv.repair(text, ',', csv.Leniency { trim_around_quotes: true })
  check_header(strict)

  header_rules = csv.HeaderRules { duplicate_names: :first }
  options = csv.Options { header_rules, max_row_bytes: strict.size }
  records = csv.RecordOptions { trim_cells: true }

  var worklist = Worklist()
  for wanted in csv.decode_with<Wanted>(strict, options, records: records) {
    worklist.get_or_insert(wanted.policy, Set()).add(wanted.rating_date)
  }

  worklist
}

// A missing report's figures are blank, since a zero would pass for a year with no losses.
data Row is csv.Csv {
  policy: Text,
  rating_date: Date,
  status: Text,
  missing_years: Text = "",
  year_start: Date? = none,
  year_end: Date? = none,
  filing: Int? = none,
  payroll: reports.Usd? = none,
  losses: reports.Usd? = none,
}

// With rating values, a row also has its year's figures, and then its rating's.
data ModRow is csv.Csv {
  plain: Flat<Row>,
  expected: reports.Usd? = none,
  expected_primary: reports.Usd? = none,
  primary: reports.Usd? = none,
  excess: reports.Usd? = none,
  weight: values.Share? = none,
  ballast: reports.Usd? = none,
  mod: values.Mod? = none,
}

pub fn header(has_mods: Bool) -> Text {
  names = if has_mods { csv.column_names<ModRow>() } else { csv.column_names<Row>() }
  names.join(",") + "\n"
}

fn format_rows<R: csv.Csv>(rows: [R]) -> Text {
  var writer = csv.Writer.for_programs(',', line_ending: :lf)
  writer.use_header(csv.column_names<R>())
  for row in rows {
    writer.write_record(row) catch _ { panic("every field fits in a cell") }
  }

  writer.take_text()
}

fn Row.with_experience(self, experience: Experience) -> Row {
  Row {
    ..self,
    year_start: experience.year.start,
    year_end: experience.year.end,
    filing: experience.totals?.filing,
    payroll: experience.totals?.payroll,
    losses: experience.totals?.losses,
  }
}

// Whether a row has a year's dates and figures. They're blank if its report is missing, and only
// then.
spec fn shows(row: Row, experience: Experience) -> Bool {
  row.year_start == experience.year.start
    and row.year_end == experience.year.end
    and if experience.totals is some(totals) {
      row.filing == totals.filing and row.payroll == totals.payroll and row.losses == totals.losses
    } else {
      has_no_figures(row)
    }
}

spec fn has_no_figures(row: Row) -> Bool {
  row.filing is none and row.payroll is none and row.losses is none
}

fn format_years(years: [time.Year]) -> Text { years.map(year => "{year}").join(" ") }

// A rating has a row for each year, or a single row if it has no years.
fn rows_of(policy: Str, rating_date: Date, issued: Rating) -> List<Row> {
  claim result.size == max(issued.years.size, 1)
  claim every i, experience in issued.years { shows(result[i], experience) }
  claim if issued.years.is_empty() { has_no_figures(result[0]) }
  claim every row in result {
    row.policy == policy
      and row.rating_date == rating_date
      and row.status == issued.status.name
      and row.missing_years == format_years(issued.missing_years())
  }

  // No row says final with a blank where a figure should be.
  claim every row in result {
    if row.status == "final" { row.payroll is not none and row.losses is not none }
  }

  missing_years = format_years(issued.missing_years())
  row = Row { policy, rating_date, status: issued.status.name, missing_years }
  if issued.years.is_empty() { return [row] }
  issued.years.map(experience => row.with_experience(experience))
}

pub fn format_rating(policy: Str, rating_date: Date, issued: Rating) -> Text {
  format_rows(rows_of(policy, rating_date, issued))
}

fn ModRow.new(plain: Row, year: Figures?, factor: Factor?) -> ModRow {
  ModRow {
    plain: Flat(plain),
    expected: year?.expected,
    expected_primary: year?.expected_primary,
    primary: year?.primary,
    excess: year?.excess,
    weight: factor?.band?.weight,
    ballast: factor?.band?.ballast,
    mod: factor?.mod,
  }
}

// Whether a row has a year's figures and a rating's, with blanks for whichever there aren't.
spec fn shows_mod(row: ModRow, year: Figures?, factor: Factor?) -> Bool {
  row.expected == year?.expected
    and row.expected_primary == year?.expected_primary
    and row.primary == year?.primary
    and row.excess == year?.excess
    and row.weight == factor?.band?.weight
    and row.ballast == factor?.band?.ballast
    and row.mod == factor?.mod
}

fn mod_rows_of(policy: Str, rating_date: Date, issued: Rating, worked: Worksheet) -> List<ModRow> {
  require worked.years.size == issued.years.size

  claim result.map(row => row.plain.value) == rows_of(policy, rating_date, issued)
  claim every i, year in worked.years { shows_mod(result[i], year, worked.factor) }
  claim if worked.years.is_empty() { shows_mod(result[0], none, none) }

  rows = rows_of(policy, rating_date, issued)
  if worked.years.is_empty() { return [ModRow { plain: Flat(rows[0]) }] }
  List.filled_by(rows.size, i => ModRow(rows[i], worked.years[i], worked.factor))
}

pub fn format_modified(policy: Str, rating_date: Date, issued: Rating, worked: Worksheet) -> Text {
  format_rows(mod_rows_of(policy, rating_date, issued, worked))
}

fn format_without_figures(row: Row, has_mods: Bool) -> Text {
  if has_mods { format_rows([ModRow { plain: Flat(row) }]) } else { format_rows([row]) }
}

pub fn format_unrated(policy: Str, rating_date: Date, has_mods: Bool) -> Text {
  format_without_figures(Row { policy, rating_date, status: "unrated" }, has_mods)
}

// It's an unrated row with a mark, so that the next slice can take just those that have it.
pub fn format_not_tried(policy: Str, rating_date: Date, has_mods: Bool) -> Text {
  row = Row { policy, rating_date, status: "unrated", missing_years: "not_tried" }
  format_without_figures(row, has_mods)
}
