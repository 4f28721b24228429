// The CSV that the analyst gives, and the CSV of ratings that they get back. The ratings have the
// columns of a list too, so that their rows can be given again for a reissue.
import csv
import time { Date }
import ./rating { Experience, Rating }
import ./reports

type PolicyNumber = Text where not it.is_empty(), "can't be blank"
data Wanted is csv.Csv { policy: PolicyNumber, rating_date: Date }

// Each policy's rating dates, in the order in which they're first listed.
pub type Worklist = Map<Text, Set<Date>>

pub fn parse_worklist(text: Str) -> Worklist {
  var worklist = Worklist()
  for wanted in csv.decode<Wanted>(text, ',', csv.RecordOptions { trim_cells: true }) {
    worklist.get_or_insert(wanted.policy, Set()).add(wanted.rating_date)
  }

  worklist
}

// A missing report's figures are blank, since a zero would pass for a year with no losses.
data Row is csv.Csv {
  policy: Text,
  rating_date: Date,
  status: Text,
  missing_years: Text = "",
  year_start: Date? = none,
  year_end: Date? = none,
  filing: Int? = none,
  payroll: reports.Usd? = none,
  losses: reports.Usd? = none,
}

pub fn header() -> Text { csv.column_names<Row>().join(",") + "\n" }

fn format_rows(rows: [Row]) -> Text {
  var writer = csv.Writer.for_programs(',', line_ending: :lf)
  writer.use_header(csv.column_names<Row>())
  for row in rows {
    writer.write_record(row) catch _ { panic("every field fits in a cell") }
  }

  writer.take_text()
}

fn Row.with_experience(self, experience: Experience) -> Row {
  Row {
    ..self,
    year_start: experience.year.start,
    year_end: experience.year.end,
    filing: experience.totals?.filing,
    payroll: experience.totals?.payroll,
    losses: experience.totals?.losses,
  }
}

// A rating has a row for each year, or a single row if it has no years.
pub fn format_rating(policy: Str, rating_date: Date, issued: Rating) -> Text {
  missing_years = issued.missing_years().map(year => "{year}").join(" ")
  row = Row { policy, rating_date, status: issued.status.name, missing_years }
  if issued.years.is_empty() { return format_rows([row]) }
  format_rows(issued.years.map(experience => row.with_experience(experience)))
}

pub fn format_unrated(policy: Str, rating_date: Date) -> Text {
  format_rows([Row { policy, rating_date, status: "unrated" }])
}
