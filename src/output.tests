// Writes the rows that a test expects of a run. It uses none of the program's modules.

pub const header =
  "policy,rating_date,status,missing_years,year_start,year_end,filing,payroll,losses\n"

pub const mod_header =
  header.trim_end() + ",expected,expected_primary,primary,excess,weight,ballast,mod\n"

// What a row shows of its year's report. By default, it's that of `wire.filed`.
pub data Year { filing: Int, payroll: Text, losses: Text }

pub fn year(filing: Int, losses: Str = "0.00", payroll: Str = "1000000.00") -> Year {
  Year { filing, payroll, losses }
}

// A rating's years are oldest first, and a missing one is none.
pub type Outcome =
  | final(List<Year?>)
  | contingent(missing_years: Text, List<Year?>)
  | no_experience
  | unrated
  | not_tried

// The rating of a policy that has the usual reports.
pub const usual = Outcome.final([year(1), year(2), year(3)])

pub const blank_mods: [Str] = [""; 7]

// The rows for a policy that renews on July 1, if it's rated between then and the year's end. With
// rating values, `mods` has the seven cells that end each row.
pub fn rows(
  policy: Str,
  outcome: Outcome,
  rating_date: Str = "2027-07-01",
  mods: [Str] = [],
) -> Text {
  (status, missing_years, years): (Str, Str, [Year?]) = match outcome {
    :final(shown) => ("final", "", shown)
    :contingent(missing, shown) => ("contingent", missing, shown)
    :no_experience => ("no_experience", "", [])
    :unrated => ("unrated", "", [])
    :not_tried => ("unrated", "not_tried", [])
  }

  lead: [Str] = [policy, rating_date, status, missing_years]
  if years.is_empty() { return line(lead, [], mods) }

  first_start = (rating_date[..4].to_int() else panic("that isn't a date")) - 4
  List.filled_by(years.size, i => line(lead, year_cells(first_start + i, years[i]), mods)).join("")
}

fn year_cells(start: Int, shown: Year?) -> List<Text> {
  dates: List<Text> = ["{start}-07-01", "{start + 1}-07-01"]
  report = shown else return dates
  dates + ["{report.filing}", report.payroll, report.losses]
}

// A year has five cells, and those that aren't given are blank.
fn line(lead: [Str], own: [Text], mods: [Str]) -> Text {
  cells =
    lead.map(cell => "{cell}") + own + List.filled(5 - own.size, "") + mods.map(cell => "{cell}")
  cells.join(",") + "\n"
}
