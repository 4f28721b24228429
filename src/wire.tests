// Writes the bureau's JSON for tests. Values are given as their JSON, so that a test can choose how
// one is spelled, or send one that's wrong.

// `members` is all that goes between the braces.
pub fn object(members: Str) -> Text { "\{{members}\}" }

fn optional_member(name: Str, value: Str?) -> Text {
  if value is some(json) { ", \"{name}\": {json}" } else { "" }
}

pub fn exposure(payroll: Str = "1000000", class: Str? = `"5403"`) -> Text {
  object("\"payroll\": {payroll}" + optional_member("class", class))
}

pub fn loss(incurred: Str, medical_only: Str? = none) -> Text {
  object("\"incurred\": {incurred}" + optional_member("medical_only", medical_only))
}

// A report, which by default has one payroll of $1,000,000 in class 5403, and no losses.
pub fn filed(
  filing: Int,
  year: Int,
  losses: [Text] = [],
  exposures: [Text] = [exposure()],
  corrects: Str? = none,
) -> Text {
  object(
    "\"filing\": {filing}, \"policy_year\": {year}"
      + optional_member("corrects", corrects)
      + ", \"exposures\": [{exposures.join(", ")}], \"losses\": [{losses.join(", ")}]"
  )
}

pub fn answer(reports: [Text] = [], policy: Str = "WC-1", inception: Str = "2015-07-01") -> Text {
  object(
    "\"policy\": \"{policy}\", \"inception\": \"{inception}\", \"reports\": [{reports.join(", ")}]"
  )
}
