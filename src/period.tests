import ./samples { date }

fn period_text(inception: Str, rating_date: Str) -> Text {
  years = experience_period(date(inception), date(rating_date))
  years.map(year => "{year.start}/{year.end}").join(" ")
}

test "a renewal leaves out the year that's just ending" {
  expect period_text("2015-07-01", "2027-07-01")
    == "2023-07-01/2024-07-01 2024-07-01/2025-07-01 2025-07-01/2026-07-01"
}

test "a year that ends a day after the cutoff is left out" {
  expect period_text("2015-07-01", "2027-06-30")
    == "2022-07-01/2023-07-01 2023-07-01/2024-07-01 2024-07-01/2025-07-01"
}

test "a new policy has fewer years" {
  expect period_text("2024-01-01", "2027-01-01") == "2024-01-01/2025-01-01 2025-01-01/2026-01-01"
  expect period_text("2025-01-01", "2027-01-01") == "2025-01-01/2026-01-01"
  expect period_text("2025-01-02", "2027-01-01") == ""
  expect period_text("2030-01-01", "2027-01-01") == ""
}

test "a policy that began on a leap day moves on by one year at each renewal" {
  expect period_text("2020-02-29", "2022-02-28") == "2020-02-29/2021-02-28"
  expect period_text("2020-02-29", "2024-02-29").ends_with("2022-02-28/2023-02-28")
  expect period_text("2020-02-29", "2025-02-28").ends_with("2023-02-28/2024-02-28")
}

test "a rating on a leap day has its cutoff on February 28" {
  expect period_text("2020-02-28", "2028-02-29").ends_with("/2027-02-28")
  expect period_text("2020-03-01", "2028-02-29").ends_with("/2026-03-01")
}

test "a period can be found at either end of the calendar" {
  expect period_text("0000-01-01", "0000-01-01") == ""
  expect period_text("9999-12-31", "9999-12-31") == ""
  expect period_text("0000-12-31", "9999-12-31").ends_with("9997-12-31/9998-12-31")
}

// Some twelve years, which include leap days.
type DayOffset = Int where 0 <= it <= 4400

test "the period matches a model that renews the policy a year at a time" (
  began: DayOffset,
  rated: DayOffset,
) {
  inception = date("2020-02-29").plus_days(began) else panic("that's in range")
  rating_date = date("2020-02-29").plus_days(rated) else panic("that's in range")
  cutoff = rating_date.plus_months(-12) else panic("that's in range")

  var complete = List<PolicyYear>(), start = inception
  while start.plus_months(12) is some(end) and end <= cutoff {
    complete.push(PolicyYear { start, end })
    start = end
  }

  expect experience_period(inception, rating_date) == complete.last_items(3)
}
