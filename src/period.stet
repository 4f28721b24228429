// Chooses the policy years that a rating is based on.
import time { Date }

// Coverage changes over at the start of a day, so one year's `end` is the next one's `start`.
pub data PolicyYear { start: Date, end: Date }

// A policy year is named for the calendar year in which it starts.
pub fn PolicyYear.name(self) -> time.Year { @start.year }

// A date as a number such as 20270131, in which a year later is 10,000 more.
spec fn stamp(date: Date) -> Int { date.year * 10_000 + date.month * 100 + date.day }

// The stamp of the day on which a policy has been in force for this many years.
spec fn renewal(inception: Date, age: Int) -> Int {
  is_leap_day = inception.month == 2 and inception.day == 29
  stamp(inception) + age * 10_000 - if is_leap_day and age > 0 { 1 } else { 0 }
}

// A policy that began on February 29 renews on the 28th, even in a leap year. Otherwise the year
// that ended on a 29th would miss the next renewal's cutoff by a day.
fn renewal_day(inception: Date) -> time.Day {
  if inception.month == 2 { min(inception.day, 28) } else { inception.day }
}

fn anniversary(inception: Date, year: time.Year) -> Date {
  claim stamp(result) == renewal(inception, year - inception.year)
  claim result.year == year
  require year >= inception.year

  if year == inception.year { return inception }
  Date { year, month: inception.month, day: renewal_day(inception) }
}

// Returns the experience period, oldest year first. The cutoff is a year before the rating date.
pub fn experience_period(inception: Date, rating_date: Date) -> List<PolicyYear> {
  spec cutoff = stamp(rating_date) - 10_000

  // There are at most three years. None overlap, and none end after the cutoff.
  claim result.size <= 3
  claim every i in 0..result.size {
    every j in 0..i { stamp(result[j].end) <= stamp(result[i].start) }
  }

  claim every year in result { stamp(year.end) <= cutoff }

  // Each is a complete year of this policy, and none is skipped.
  claim every year in result {
    year.start.year >= inception.year
      and stamp(year.start) == renewal(inception, year.start.year - inception.year)
      and stamp(year.end) == renewal(inception, year.start.year - inception.year + 1)
  }

  claim every i in 1..result.size { result[i - 1].end == result[i].start }

  // They're the latest such years, and there are fewer than three only if the policy is too new.
  claim if result.last() is some(latest) { stamp(latest.end) + 10_000 > cutoff }
  claim if 0 < result.size < 3 { result[0].start == inception }
  claim result.is_empty() == (renewal(inception, 1) > cutoff)

  has_renewed = (inception.month, renewal_day(inception)) <= (rating_date.month, rating_date.day)
  last_end = rating_date.year - if has_renewed { 1 } else { 2 }
  first_start = max(inception.year, last_end - 3)

  var years = List<PolicyYear>()
  for year in first_start..last_end {
    years.push(PolicyYear {
      start: anniversary(inception, year),
      end: anniversary(inception, year + 1),
    })
  }

  years
}
