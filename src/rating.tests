import ./samples { date, report }

// The experience period is 2023 to 2025, unless the policy is newer.
fn rate_renewal(filed: [Report], inception: Str = "2015-07-01") -> Rating {
  rate(History(date(inception), filed), date("2027-07-01"))
}

test "a rating is final only if none of its three reports is missing" {
  years: [time.Year] = [2023, 2024, 2025]
  missing = years.filter(_ => each(true, false))
  rating = rate_renewal(years.filter(year => not missing.has(year)).map(year => report(year, year)))
  expect rating.status == if missing.is_empty() { Status.final } else { Status.contingent }
  expect rating.missing_years() == missing
}

test "an older or newer year doesn't stand in for a missing one" {
  rating = rate_renewal([report(1, 2022), report(2, 2023), report(3, 2024), report(4, 2026)])
  expect rating.status == :contingent and rating.missing_years() == [2025]
}

test "each year has the figures of its latest correction" {
  rating = rate_renewal([
    report(4, 2023, corrects: 1, incurred: 40),
    report(1, 2023, incurred: 10),
    report(2, 2024, incurred: 20),
    report(3, 2025, incurred: 30),
  ])
  expect rating.years.filter_map(experience => experience.totals?.losses) == [40, 20, 30]
}

test "years before a policy began aren't missing" {
  expect rate_renewal([report(1, 2025)], inception: "2025-07-01").status == :final
  expect rate_renewal([], inception: "2026-07-01").status == :no_experience
}

test "a report from before the policy began is refused" {
  expect rate_renewal([report(7, 2025)], inception: "2026-07-01") fails :before_inception(7)
}

test "a report from before the policy began does no harm once a correction has moved it" {
  rating = rate_renewal([report(1, 2023), report(2, 2014), report(3, 2025), report(4, 2024, 2)])
  expect rating.status == :final
  expect rating.years.filter_map(experience => experience.totals?.filing) == [1, 4, 3]
}

test "moving one report from before the policy began doesn't hide another" {
  expect rate_renewal([
    report(1, 2014),
    report(2, 2014),
    report(3, 2024, 2),
  ]) fails :before_inception(1)
}

test "a tie is refused only in a year of the period" {
  year = each(2022..=2026)
  filed = [report(1, year), report(1, year, incurred: 11)]
  if 2023 <= year <= 2025 {
    expect rate_renewal(filed) fails :reused_filing(1)
  } else {
    expect rate_renewal(filed).missing_years() == [2023, 2024, 2025]
  }
}

test "a report with bad figures still replaces and outranks others, and stops only where it counts" {
  lines = reports.BadLines { problem: "losses is needed", fingerprint: "" }
  bad = Report { ..report(2, 2024, each(none, 1)), losses: :bad(Box.of(lines)) }
  expect rate_renewal([report(1, 2024), bad]) fails :bad_figures(2, _)
  expect rate_renewal([bad, report(3, 2024)]).missing_years() == [2023, 2025]

  moved = Report { ..bad, policy_year: 2026, corrects: 1 }
  expect rate_renewal([report(1, 2024), moved]).missing_years() == [2023, 2024, 2025]
  expect rate_renewal([Report { ..bad, policy_year: 2014 }]) fails :before_inception(2)
}

test "a total that doesn't fit is refused only if its report counts" {
  most = reports.Loss { incurred: reports.Amount(reports.Usd.units(Int.max_value())) }
  huge = Report { ..report(1, 2024), losses: :sound([most, most]) }
  expect rate_renewal([huge]) fails :total_too_large(1)
  expect rate_renewal([huge, report(2, 2024)]).missing_years() == [2023, 2025]
  expect rate_renewal([Report { ..huge, policy_year: 2022 }]).status == :contingent
}
