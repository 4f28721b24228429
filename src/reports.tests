import random
import ./samples { report }

fn current_filing(reports: [Report], year: time.Year) -> Filing? {
  current_report(reports, Versions(reports), year)?.filing
}

test "a year with no report is missing" {
  expect current_filing([], 2024) is none
  expect current_filing([report(1, 2023)], 2024) is none
}

test "the last correction wins, even if it arrives first" {
  filed = [report(9, 2024, corrects: 4), report(1, 2024), report(4, 2024, corrects: 1)]
  expect current_filing(filed, 2024) == 9
}

test "a later filing wins, whatever the reports say that they correct" {
  expect current_filing([report(2, 2024, corrects: 1), report(3, 2024)], 2024) == 3
  expect current_filing([report(2, 2024, corrects: 3), report(3, 2024)], 2024) == 3
  expect current_filing([report(3, 2024, corrects: 3)], 2024) == 3
}

test "a correction counts even if its original never arrived" {
  expect current_filing([report(2, 2024, corrects: 1)], 2024) == 2
}

test "a report that a correction moves to another year isn't counted in both" {
  filed = [report(1, 2024), report(2, 2025, corrects: 1)]
  expect current_filing(filed, 2024) is none
  expect current_filing(filed, 2025) == 2
}

test "a report may be listed twice, but not with different figures" {
  expect current_filing([report(1, 2024), report(1, 2024)], 2024) == 1
  expect current_filing(
    [report(1, 2024), report(1, 2024, incurred: 11)],
    2024,
  ) fails :reused_filing(1)
}

test "a number that's reused is refused only if it's the year's latest" {
  twins = [report(1, 2024), report(1, 2024, incurred: 11)]
  expect current_filing(twins + [report(2, 2024)], 2024) == 2
  expect current_filing(twins + [report(2, 2025)], 2025) == 2
  expect current_filing(twins, 2025) is none
  expect current_filing([report(1, 2024), report(1, 2010)], 2024) fails :reused_filing(1)
}

test "if a year's latest report was moved away, no number down to the one that counts is reused" {
  reused = each(1..=4)
  filed = [
    report(1, 2024),
    report(2, 2024),
    report(3, 2024),
    report(4, 2024, 3),
    report(5, 2025, 4),
    report(reused, 2020),
  ]
  if reused == 1 {
    expect current_filing(filed, 2024) == 2
  } else {
    expect current_filing(filed, 2024) fails :reused_filing(reused)
  }
}

test "if no report counts for a year, none of its numbers may be reused" {
  filed = [report(1, 2024), report(2, 2024, 1), report(3, 2025, 2), report(1, 2020)]
  expect current_filing(filed, 2024) fails :reused_filing(1)
}

test "totals are exact to the cent" {
  filed = Report {
    ..report(1, 2024),
    exposures: :sound([Exposure { payroll: 0.10 }, Exposure { payroll: 0.20 }]),
    losses: :sound([]),
  }

  expect filed.totals() == Totals { filing: 1, payroll: 0.30, losses: 0 }
}

test "a total that doesn't fit is refused" {
  most = Amount(Usd.units(Int.max_value()))
  exposures: List<Exposure> = [Exposure { payroll: most }, Exposure { payroll: 0.01 }]
  losses: List<Loss> = [Loss { incurred: most }, Loss { incurred: 0.01 }]
  expect Report { ..report(1, 2024), exposures: :sound(exposures) }.totals() fails :total_too_large(
    1
  )
  expect Report { ..report(1, 2024), losses: :sound(losses) }.totals() fails :total_too_large(1)
}

type FewYears = Int where 2023 <= it <= 2025
type FewFilings = Int where 0 <= it <= 6

test "the report that counts matches a model that applies the reports in filing order" (
  history: List<(FewYears, FewFilings?)>,
  seed: u64,
) {
  var filed = List<Report>(), originals = List<Int>(), standing = List<Report>()
  for filing, (year, corrects) in history {
    filed.push(report(filing, year, corrects: corrects.map(number => Filing(number))))
    original = if corrects is some(number) and number < filing { originals[number] } else { filing }
    originals.push(original)
    standing.retain(held => originals[held.filing] != original)
    standing.push(filed[filing])
  }

  var rng = random.new(seed)
  rng.shuffle(edit filed)
  for year in 2023..=2025 {
    expect current_filing(filed, year)
      == standing.last_where(held => held.policy_year == year)?.filing
  }
}
