import ./reports { Amount, Codes, Usd }
import ./samples { date, report, set_of_2027 }

fn year(primary: Amount = 0, excess: Amount = 0) -> Figures {
  Figures { expected: 25000, expected_primary: 10000, primary, excess }
}

fn mod_of(years: [Figures]) -> Mod { Factor(years, set_of_2027()).mod }

test "the mod is rounded once, and a half goes up" {
  expect mod_of([year(475), year(), year()]) == 0.67
  expect mod_of([year(474.99), year(), year()]) == 0.66

  // The weighted excess is 474.998, which rounding to the cent would take to the half.
  expect mod_of([year(0, 2374.99), year(), year()]) == 0.66
}

test "the band goes by the reported years' total, and caps the mod" {
  expect mod_of([year(100000), year(), year()]) == 1.53
  expect mod_of([year(100000), year()]) == 1.60
}

test "below every band the mod is 1, whatever the losses" {
  small = Figures { ..year(20000, 70000), expected: 4999.99, expected_primary: 2000 }
  expect Factor([small], set_of_2027()) == Factor { band: none, mod: 1 }
}

test "the largest figures don't overflow" {
  most = Amount(Usd.units(Int.max_value()))
  (expected, ballast, mod) = each((most, most, Mod(1.75)), (Amount(0), Amount(0.01), Mod(100)))
  band = Band { from: 0, weight: 0.9999, ballast: values.Ballast(ballast), max_mod: 100 }
  set = ValueSet { ..set_of_2027(), bands: Map.of([band], each => (each.from, each)) }
  huge = Figures { expected, expected_primary: 0, primary: most, excess: most }
  expect Factor([huge, huge, huge], set).mod == mod
}

// A report with a payroll of $1,000 in this class, and a loss of $10.
fn classed(filing: Filing, policy_year: Int, class: Str) -> Report {
  codes = Codes { classes: :sound([:named(class)]), kinds: :sound([:ordinary]) }
  Report { ..report(filing, policy_year), codes: Box.of(codes) }
}

fn worksheet_of(filed: [Report]) -> Worksheet {
  history = rating.History(date("2015-07-01"), filed)
  Worksheet(rating.rate(history, date("2027-07-01")), filed, set_of_2027())
}

test "a year has the figures of the report that counts, and only its codes matter" {
  filed = [classed(1, 2024, "none"), classed(2, 2024, "5403"), classed(3, 2026, "none")]
  expect worksheet_of(filed) == Worksheet {
    years: [none, Figures { expected: 25, expected_primary: 10, primary: 10, excess: 0 }, none],
    factor: Factor { band: none, mod: 1 },
  }

  expect worksheet_of(filed[..1]) fails coded.BadCode { filing: 1, .. }
}

test "with no reported year there's no mod" {
  expect worksheet_of([]) == Worksheet { years: [none, none, none], factor: none }
}
