// The experience modification, which compares a rating's actual losses with its expected ones.
import time
import ./coded { CodedReport }
import ./figures { Figures }
import ./rating { Experience, Rating }
import ./reports { Filing, Report }
import ./values { Band, Mod, ValueSet }

// `band` is none if the insured is too small to modify.
pub data Factor { band: Band?, mod: Mod }

// The mod in hundredths, before the cap. A weight is in ten-thousandths.
spec fn formula(years: [Figures], band: Band) -> Int {
  expected = years.sum(year => year.expected.units)
  expected_primary = years.sum(year => year.expected_primary.units)
  primary = years.sum(year => year.primary.units)
  excess = years.sum(year => year.excess.units)
  (weight, ballast) = (band.weight.units, band.ballast.units)
  figures.rounded(
    100 * (
      10_000 * primary + weight * excess + (10_000 - weight) * (expected - expected_primary)
        + 10_000 * ballast
    ),
    10_000 * (expected + ballast),
  )
}

fn divide(numerator: i128, denominator: i128) -> i128 {
  require numerator >= 0 and denominator > 0
  claim result == figures.rounded(numerator, denominator)

  numerator.div_round(denominator, :half_up) else never
}

fn Factor.new(years: [Figures], set: ValueSet) -> Factor {
  claim set.is_band_for(years.sum(year => year.expected.units), result.band)
  claim result.mod.units
    == if result.band is some(band) { min(formula(years, band), band.max_mod.units) } else { 100 }

  // These are in cents. Each year's fit in an Int, but their totals may not.
  expected = years.sum(year => i128(year.expected.units))
  expected_excess = expected - years.sum(year => i128(year.expected_primary.units))
  primary = years.sum(year => i128(year.primary.units))
  excess = years.sum(year => i128(year.excess.units))
  band = set.band_for(expected) else return Factor { band: none, mod: 1 }

  whole = values.Share(1).units
  (weight, ballast) = (band.weight.units, band.ballast.units)
  numerator = whole * (primary + ballast) + weight * excess + (whole - weight) * expected_excess
  hundredths = divide(100 * numerator, whole * (expected + ballast))
  Factor { band, mod: Mod.units(Int(min(hundredths, i128(band.max_mod.units)))) }
}

// With the lemmas in figures.stet, this shows that adding or raising a loss never lowers the mod.
pub proof fn losses_never_lower_the_mod(before: [Figures], after: [Figures], set: ValueSet) {
  require after.size == before.size
  require every i, year in after { year.are_no_better(before[i]) }

  claim Factor(after, set).mod >= Factor(before, set).mod

  prove after.sum(year => year.expected.units) == before.sum(year => year.expected.units)
  prove after.sum(year => year.expected_primary.units)
    == before.sum(year => year.expected_primary.units)
  prove after.sum(year => year.primary.units) >= before.sum(year => year.primary.units)
  prove after.sum(year => year.excess.units) >= before.sum(year => year.excess.units)
  prove every band: Band { formula(after, band) >= formula(before, band) }
}

// `years` are in the order of the rating's, and are none where a report is missing. `factor` is
// none if they all are.
pub data Worksheet { years: List<Figures?>, factor: Factor? }

fn report_numbered(filing: Filing, filed: [Report]) -> read Report {
  filed.first_where(report => report.filing == filing) else panic("a rating's reports are on file")
}

// Whether a year has the figures of the report that its row shows, or none if it shows none.
spec fn is_shown(year: Figures?, experience: Experience, filed: [Report], set: ValueSet) -> Bool {
  if experience.totals is some(totals) {
    year is some(worked) and any report in filed {
      report.filing == totals.filing
        and coded.has_good_codes(report, set)
        and any lines: CodedReport { lines.is_from(report) and worked.are_of(lines, set) }
    }
  } else {
    year is none
  }
}

spec fn shows_bad_codes(experience: Experience, filed: [Report], set: ValueSet) -> Bool {
  experience.totals is some(totals) and any report in filed {
    report.filing == totals.filing and not coded.has_good_codes(report, set)
  }
}

fn figures_of(experience: Experience, filed: [Report], set: ValueSet) -> Figures? {
  claim if succeeds { is_shown(result, experience, filed, set) }
  claim if fails { shows_bad_codes(experience, filed, set) }

  totals = try experience.totals
  Figures(CodedReport(report_numbered(totals.filing, filed), set), set)
}

// `issued` has to be a rating of `filed`.
pub fn Worksheet.new(issued: Rating, filed: [Report], set: ValueSet) -> Worksheet {
  claim if succeeds {
    result.years.size == issued.years.size
      and every i, experience in issued.years { is_shown(result.years[i], experience, filed, set) }
  }

  // A missing year adds neither expected nor actual losses.
  claim if succeeds {
    reported = result.years.filter_map(year => year)
    if reported.is_empty() { result.factor is none } else { result.factor == Factor(reported, set) }
  }

  // A bad code in any other report does no harm.
  claim if fails {
    any experience in issued.years { shows_bad_codes(experience, filed, set) }
  }

  var years = List<Figures?>()
  for experience in issued.years { years.push(figures_of(experience, filed, set)) }

  reported = years.filter_map(year => year)
  Worksheet { years, factor: if reported.is_empty() { none } else { Factor(reported, set) } }
}

// The filing number on a row names just one report, so a mod can't come from a twin of it.
pub proof fn a_row_shows_one_report(history: rating.History, rating_date: time.Date) {
  claim if rating.rate(history, rating_date) returns issued {
    every experience in issued.years {
      every one in history.reports {
        every other in history.reports {
          if one.filing == experience.totals?.filing and other.filing == one.filing { one == other }
        }
      }
    }
  }
}
