// A report and all its corrections are versions of one report. This finds each one's latest.
part proofs/versions

import ./reports { Filing, Report }

// Whether these are just the reports that were sent, less any `corrects` of 0 that names no filing.
pub spec fn are_meant_by(filed: [Report], sent: [Report]) -> Bool {
  filed.size == sent.size and every i, report in sent {
    if report.corrects == 0 and every other in sent { other.filing != 0 } {
      filed[i] == Report { ..report, corrects: none }
    } else {
      filed[i] == report
    }
  }
}

// Some bureaus write 0 for "corrects nothing", which mustn't make versions of all their reports.
// Every History's reports have been through this, so to the rest of this file 0 is like any number.
pub fn as_meant(take sent: List<Report>) -> List<Report> {
  claim are_meant_by(result, old sent)

  if sent.all(report => report.filing != 0) {
    for edit report in sent {
      if report.corrects == 0 { report.corrects = none }
    }
  }

  sent
}

// Whether `filing` is `original`, or corrects it, directly or through other corrections. A report
// can only correct a lower number, which needn't be on file.
pub spec fn stems_from(filing: Filing, original: Filing, filed: [Report]) -> Bool {
  decreases filing

  filing == original or any report in filed {
    report.filing == filing
      and report.corrects is some(corrected)
      and corrected < filing
      and stems_from(corrected, original, filed)
  }
}

// Whether two filings are versions of one report.
pub spec fn are_versions(one: Filing, other: Filing, filed: [Report]) -> Bool {
  opaque
  any original: Filing {
    stems_from(one, original, filed) and stems_from(other, original, filed)
  }
}

pub spec fn is_replaced(filing: Filing, filed: [Report]) -> Bool {
  opaque
  any other in filed {
    other.filing > filing and are_versions(filing, other.filing, filed)
  }
}

spec fn is_on_file(filing: Filing, filed: [Report]) -> Bool {
  any report in filed { report.filing == filing }
}

data Correction { filing: Filing, corrects: Filing }

fn corrections_in_order(filed: [Report]) -> List<Correction> {
  claim every report in filed {
    if report.corrects is some(corrects) and corrects < report.filing {
      any each in result { each.filing == report.filing and each.corrects == corrects }
    }
  }

  var corrections = List<Correction>()
  for report in filed {
    if report.corrects is some(corrects) and corrects < report.filing {
      corrections.push(Correction { filing: report.filing, corrects })
    }
  }

  corrections.sort_by(each => each.filing)
  corrections
}

// The number of each filing's latest version. One that isn't listed is its own latest.
pub type Versions { later: Map<Filing, Filing> }

fn Versions.latest(self, filing: Filing) -> Filing { @later.get(filing) else filing }

pub fn Versions.has_later(self, filing: Filing) -> Bool { @latest(filing) > filing }

pub spec fn Versions.describes(self, filed: [Report]) -> Bool {
  every report in filed {
    @has_later(report.filing) == is_replaced(report.filing, filed)
  }
}

fn Versions.pass_latest(edit self, from: Filing, to: Filing) {
  @later[to] = max(@latest(to), @latest(from))
}

// It takes two passes, since following each report's chain would be slow for a long one.
pub fn Versions.new(filed: [Report]) -> Versions {
  claim result.describes(filed)

  corrections = corrections_in_order(filed)
  var versions = Versions { later: Map() }

  // The highest number goes back through the corrections to their original.
  for at, each in reverse corrections {
    invariant every n: Filing {
      versions.latest(n) == n
        or (versions.has_later(n)
          and is_on_file(versions.latest(n), filed)
          and stems_from(versions.latest(n), n, filed))
    }

    invariant every done in corrections[at..] {
      versions.latest(done.corrects) >= versions.latest(done.filing)
    }

    proof stems_through(versions.latest(each.filing), each.filing, each.corrects, filed)
    versions.pass_latest(from: each.filing, to: each.corrects)
  }

  spec halfway = versions

  // From there it goes out to every other correction.
  for at, each in corrections {
    invariant every n: Filing { versions.latest(n) >= halfway.latest(n) }
    invariant every n: Filing {
      versions.latest(n) == n
        or (is_on_file(versions.latest(n), filed) and are_versions(n, versions.latest(n), filed))
    }

    invariant every done in corrections[..at] {
      versions.latest(done.filing) >= versions.latest(done.corrects)
    }

    proof version_through(each.filing, each.corrects, versions.latest(each.corrects), filed)
    versions.pass_latest(from: each.corrects, to: each.filing)
  }

  prove every filing: Filing {
    every other: Filing {
      every original: Filing {
        if stems_from(filing, original, filed) and stems_from(other, original, filed) {
          versions.latest(filing) >= other
        }
      }
    }
  } by {
    flows_back(halfway, other, original, filed)
    flows_on(versions, filing, original, filed)
  }

  versions
}
