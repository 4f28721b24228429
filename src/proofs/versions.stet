// Lemmas about chains of corrections.
part of versions

// The number that `filing` corrects on its way back to `original`.
spec fn next_toward(filing: Filing, original: Filing, filed: [Report]) -> Filing {
  claim if filing != original and stems_from(filing, original, filed) {
    result < filing
      and stems_from(result, original, filed)
      and any report in filed { report.filing == filing and report.corrects == result }
  }

  step = filed.first_where(
    report => report.filing == filing
      and report.corrects is some(corrected)
      and corrected < filing
      and stems_from(corrected, original, filed)
  )
  step?.corrects else original
}

proof fn stems_through(filing: Filing, middle: Filing, original: Filing, filed: [Report]) {
  require stems_from(filing, middle, filed) and stems_from(middle, original, filed)
  claim stems_from(filing, original, filed)
  decreases filing

  if filing != middle {
    stems_through(next_toward(filing, middle, filed), middle, original, filed)
  }
}

proof fn version_through(filing: Filing, middle: Filing, other: Filing, filed: [Report]) {
  require stems_from(filing, middle, filed) and are_versions(middle, other, filed)
  claim are_versions(filing, other, filed)
  prove every original: Filing {
    if stems_from(middle, original, filed) { stems_from(filing, original, filed) }
  } by {
    stems_through(filing, middle, original, filed)
  }
}

// The first pass leaves each original at least as far on as all that stems from it.
proof fn flows_back(versions: Versions, filing: Filing, original: Filing, filed: [Report]) {
  require stems_from(filing, original, filed)
  require every report in filed {
    if report.corrects is some(corrected) and corrected < report.filing {
      versions.latest(corrected) >= versions.latest(report.filing)
    }
  }

  claim versions.latest(original) >= versions.latest(filing)
  decreases filing

  if filing != original {
    flows_back(versions, next_toward(filing, original, filed), original, filed)
  }
}

// The second leaves each correction at least as far on as its original.
proof fn flows_on(versions: Versions, filing: Filing, original: Filing, filed: [Report]) {
  require stems_from(filing, original, filed)
  require every report in filed {
    if report.corrects is some(corrected) and corrected < report.filing {
      versions.latest(corrected) <= versions.latest(report.filing)
    }
  }

  claim versions.latest(original) <= versions.latest(filing)
  decreases filing

  if filing != original {
    flows_on(versions, next_toward(filing, original, filed), original, filed)
  }
}

// Neither the order of the reports nor a repeat changes which are replaced.
pub proof fn same_are_replaced(filed: [Report], refiled: [Report]) {
  require every report in filed { refiled.has(report) }
  require every report in refiled { filed.has(report) }
  claim every filing: Filing { is_replaced(filing, filed) == is_replaced(filing, refiled) }

  prove every filing: Filing {
    every original: Filing {
      stems_from(filing, original, filed) == stems_from(filing, original, refiled)
    }
  }
}

// What it means for a filing to stand, for proofs that don't look inside these terms.
pub proof fn stands_alone(filed: [Report]) {
  claim every report in filed {
    every other in filed {
      if other.filing > report.filing and not is_replaced(report.filing, filed) {
        other.corrects != report.filing
          and not are_versions(report.filing, other.filing, filed)
          and not are_versions(other.filing, report.filing, filed)
      }
    }
  }
}
