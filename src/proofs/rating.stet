// A lemma for the proof that the order of the reports makes no difference.
part of rating

// A year without a tie has only one faithful experience.
proof fn is_settled(a: Experience, b: Experience, filed: [Report], refiled: [Report]) {
  require every report in filed { refiled.has(report) }
  require every report in refiled { filed.has(report) }
  require a.year == b.year and not reports.is_tied(filed, a.year.start.year)
  require is_faithful(a, filed) and is_faithful(b, refiled)

  claim a == b

  versions.same_are_replaced(filed, refiled)
}
