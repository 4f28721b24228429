import ./samples { report }

fn standing(filed: [Report]) -> List<Filing> {
  versions = Versions(filed)
  filed.map(each => each.filing).filter(filing => not versions.has_later(filing))
}

test "a report that names its own number or a higher one replaces nothing" {
  expect standing([report(1, 2023, each(1, 2, 3)), report(2, 2024, 3)]) == [1, 2]
}

test "a correction of a reused number replaces every version of each report that has it" {
  filed = [report(5, 2020, 2), report(5, 2020, 3), report(6, 2024, each(2, 3)), report(7, 2025, 5)]
  expect standing(filed) == [7]
}

test "a reused number doesn't make one report out of two" {
  filed = [report(5, 2020, 2), report(5, 2020, 3), report(6, 2024, 2), report(7, 2025, 3)]
  expect standing(filed) == [6, 7]
}
