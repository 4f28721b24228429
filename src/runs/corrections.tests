// Which report stands for a year, once some have been corrected.
import server/scenarios { Peers }
import ../main { fake_bureau, modify, mods, rate_reports, rated, with_bureau }
import ../output { usual, year }
import ../samples { readme_values }
import ../wire { exposure, filed, loss }

with scenarios
with Peers = fake_bureau()

test "two corrections of one report don't put its losses in two years" {
  with_bureau(() => {
    expect rate_reports([
      filed(1, 2023),
      filed(2, 2024, [loss("90000")]),
      filed(3, 2024, [loss("95000")], corrects: "2"),
      filed(4, 2025, [loss("95000")], corrects: "2"),
    ]) == rated(:contingent("2024", [year(1), none, year(4, losses: "95000.00")]))
  })
}

test "corrections of corrections are versions of one report, even if it never arrived" {
  with_bureau(() => {
    expect rate_reports([
      filed(1, 2023),
      filed(3, 2024, corrects: "2"),
      filed(4, 2024, corrects: "3"),
      filed(5, 2025, corrects: "2"),
    ]) == rated(:contingent("2024", [year(1), none, year(5)]))
  })
}

test "a year's report counts again once a misfiled one has been moved away" {
  with_bureau(() => {
    expect rate_reports([
      filed(1, 2023),
      filed(2, 2024),
      filed(3, 2024, exposures: [exposure("7700")]),
      filed(4, 2025, exposures: [exposure("7700")], corrects: "3"),
    ]) == rated(:final([year(1), year(2), year(4, payroll: "7700.00")]))
  })
}

test "a year's report doesn't count again if its own correction is moved to another year" {
  with_bureau(() => {
    expect rate_reports([
      filed(1, 2023),
      filed(2, 2024),
      filed(3, 2024, exposures: [exposure("7700")], corrects: "2"),
      filed(4, 2025, exposures: [exposure("7700")], corrects: "3"),
    ]) == rated(:contingent("2024", [year(1), none, year(4, payroll: "7700.00")]))
  })
}

test "a `corrects` that names a higher number leaves both reports standing" {
  with_bureau(() => {
    on_file = [
      filed(1, 2023),
      filed(4, 2024, [loss("80000")], corrects: "9"),
      filed(9, 2025, [loss("80000")]),
    ]
    expect rate_reports(on_file)
      == rated(:final([year(1), year(4, losses: "80000.00"), year(9, losses: "80000.00")]))
    expect mods(modify(on_file, values_json: readme_values)) == ["1.17"; 3]
  })
}

test "a `corrects` of null corrects nothing" {
  with_bureau(() => {
    on_file = [1, 2, 3].map(filing => filed(filing, 2022 + filing, corrects: "null"))
    expect rate_reports(on_file) == rated(usual)
  })
}

test "reports that correct 0 are all originals, if there's no filing 0" {
  with_bureau(() => {
    originals = [filed(1, 2023, [loss("80000")]), filed(2, 2024), filed(3, 2025)]
    on_file = [
      filed(1, 2023, [loss("80000")], corrects: "0"),
      filed(2, 2024, corrects: "0"),
      filed(3, 2025, corrects: "0"),
    ]
    expect rate_reports(on_file) == rated(:final([year(1, losses: "80000.00"), year(2), year(3)]))
    expect mods(modify(on_file, values_json: readme_values)) == ["0.92"; 3]

    // So a report that's sent again without it is only a repeat.
    expect rate_reports(on_file[..] + originals) == rate_reports(on_file)
  })
}

test "a filing 0 that's on file can be corrected" {
  with_bureau(() => {
    first = filed(0, 2023, [loss("80000")])
    on_file = [first, filed(2, 2024), filed(3, 2025), filed(4, 2022, corrects: "0")]
    expect rate_reports(on_file) == rated(:contingent("2023", [none, year(2), year(3)]))
    expect mods(modify(on_file, values_json: readme_values)) == ["0.71"; 3]
  })
}
