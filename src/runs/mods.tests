// Runs with --values.
import server/scenarios { CommandResult, Peers }
import ../main {
  fake_bureau, list_of, mod_cells, modify, mods, rate_reports, rated, usual_reports, with_bureau,
}
import ../output { blank_mods, mod_header, rows, year }
import ../samples { values_file }
import ../wire { answer, exposure, filed, loss }

with scenarios
with Peers = fake_bureau()

fn with_losses() -> List<Text> {
  [
    filed(1, 2023, [loss("300000")]),
    filed(2, 2024, [loss("5000"), loss("30000", medical_only: "true")]),
    filed(3, 2025),
  ]
}

test "each row has its year's figures and its rating's mod" {
  with_bureau(() => {
    expect modify(with_losses()) == CommandResult {
      stdout: """
        policy,rating_date,status,missing_years,year_start,year_end,filing,payroll,losses,expected,expected_primary,primary,excess,weight,ballast,mod
        WC-1,2027-07-01,final,,2023-07-01,2024-07-01,1,1000000.00,300000.00,25000.00,10000.00,20000.00,230000.00,0.2000,40000.00,1.34
        WC-1,2027-07-01,final,,2024-07-01,2025-07-01,2,1000000.00,35000.00,25000.00,10000.00,11000.00,3000.00,0.2000,40000.00,1.34
        WC-1,2027-07-01,final,,2025-07-01,2026-07-01,3,1000000.00,0.00,25000.00,10000.00,0.00,0.00,0.2000,40000.00,1.34

        """,
    }
  })
}

test "a contingent rating gets its mod from the reported years, and can be reissued" {
  with_bureau(() => {
    first = modify(with_losses()[..2])
    expect first.stdout.lines()[3]
      == "WC-1,2027-07-01,contingent,2025,2025-07-01,2026-07-01,,,,,,,,0.1000,30000.00,1.39"
    expect mods(first) == ["1.39"; 3]
    expect mods(modify(with_losses(), list: first.stdout)) == ["1.34"; 3]
    expect mods(modify([filed(1, 2023, [loss("300000"), loss("300000")]), with_losses()[1]]))
      == ["1.60"; 3]
  })
}

test "halves round up, in a class's expected losses, a medical-only loss and the mod" {
  with_bureau(() => {
    small = exposure("2.50", `"8810"`)
    (first, cells) = each(
      (filed(1, 2023, [loss("475")]), "25000.00,10000.00,475.00,0.00,0.2000,40000.00,0.67"),
      (filed(1, 2023, [loss("474.99")]), "25000.00,10000.00,474.99,0.00,0.2000,40000.00,0.66"),
      (
        filed(1, 2023, exposures: [exposure(), small, small]),
        "25000.01,10000.01,0.00,0.00,0.2000,40000.00,0.66",
      ),
      (
        filed(1, 2023, [loss("20000.05", medical_only: "true")]),
        "25000.00,10000.00,6000.00,0.02,0.2000,40000.00,0.71",
      ),
    )
    expect mod_cells(modify([first, filed(2, 2024), filed(3, 2025)]))[0] == cells
  })
}

test "each rating date has its own set, and a class that one lacks stops only that rating" {
  with_bureau(() => {
    list = "policy,rating_date\nWC-1,2027-12-31\nWC-1,2028-01-01\n"
    both = modify(usual_reports, list)
    expect mods(both)[..3] == ["0.66"; 3]
    expect mod_cells(both)[3..] == ["20000.00,10000.00,0.00,0.00,0.1000,30000.00,0.63"; 3]
    expect Peers.arrivals.size == 1

    clerical = filed(3, 2025, exposures: [exposure(), exposure("0", `"8810"`)])
    expect modify([filed(1, 2023), filed(2, 2024), clerical], list) == CommandResult {
      exit_code: 1,
      stdout: both.stdout.lines()[..4].join("\n")
        + "\n"
        + rows("WC-1", :unrated, "2028-01-01", blank_mods),
      stderr: "unitstat: WC-1: filing 3 can't be used for a mod: exposures[1].class is \"8810\", "
        + "which isn't in the values effective 2028-01-01 (rating date 2028-01-01)\n",
    }
  })
}

test "a bad code stops a rating only if its report counts, and only with values" {
  with_bureau(() => {
    old_report = filed(5, 2016, [loss("10", medical_only: `"yes"`)], [exposure(class: none)])
    numeric = filed(3, 2025, exposures: [exposure(class: "5403")])
    correction = filed(4, 2025, corrects: "3")
    twin = filed(3, 2025, exposures: [exposure(class: `"8810"`)])
    (for_2025, filing, problem) = each(
      ("{numeric}, {correction}", 4, ""),
      (numeric, 3, "filing 3 can't be used for a mod: exposures[0].class must be text"),
      ("{filed(3, 2025)}, {twin}", 3, "two different reports have filing number 3"),
    )
    on_file = [filed(1, 2023), filed(2, 2024), for_2025, old_report]
    rating = output.Outcome.final([year(1), year(2), year(filing)])
    expect rate_reports(on_file) == rated(rating)

    if problem.is_empty() {
      mod: [Str] = ["25000.00", "10000.00", "0.00", "0.00", "0.2000", "40000.00", "0.66"]
      expect modify(on_file)
        == CommandResult { stdout: mod_header + rows("WC-1", rating, mods: mod) }
    } else {
      expect modify(on_file) == CommandResult {
        exit_code: 1,
        stdout: mod_header + rows("WC-1", :unrated, mods: blank_mods),
        stderr: "unitstat: WC-1: {problem} (rating date 2027-07-01)\n",
      }
    }
  })
}

test "an insured that's too small has a mod of 1.00, and one with no reports has none" {
  with_bureau(() => {
    small = [exposure("66666.40")]
    on_file = [
      filed(1, 2023, [loss("90000")], small),
      filed(2, 2024, exposures: small),
      filed(3, 2025, exposures: small),
    ]
    expect mod_cells(modify(on_file))[0] == "1666.66,666.66,20000.00,70000.00,,,1.00"

    unreported = modify([])
    expect mod_cells(unreported) == List.filled(3, blank_mods.join(","))
      and unreported.stdout.count(",contingent,") == 3

    Peers.answers["NEW"] = answer(policy: "NEW", inception: "2026-07-01")
    expect modify([], list_of(["NEW", "NOBODY"])).stdout
      == mod_header
        + rows("NEW", :no_experience, mods: blank_mods)
        + rows("NOBODY", :unrated, mods: blank_mods)
  })
}

test "the mod is exact when the years' total is too large for an amount" {
  with_bureau(() => {
    on_file = [1, 2, 3].map(
      filing => filed(filing, 2022 + filing, [loss("300000")], [exposure("90000000000000000")])
    )
    expect mod_cells(modify(on_file, values_json: values_file.replace("2.5", "100")))
      == ["90000000000000000.00,36000000000000000.00,20000.00,230000.00,0.2000,40000.00,0.48"; 3]
  })
}
