// Reports that can't be used, and which ratings they stop.
import server/scenarios { CommandResult, Peers }
import ../main {
  fake_bureau, list_of, modify, mods, rate_renewals, rate_reports, rated, usual_reports,
  with_bureau,
}
import ../output { blank_mods, header, mod_header, rows, usual, year }
import ../samples { readme_values }
import ../wire { exposure, filed, loss }

with scenarios
with Peers = fake_bureau()

test "bad figures that were corrected, or are outside the period, stop nothing" {
  with_bureau(() => {
    expect rate_reports([
      filed(1, 2016, [loss("-5")]),
      filed(2, 2023),
      filed(3, 2024),
      filed(4, 2025, exposures: [exposure("-5")]),
      filed(5, 2025, exposures: [exposure("500")], corrects: "4"),
      filed(6, 2026, [loss("null")]),
    ]) == rated(:final([year(2), year(3), year(5, payroll: "500.00")]))
  })
}

test "bad figures stop the rating that would use them, and not the policy's others" {
  with_bureau(() => {
    on_file = [
      filed(1, 2023),
      filed(2, 2024),
      filed(3, 2025),
      filed(4, 2026),
      filed(5, 2026, [loss("10.005")], corrects: "4"),
    ]
    expect rate_reports(on_file, list: list_of(["WC-1"]) + "WC-1,2028-07-01\n") == CommandResult {
      exit_code: 1,
      stdout: header + rows("WC-1", usual) + rows("WC-1", :unrated, "2028-07-01"),
      stderr: "unitstat: WC-1: filing 5 has bad figures: losses[0].incurred must have at most 2 digits after the point\n",
    }

    expect Peers.arrivals.size == 1
  })
}

test "a repeat of a bad report is harmless, and different bad figures under its number aren't" {
  with_bureau(() => {
    (twin, is_repeat) = each(("-5", true), (` -5, "claim": "C1"`, true), ("-6", false))
    run = rate_reports([
      filed(1, 2023),
      filed(2, 2024),
      filed(3, 2024, [loss("-5")]),
      filed(3, 2024, [loss(twin)]),
      filed(4, 2025, corrects: "3"),
    ])
    if is_repeat {
      expect run == rated(:final([year(1), year(2), year(4)]))
    } else {
      expect run.stderr == "unitstat: WC-1: two different reports have filing number 3\n"
    }
  })
}

test "a bad report that's sent again with its amounts spelled another way is only a repeat" {
  with_bureau(() => {
    (first, again) = each(("-5", "-5.0"), ("-5", `"-05"`), ("0.001", "1e-3"))
    expect rate_reports([
      filed(1, 2023),
      filed(2, 2024),
      filed(3, 2024, [loss(first)]),
      filed(3, 2024, [loss(again)]),
      filed(4, 2025, corrects: "3"),
    ]) == rated(:final([year(1), year(2), year(4)]))
  })
}

test "a report that can't be placed leaves the policy unrated, whatever its year" {
  with_bureau(() => {
    unplaced = each(
      filed(4, 2016, corrects: `"three"`),
      filed(4, 2016, [loss("-5")], corrects: `"three"`),
      filed(-4, 2016),
      filed(4, 2016).replace("2016", "null"),
    )
    run = rate_reports(usual_reports + [unplaced])
    expect run.exit_code == 1 and run.stdout == header + rows("WC-1", :unrated)
  })
}

test "standard error says which filing stopped a rating" {
  with_bureau(() => {
    most = loss("92233720368547758.07")
    Peers.put("EARLY", [filed(7, 2014)])
    Peers.put("HUGE", [filed(8, 2024, [most, most])])
    expect rate_renewals(["EARLY", "HUGE"]) == CommandResult {
      exit_code: 1,
      stdout: header + rows("EARLY", :unrated) + rows("HUGE", :unrated),
      stderr: "unitstat: EARLY: filing 7 is for a year before the policy began\n"
        + "unitstat: HUGE: the amounts in filing 8 are too large to add up\n",
    }
  })
}

const no_exposures = "has bad figures: exposures can't be empty when there are losses"

test "losses without exposures don't pass for an insured that's too small to modify" {
  with_bureau(() => {
    on_file = [1, 2, 3].map(filing => filed(filing, 2022 + filing, [loss("200000")], exposures: []))
    expect modify(on_file, values_json: readme_values) == CommandResult {
      exit_code: 1,
      stdout: mod_header + rows("WC-1", :unrated, mods: blank_mods),
      stderr: "unitstat: WC-1: filing 1 {no_exposures} (rating date 2027-07-01)\n",
    }
  })
}

test "a correction that sends only its losses stops its year's ratings, until it's corrected" {
  with_bureau(() => {
    partial = filed(4, 2025, [loss("60000")], exposures: [], corrects: "3")
    on_file = [filed(1, 2023), filed(2, 2024), filed(3, 2025, [loss("80000")]), partial]
    expect rate_reports(on_file, list_of(["WC-1"]) + "WC-1,2026-07-01\n") == CommandResult {
      exit_code: 1,
      stdout: header
        + rows("WC-1", :unrated)
        + rows("WC-1", :contingent("2022", [none, year(1), year(2)]), "2026-07-01"),
      stderr: "unitstat: WC-1: filing 4 {no_exposures}\n",
    }

    whole = filed(5, 2025, [loss("60000")], corrects: "4")
    mended = modify(on_file + [whole], values_json: readme_values)
    expect mods(mended) == ["0.90"; 3] and mended.stdout.count(",final,") == 3
  })
}

test "an empty report is sound, and so is a payroll of 0, but a loss of 0 needs an exposure" {
  with_bureau(() => {
    (third, shown) = each<(Text, output.Year?)>(
      (filed(3, 2025, exposures: []), some(year(3, payroll: "0.00"))),
      (filed(3, 2025, [loss("500")], [exposure("0")]), some(year(3, "500.00", payroll: "0.00"))),
      (filed(3, 2025, [loss("0")], exposures: []), none),
    )
    expect rate_reports([filed(1, 2023), filed(2, 2024), third])
      == if shown is not none {
        rated(:final([year(1), year(2), shown]))
      } else {
        CommandResult {
          exit_code: 1,
          stdout: header + rows("WC-1", :unrated),
          stderr: "unitstat: WC-1: filing 3 {no_exposures}\n",
        }
      }
  })
}

test "a bad loss is what's named, even if its report has no exposures" {
  with_bureau(() => {
    expect rate_reports(usual_reports[..2] + [filed(3, 2025, [loss("-5")], exposures: [])])
      == CommandResult {
        exit_code: 1,
        stdout: header + rows("WC-1", :unrated),
        stderr: "unitstat: WC-1: filing 3 has bad figures: losses[0].incurred must be at least 0\n",
      }
  })
}
