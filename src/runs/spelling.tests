// How amounts and rating values may be written.
import json
import server/scenarios { CommandResult, Peers }
import ../main { fake_bureau, modify, mods, rate_reports, rated, with_bureau }
import ../output { header, rows, usual, year }
import ../samples { readme_values }
import ../wire { exposure, filed, loss }

with scenarios
with Peers = fake_bureau()

fn with_quoted_payroll(text: Str) -> CommandResult {
  rate_reports([
    filed(1, 2023),
    filed(2, 2024),
    filed(3, 2025, exposures: [exposure(json.quote(text))]),
  ])
}

test "an amount in quotes is the number that it spells" {
  with_bureau(() => {
    (text, amount) = each(
      ("1.25E7", "12500000.00"),
      ("0000250000", "250000.00"),
      ("0E-8", "0.00"),
      (".5", "0.50"),
      ("+5.", "5.00"),
      ("1250e-3", "1.25"),
      ("1e+0002", "100.00"),
      ("-0e99999999999999999999", "0.00"),
    )
    expect with_quoted_payroll(text) == rated(:final([year(1), year(2), year(3, payroll: amount)]))
  })
}

test "an amount in quotes is held to the usual limits, and any other text is bad" {
  with_bureau(() => {
    (text, problem) = each(
      ("1E-3", "must have at most 2 digits after the point"),
      ("-05", "must be at least 0"),
      ("1E999999999", "is out of range"),
      ("1,000", "isn't valid"),
      (" 5", "must be a number"),
      (".", "must be a number"),
      ("1E", "isn't valid"),
    )
    expect with_quoted_payroll(text) == CommandResult {
      exit_code: 1,
      stdout: header + rows("WC-1", :unrated),
      stderr: "unitstat: WC-1: filing 3 has bad figures: exposures[0].payroll {problem}\n",
    }
  })
}

test "a rating value in quotes is the number that it spells, within the usual limits" {
  with_bureau(() => {
    plain = modify(
      [filed(1, 2023, [loss("80000")]), filed(2, 2024), filed(3, 2025)],
      values_json: readme_values,
    )
    expect mods(plain) == ["0.92"; 3] and plain.stdout.count(",final,") == 3

    on_file = [filed(1, 2023, [loss(`"8e+4"`)]), filed(2, 2024), filed(3, 2025)]
    quoted = readme_values.replace("20000", `"020000"`).replace("250000", `"2.5E5"`)
    expect modify(on_file, values_json: quoted.replace("0.1", `".1"`)) == plain
    expect modify(on_file, values_json: quoted.replace("0.1", `"1E-5"`)) == CommandResult {
      exit_code: 2,
      stderr: "unitstat: can't use the values file: "
        + "[0].bands[0].weight must have at most 4 digits after the point\n",
    }
  })
}

fn with_third_filing(number: Str) -> List<Text> {
  [filed(1, 2023), filed(2, 2024), filed(3, 2025).replace(`"filing": 3`, "\"filing\": {number}")]
}

test "a filing, policy_year or corrects in quotes or with an exponent leaves the policy unrated" {
  with_bureau(() => {
    (on_file, place) = each<(List<Text>, Str)>(
      ([filed(1, 2023, corrects: `"0"`), filed(2, 2024), filed(3, 2025)], "reports[0].corrects"),
      ([filed(1, 2023, corrects: "0e0")], "reports[0].corrects"),
      (with_third_filing("3e0"), "reports[2].filing"),
      (with_third_filing(`"3"`), "reports[2].filing"),
      ([filed(1, 2023).replace("2023", "2023e0")], "reports[0].policy_year"),
      ([filed(1, 2023).replace("2023", `"2023"`)], "reports[0].policy_year"),
    )
    run = rate_reports(on_file)
    expect run.stdout == header + "WC-1,2027-07-01,unrated,,,,,,\n"
    expect run.exit_code == 1 and run.stderr.contains(place)
  })
}

test "a filing of 3.0 is filing 3" {
  with_bureau(() => {
    expect rate_reports(with_third_filing("3.0")) == rated(usual)
  })
}
