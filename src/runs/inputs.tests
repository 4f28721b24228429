// What a run takes and refuses in its command, its list and its values file.
import server/scenarios { CommandResult, Peers, run_command, write_file }
import ../main { fake_bureau, list_of, modify, mods, rate_reports, usual_reports, with_bureau }
import ../output { header, rows, usual }
import ../samples { readme_values, values_file }

with scenarios
with Peers = fake_bureau()

test "a mistake in the command or the list is reported before any request" {
  with_bureau(() => {
    good = list_of(["WHOLE"])
    write_file("latin1.csv", concat([good, [0xc9], ",2027-07-01\n"]))
    for arguments in [
      "",
      "--limit 0",
      "--limit 1 --per 0s",
      "--limit 1 --per 25h",
      "--limit 1 nowhere.csv",
      "--limit 1 latin1.csv",
      "BUREAU_URL=http://bureau.example --limit 1",  // The token would go unencrypted.
      "BUREAU_URL=x --limit 1",
    ] {
      run = run_command(arguments, input: good)
      expect run.exit_code == 2 and run.stdout == ""
    }

    run = run_command("--limit 60", input: good + "LATE,2027-13-01\n")
    expect run.exit_code == 2 and run.stderr.contains("line 3")
    expect Peers.arrivals.is_empty()
  })
}

test "a line break in a policy number is refused, with the line on which its row starts" {
  with_bureau(() => {
    line_break = each("\n", "\r", "\r\n")
    list = list_of(["WC-1", "\"WC-2{line_break}\""])
    expect run_command("--limit 60", input: list) == CommandResult {
      exit_code: 2,
      stderr: "unitstat: can't read the list: policy: can't have a line break, on line 3\n",
    }

    expect Peers.arrivals.is_empty()
  })
}

test "a row's line is counted rightly after cells that span lines" {
  with_bureau(() => {
    list = """
      address,policy,rating_date
      "1 Main St
      Springfield",WC-1,2027-07-01
      "2 Elm St
      Salem","WC-2
      ",2027-07-01

      """
    expect run_command("--limit 60", input: list) == CommandResult {
      exit_code: 2,
      stderr: "unitstat: can't read the list: policy: can't have a line break, on line 4\n",
    }

    expect Peers.arrivals.is_empty()
  })
}

test "a line break in a column that's ignored does no harm" {
  with_bureau(() => {
    list = "policy,rating_date,address\nWC-1,2027-07-01,\"1 Main St\nSpringfield\"\n"
    expect run_command("--limit 60", input: list)
      == CommandResult { stdout: header + rows("WC-1", usual) }
  })
}

test "a mistake in the values, or a date before them all, is reported before any request" {
  with_bureau(() => {
    refusal = "unitstat: can't use the values file:"
    for (from, to, mistake) in [
      ("0.2", "1.0001", "[1].bands[0].weight must be 0 to 1"),
      ("40000", "0", "[1].bands[0].ballast must be more than 0"),
      ("20000", "250000.01", "[1].split must be at most loss_limit"),
      ("8810", "5403", "[1].classes[1].class repeats 5403"),
      ("bands", "other", "[0].bands is needed"),
    ] {
      expect modify(usual_reports, values_json: values_file.replace(from, to))
        == CommandResult { exit_code: 2, stderr: "{refusal} {mistake}\n" }
    }

    expect modify(usual_reports, list_of(["WC-1"]) + "{each("WC-1", "WC-2")},2026-12-31\n")
        is CommandResult { exit_code: 2, stdout: "", stderr, .. }
      and stderr.starts_with("{refusal} it has no set effective by 2026-12-31, when WC-")
    expect rate_reports(usual_reports, options: "--values nowhere.json") == CommandResult {
      exit_code: 2,
      stderr: "{refusal} \"nowhere.json\": no such file or folder\n",
    }

    expect Peers.arrivals.is_empty()
  })
}

test "a syntax error in the values file is reported with its line and column" {
  with_bureau(() => {
    broken = `[{"effective": "2027-01-01",` + "\n" + ` "split": 20000,,}]`
    run = modify(usual_reports, values_json: broken)
    expect run.exit_code == 2 and run.stdout == "" and Peers.arrivals.is_empty()
    expect run.stderr.contains("syntax error at line 2, column 17")
  })
}

test "a values file may begin with a byte order mark" {
  with_bureau(() => {
    expect mods(modify(usual_reports, values_json: "\u{feff}" + readme_values)) == ["0.67"; 3]
  })
}
