// Runs the real main against a fake bureau, on a simulated machine. This file has the fake, the
// helpers and the plainest runs. The rest are in runs/, by topic.
import server/scenarios {
  CommandResult, FakeResponse, PeerRequest, Peers, peer_address, run_command, write_file,
}
import ./output { header, mod_header, rows, usual, year }
import ./samples { values_file }
import ./wire { answer, filed, loss }

with scenarios

pub shared type FakeBureau {
  pub answers: Map<Text, Text> = Map(),  // The body for each policy that it knows.
  pub token: Text? = "Bearer placeholder-token",
  pub script: List<FakeResponse> = [],  // The first requests get these, with their usual body.
  pub delay_ms: Int = 0,
  pub arrivals: List<Moment> = [],
  pub asked_for: Set<Text> = Set(),
  pub last_route: List<Text> = [],  // The method, and each part of the path.
}

pub FakeBureau is Peers {
  fn respond(edit self, request: PeerRequest) -> FakeResponse {
    @arrivals.push(request.at)
    @last_route = request.route
    if request.header("authorization") != @token { return FakeResponse { status: 401 } }

    policy = request.query.get("policy") else return FakeResponse { status: 400 }
    @asked_for.add(policy)
    if @script.get(@arrivals.size - 1) is some(response) {
      return FakeResponse { ..response, body: @answers.get(policy) else "" }
    }

    body = @answers.get(policy) else return FakeResponse { status: 404 }
    FakeResponse { body, delay_ms: @delay_ms }
  }
}

pub fn FakeBureau.put(edit self, policy: Str, reports: [Text]) {
  @answers[policy] = answer(reports, policy)
}

pub const renewals: [Str] = ["WC-1", "WC-2", "WC-3", "WC-4"]

// A report for each year of the period that a rating on 2027-07-01 has.
pub const usual_reports: List<Text> = [filed(1, 2023), filed(2, 2024), filed(3, 2025)]

// WC-1 to WC-4 have the usual reports. WHOLE has a correction too, and LATE lacks 2025.
pub fn fake_bureau() -> FakeBureau {
  var bureau = FakeBureau {}
  for policy in renewals { bureau.put(policy, usual_reports) }
  bureau.put("WHOLE", [filed(4, 2023, [loss("7.25")], corrects: "1")] + usual_reports)
  bureau.put("LATE", usual_reports[..2])
  bureau
}

with Peers = fake_bureau()

pub fn with_bureau(scene: fn()) {
  variables: [Str] = ["BUREAU_URL={peer_address("bureau")}", "BUREAU_TOKEN=placeholder-token"]
  scenarios.run(main, autostart: false, settings: variables, scene)
}

pub fn list_of(policies: [Str]) -> Text {
  "policy,rating_date\n" + policies.map(policy => "{policy},2027-07-01\n").join("")
}

pub fn rate_renewals(policies: [Str]) -> CommandResult {
  run_command("--limit 60", input: list_of(policies))
}

// Rates WC-1, which began on 2015-07-01 and has these reports.
pub fn rate_reports(
  on_file: [Text],
  list: Str = "policy,rating_date\nWC-1,2027-07-01\n",
  options: Str = "",
) -> CommandResult {
  Peers.put("WC-1", on_file)
  run_command("--limit 60 {options}", input: list)
}

// A run that writes just this rating of WC-1, and nothing on standard error.
pub fn rated(outcome: output.Outcome) -> CommandResult {
  CommandResult { stdout: header + rows("WC-1", outcome) }
}

// Rates WC-1 with these reports and rating values.
pub fn modify(
  on_file: [Text],
  list: Str = "policy,rating_date\nWC-1,2027-07-01\n",
  values_json: Str = values_file,
) -> CommandResult {
  write_file("values.json", values_json)
  rate_reports(on_file, list, "--values values.json")
}

// The seven cells that follow `losses`, for each row of a run that rated everything.
pub fn mod_cells(run: CommandResult) -> List<Text> {
  expect run.exit_code == 0 and run.stderr == "" and run.stdout.starts_with(mod_header)
  run.stdout.lines()[1..].map(row => row.split(',').list()[9..].join(","))
}

// The mod on each row.
pub fn mods(run: CommandResult) -> List<Text> {
  mod_cells(run).map(cells => cells.split(',').list()[6])
}

pub const whole_rows = rows("WHOLE", :final([year(4, losses: "7.25"), year(2), year(3)]))
pub const late_rows = rows("LATE", :contingent("2025", [year(1), year(2), none]))

test "each policy in a file is rated" {
  with_bureau(() => {
    write_file("list.csv", list_of(["WHOLE", "LATE"]))
    expect run_command("--limit 60 list.csv") == CommandResult {
      stdout: """
        policy,rating_date,status,missing_years,year_start,year_end,filing,payroll,losses
        WHOLE,2027-07-01,final,,2023-07-01,2024-07-01,4,1000000.00,7.25
        WHOLE,2027-07-01,final,,2024-07-01,2025-07-01,2,1000000.00,0.00
        WHOLE,2027-07-01,final,,2025-07-01,2026-07-01,3,1000000.00,0.00
        LATE,2027-07-01,contingent,2025,2023-07-01,2024-07-01,1,1000000.00,0.00
        LATE,2027-07-01,contingent,2025,2024-07-01,2025-07-01,2,1000000.00,0.00
        LATE,2027-07-01,contingent,2025,2025-07-01,2026-07-01,,,

        """,
    }
  })
}

test "a contingent rating is reissued as final once the late report arrives" {
  with_bureau(() => {
    first = rate_renewals(["LATE"])
    Peers.put("LATE", [filed(1, 2023), filed(2, 2024), filed(3, 2025, [loss("500")])])
    expect run_command("--limit 60", input: first.stdout).stdout
      == header + rows("LATE", :final([year(1), year(2), year(3, losses: "500.00")]))
  })
}

test "a policy with two rating dates is fetched once" {
  with_bureau(() => {
    run = run_command("--limit 60", input: list_of(["WHOLE"]) + "WHOLE,2016-07-01\n")
    expect run.stdout == header + whole_rows + rows("WHOLE", :no_experience, "2016-07-01")
    expect Peers.arrivals.size == 1
  })
}

test "a policy that can't be rated doesn't hold up the rest" {
  with_bureau(() => {
    Peers.put("TIED", [filed(1, 2024), filed(1, 2024, [loss("99")])])
    expect rate_renewals(["NOBODY", "TIED", "WHOLE"]) == CommandResult {
      exit_code: 1,
      stdout: header + rows("NOBODY", :unrated) + rows("TIED", :unrated) + whole_rows,
      stderr: "unitstat: NOBODY: the bureau doesn't know this policy\n"
        + "unitstat: TIED: two different reports have filing number 1\n",
    }
  })
}

test "a report for a far future year is ignored, and a date before the inception has no years" {
  with_bureau(() => {
    on_file = usual_reports + [filed(4, 2052, [loss("80000")])]
    expect rate_reports(on_file, list_of(["WC-1"]) + "WC-1,2007-07-01\n") == CommandResult {
      stdout: header + rows("WC-1", usual) + "WC-1,2007-07-01,no_experience,,,,,,\n",
    }
  })
}
