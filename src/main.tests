// Runs the real main against a fake bureau, on a simulated machine. This file has the fake, the
// helpers and the plainest runs. The rest are in runs/, by topic.
import server/scenarios {
  CommandResult, FakeResponse, PeerRequest, Peers, peer_address, run_command, set_peer,
  start_command, write_file,
}
import ./output { blank_mods, header, mod_header, rows, usual, year }
import ./samples { readme_values, values_file }
import ./wire { answer, filed, loss }

with scenarios

pub shared type FakeBureau {
  pub answers: Map<Text, Text> = Map(),  // The body for each policy that it knows.
  pub token: Text? = "Bearer placeholder-token",
  pub script: List<FakeResponse> = [],  // The first requests get these, with their usual body.
  pub delay_ms: Int = 0,
  pub arrivals: List<Moment> = [],
  pub asked_for: Set<Text> = Set(),
}

pub FakeBureau is Peers {
  fn respond(edit self, request: PeerRequest) -> FakeResponse {
    @arrivals.push(request.at)
    if request.header("authorization") != @token { return FakeResponse { status: 401 } }

    policy = request.query.get("policy") else return FakeResponse { status: 400 }
    @asked_for.add(policy)
    if @script.get(@arrivals.size - 1) is some(response) {
      return FakeResponse { ..response, body: @answers.get(policy) else "" }
    }

    body = @answers.get(policy) else return FakeResponse { status: 404 }
    FakeResponse { body, delay_ms: @delay_ms }
  }
}

pub fn FakeBureau.put(edit self, policy: Str, reports: [Text]) {
  @answers[policy] = answer(reports, policy)
}

pub const renewals: [Str] = ["WC-1", "WC-2", "WC-3", "WC-4"]

// A report for each year of the period that a rating on 2027-07-01 has.
pub const usual_reports: List<Text> = [filed(1, 2023), filed(2, 2024), filed(3, 2025)]

// WC-1 to WC-4 have the usual reports. WHOLE has a correction too, and LATE lacks 2025.
pub fn fake_bureau() -> FakeBureau {
  var bureau = FakeBureau {}
  for policy in renewals { bureau.put(policy, usual_reports) }
  bureau.put("WHOLE", [filed(4, 2023, [loss("7.25")], corrects: "1")] + usual_reports)
  bureau.put("LATE", usual_reports[..2])
  bureau
}

with Peers = fake_bureau()

pub fn with_bureau(scene: fn()) {
  variables: [Str] = ["BUREAU_URL={peer_address("bureau")}", "BUREAU_TOKEN=placeholder-token"]
  scenarios.run(main, autostart: false, settings: variables, scene)
}

pub fn list_of(policies: [Str]) -> Text {
  "policy,rating_date\n" + policies.map(policy => "{policy},2027-07-01\n").join("")
}

pub fn rate_renewals(policies: [Str]) -> CommandResult {
  run_command("--limit 60", input: list_of(policies))
}

// Rates WC-1, which began on 2015-07-01 and has these reports.
pub fn rate_reports(
  on_file: [Text],
  list: Str = "policy,rating_date\nWC-1,2027-07-01\n",
  options: Str = "",
) -> CommandResult {
  Peers.put("WC-1", on_file)
  run_command("--limit 60 {options}", input: list)
}

// A run that writes just this rating of WC-1, and nothing on standard error.
pub fn rated(outcome: output.Outcome) -> CommandResult {
  CommandResult { stdout: header + rows("WC-1", outcome) }
}

// Rates WC-1 with these reports and rating values.
pub fn modify(
  on_file: [Text],
  list: Str = "policy,rating_date\nWC-1,2027-07-01\n",
  values_json: Str = values_file,
) -> CommandResult {
  write_file("values.json", values_json)
  rate_reports(on_file, list, "--values values.json")
}

// The seven cells that follow `losses`, for each row of a run that rated everything.
pub fn mod_cells(run: CommandResult) -> List<Text> {
  expect run.exit_code == 0 and run.stderr == "" and run.stdout.starts_with(mod_header)
  run.stdout.lines()[1..].map(row => row.split(',').list()[9..].join(","))
}

// The mod on each row.
pub fn mods(run: CommandResult) -> List<Text> {
  mod_cells(run).map(cells => cells.split(',').list()[6])
}

pub const whole_rows = rows("WHOLE", :final([year(4, losses: "7.25"), year(2), year(3)]))
pub const late_rows = rows("LATE", :contingent("2025", [year(1), year(2), none]))

test "each policy in a file is rated" {
  with_bureau(() => {
    write_file("list.csv", list_of(["WHOLE", "LATE"]))
    expect run_command("--limit 60 list.csv") == CommandResult {
      stdout: """
        policy,rating_date,status,missing_years,year_start,year_end,filing,payroll,losses
        WHOLE,2027-07-01,final,,2023-07-01,2024-07-01,4,1000000.00,7.25
        WHOLE,2027-07-01,final,,2024-07-01,2025-07-01,2,1000000.00,0.00
        WHOLE,2027-07-01,final,,2025-07-01,2026-07-01,3,1000000.00,0.00
        LATE,2027-07-01,contingent,2025,2023-07-01,2024-07-01,1,1000000.00,0.00
        LATE,2027-07-01,contingent,2025,2024-07-01,2025-07-01,2,1000000.00,0.00
        LATE,2027-07-01,contingent,2025,2025-07-01,2026-07-01,,,

        """,
    }
  })
}

test "a contingent rating is reissued as final once the late report arrives" {
  with_bureau(() => {
    first = rate_renewals(["LATE"])
    Peers.put("LATE", [filed(1, 2023), filed(2, 2024), filed(3, 2025, [loss("500")])])
    expect run_command("--limit 60", input: first.stdout).stdout
      == header + rows("LATE", :final([year(1), year(2), year(3, losses: "500.00")]))
  })
}

test "a policy with two rating dates is fetched once" {
  with_bureau(() => {
    run = run_command("--limit 60", input: list_of(["WHOLE"]) + "WHOLE,2016-07-01\n")
    expect run.stdout == header + whole_rows + rows("WHOLE", :no_experience, "2016-07-01")
    expect Peers.arrivals.size == 1
  })
}

test "a policy that can't be rated doesn't hold up the rest" {
  with_bureau(() => {
    Peers.put("TIED", [filed(1, 2024), filed(1, 2024, [loss("99")])])
    expect rate_renewals(["NOBODY", "TIED", "WHOLE"]) == CommandResult {
      exit_code: 1,
      stdout: header + rows("NOBODY", :unrated) + rows("TIED", :unrated) + whole_rows,
      stderr: "unitstat: NOBODY: the bureau doesn't know this policy\n"
        + "unitstat: TIED: two different reports have filing number 1\n",
    }
  })
}

// ## Ending on time

fn ran_out(policies: Str) -> Text { "unitstat: time ran out, which left {policies} unrated\n" }

fn cut_off(policy: Str, last_try: Str) -> Text {
  "unitstat: {policy}: {last_try}, and there was no time for another try\n"
}

fn got_status(status: Int) -> Text { "the bureau answered with status {status}" }

// With the usual pace, requests go out at about 2, 4 and 6 seconds.
fn run_within(
  longest: Duration,
  options: Str,
  list: Str,
  pacing: Str = "--limit 30 --per 1m",
) -> CommandResult {
  started = Clock.now()
  run = run_command("{pacing} {options}", input: list)
  expect Clock.now() - started <= longest
  run
}

test "the policies that time ran out for are unrated, and the next run takes them up" {
  with_bureau(() => {
    rest = rows("WC-3", :not_tried) + rows("WC-4", :not_tried)
    expect run_within(6s, "--stop-after 5s", list_of(renewals)) == CommandResult {
      exit_code: 1,
      stdout: header + rows("WC-1", usual) + rows("WC-2", usual) + rest,
      stderr: ran_out("2 policies"),
    }

    expect Peers.arrivals.size == 2
    expect run_within(5s, "--stop-after 24h", header + rest)
      == CommandResult { stdout: header + rows("WC-3", usual) + rows("WC-4", usual) }
    expect Peers.arrivals.size == 4
  })
}

test "a run doesn't wait for a turn that would come too late" {
  with_bureau(() => {
    hourly = "--limit 1 --per 1h"
    expect run_within(2s, "--stop-after 1s", list_of(renewals[..2]), hourly) == CommandResult {
      exit_code: 1,
      stdout: header + rows("WC-1", :not_tried) + rows("WC-2", :not_tried),
      stderr: ran_out("2 policies"),
    }

    expect run_within(2s, "--stop-after 1s", list_of([]), hourly)
      == CommandResult { stdout: header }
    expect Peers.arrivals.is_empty()
  })
}

test "an answer that comes after the time is up is used for each of its dates" {
  with_bureau(() => {
    Peers.delay_ms = 3000
    first = list_of(["WC-1"]) + "WC-1,2027-12-31\n"
    written = header + rows("WC-1", usual) + rows("WC-1", usual, "2027-12-31")
    expect run_within(6s, "--stop-after 3s", first + "WC-2,2027-07-01\nWC-2,2027-12-31\n")
      == CommandResult {
        exit_code: 1,
        stdout: written + rows("WC-2", :not_tried) + rows("WC-2", :not_tried, "2027-12-31"),
        stderr: ran_out("1 policy"),
      }

    expect Peers.arrivals.size == 1
    expect run_within(6s, "--stop-after 3s", first) == CommandResult { stdout: written }
  })
}

test "a policy that's still owed another try is left for lack of time" {
  with_bureau(() => {
    Peers.script = [FakeResponse { status: 500 }; 8]
    expect run_within(4s, "--stop-after 3s", list_of(renewals[..2])) == CommandResult {
      exit_code: 1,
      stdout: header + rows("WC-1", :unrated) + rows("WC-2", :not_tried),
      stderr: cut_off("WC-1", got_status(500)) + ran_out("2 policies"),
    }

    expect Peers.arrivals.size == 1
  })
}

test "a policy that's unknown isn't counted as left for lack of time, and mods are as usual" {
  with_bureau(() => {
    write_file("values.json", readme_values)
    mod: [Str] = ["25000.00", "10000.00", "0.00", "0.00", "0.1000", "30000.00", "0.67"]
    expect run_within(6s, "--stop-after 5s --values values.json", list_of(["WC-9", "WC-1", "WC-2"]))
      == CommandResult {
        exit_code: 1,
        stdout: mod_header
          + rows("WC-9", :unrated, mods: blank_mods)
          + rows("WC-1", usual, mods: mod)
          + rows("WC-2", :not_tried, mods: blank_mods),
        stderr: "unitstat: WC-9: the bureau doesn't know this policy\n" + ran_out("1 policy"),
      }
  })
}

test "a bad --stop-after is refused, and a short one doesn't cut the checks short" {
  with_bureau(() => {
    write_file("values.json", "[]")
    good = list_of(renewals)
    for (options, list) in [
      ("0s", good),
      ("25h", good),
      ("90", good),
      ("soon", good),
      ("999us", good),
      ("-1s", good),
      ("1ms", good + "WC-5,2027-02-30\n"),
      ("1ms --values values.json", good),
    ] {
      run = run_within(1s, "--stop-after {options}", list)
      expect run.exit_code == 2 and run.stdout == ""
    }

    expect Peers.arrivals.is_empty()
  })
}

fn pausing(status: Int, seconds: Int) -> FakeResponse {
  FakeResponse { status, headers: [("retry-after", "{seconds}")] }
}

test "a pause that outlasts the time holds up the exit, but not the rows" {
  with_bureau(() => {
    (response, first_rows, left, seconds) = each(
      (pausing(429, 600), rows("WC-1", :unrated), "2 policies", 600),
      (pausing(500, 600), rows("WC-1", :unrated), "2 policies", 600),
      (pausing(200, 600), rows("WC-1", usual), "1 policy", 600),
      (FakeResponse { status: 429 }, rows("WC-1", :unrated), "2 policies", 60),
    )
    Peers.script = [FakeResponse { ..response, delay_ms: each(0, 3500) }]
    write_file("list.csv", list_of(renewals[..2]))
    process = start_command("--limit 30 --stop-after 5s list.csv")
    expect process.wait_for_exit(6s) is none
    expect process.stdout() == header + first_rows + rows("WC-2", :not_tried)
    named = if response.status == 200 { "" } else { cut_off("WC-1", got_status(response.status)) }
    expect process.stderr()
      == "unitstat: pausing for {seconds}s, as the bureau asked\n" + named + ran_out(left)

    expect process.wait_for_exit(1h) == 1 and Peers.arrivals.size == 1
    pause = Duration.from_seconds(seconds) + Duration.from_ms(Peers.script[0].delay_ms)
    expect pause <= Clock.now() - Peers.arrivals[0] < pause + 1s
  })
}

test "the next slice doesn't ask during the last one's pause, whatever is put on top" {
  with_bureau(() => {
    Peers.script = [pausing(429, 600)]
    first = run_command("--limit 30 --stop-after 5s", input: list_of(["WC-1"]))
    list = first.stdout.replace(header, header + rows("WC-2", :unrated))
    expect run_within(5s, "--stop-after 5s", list)
      == CommandResult { stdout: header + rows("WC-2", usual) + rows("WC-1", usual) }
    expect Peers.arrivals[1] - Peers.arrivals[0] >= 10m
  })
}

test "a pause past the time holds up a run that's done, has given up or has lost its output" {
  with_bureau(() => {
    (status, is_closed, exit_code) = each((200, false, 0), (401, false, 1), (200, true, 3))
    Peers.script = [pausing(status, 600)]
    write_file("list.csv", list_of(["WC-1"]))
    process = start_command("--limit 30 --stop-after 5s list.csv")
    expect process.wait_for_exit(1s) is none
    if is_closed { process.close_output() }

    expect process.wait_for_exit(1h) == exit_code and not process.stderr().contains("time ran out")
    expect 600s <= Clock.now() - Peers.arrivals[0] < 601s
  })
}

test "a pause that ends in time is waited out, and the run goes on" {
  with_bureau(() => {
    Peers.script = [pausing(429, 10)]
    expect run_within(13s, "--stop-after 13s", list_of(renewals[..2])) == CommandResult {
      exit_code: 1,
      stdout: header + rows("WC-1", usual) + rows("WC-2", :not_tried),
      stderr: "unitstat: pausing for 10s, as the bureau asked\n" + ran_out("1 policy"),
    }
  })
}

test "the time counts from the start, though the list is slow to come" {
  with_bureau(() => {
    process = start_command("--limit 30 --stop-after 5s")
    process.type_text(list_of(["WC-1"]))
    expect process.wait_for_exit(10s) is none
    process.type_text("WC-2,2027-07-01\n")
    process.close_input()
    expect process.wait_for_exit(100ms) == 1 and Peers.arrivals.is_empty()
    expect process.stdout() == header + rows("WC-1", :not_tried) + rows("WC-2", :not_tried)
  })
}

test "a list that's given up on wasn't left for lack of time" {
  with_bureau(() => {
    Peers.script = [FakeResponse { status: 401, delay_ms: 3000 }]
    expect run_within(6s, "--stop-after 3s", list_of(renewals)).stderr
      == "unitstat: WC-1: the bureau needs a valid BUREAU_TOKEN\n"
        + "unitstat: any policies after this one are left unrated\n"
  })
}

test "the wait before another try ends with the time too" {
  with_bureau(() => {
    Peers.script = [FakeResponse { status: 500 }]
    run = run_within(600ms, "--stop-after 500ms", list_of(renewals), "--limit 100 --per 1s")
    expect run.stderr == cut_off("WC-1", got_status(500)) + ran_out("4 policies")
    expect Peers.arrivals.size == 1
  })
}

table Mood | status: Int {
  sound    | 200
  unknown  | 404
  refusing | 401
  busy     | 429
  broken   | 500
}

type DelayMs = Int where 0 <= it <= 4000
type PauseSeconds = Int where 0 <= it <= 20
type StopMs = Int where 1 <= it <= 30_000
data Turn { mood: Mood, delay_ms: DelayMs, pause: PauseSeconds? }

fn Turn.response(self) -> FakeResponse {
  seconds = @pause else return FakeResponse { status: @mood.status, delay_ms: @delay_ms }
  FakeResponse { ..pausing(@mood.status, seconds), delay_ms: @delay_ms }
}

// How long after its arrival the request has been answered, and any pause is over. The fake counts
// its delay in whole milliseconds, so its answer may be up to one early.
fn Turn.length(self) -> Duration {
  seconds = @pause else if @mood is :busy { 60 } else { 0 }
  Duration.from_ms(max(@delay_ms - 1, 0)) + Duration.from_seconds(seconds)
}

test "whenever the time runs out, the usual rows are followed by unrated ones for all the rest" (
  turns: List<Turn>,
  stop_ms: StopMs,
) {
  with_bureau(() => {
    Peers.script = turns.map(turn => turn.response())
    list = list_of(renewals) + renewals.map(policy => "{policy},2027-12-31\n").join("")
    untimed = run_command("--limit 30", input: list)
    untimed_requests = Peers.arrivals.size
    Peers.arrivals = []
    Peers.asked_for = Set()

    stop_at = Clock.now() + Duration.from_ms(stop_ms)
    timed = run_command("--limit 30 --stop-after {stop_ms}ms", input: list)
    expect Peers.arrivals.all(at => at < stop_at)

    // It ends no sooner than the last answer's pause, and no later than that or the time.
    var free_at = Peers.arrivals.last() else stop_at - Duration.from_ms(stop_ms)
    if turns.get(Peers.arrivals.size - 1) is some(turn) { free_at += turn.length() }
    expect free_at <= Clock.now() < max(free_at, stop_at) + 50ms

    if Peers.arrivals.size == untimed_requests {
      expect timed == untimed and Clock.now() < free_at + 50ms
      return
    }

    left = [1, 2, 3, 4].first_where(count => {
      timed.stderr.ends_with(ran_out(count.with_noun("policy", "policies")))
    }) else panic("it doesn't say that time ran out")

    rest = renewals[4 - left..]
    kept = untimed.stdout.lines().filter(row => not rest.any(policy => row.starts_with(policy)))
    unrated = rest.map(policy => {
      outcome: output.Outcome = if Peers.asked_for.has(policy) { :unrated } else { :not_tried }
      rows(policy, outcome) + rows(policy, outcome, "2027-12-31")
    })

    expect timed.stdout == kept.join("\n") + "\n" + unrated.join("") and timed.exit_code == 1

    var ending = ran_out(left.with_noun("policy", "policies"))
    if Peers.asked_for.has(rest[0]) {
      ending.insert(0, cut_off(rest[0], got_status(turns[Peers.arrivals.size - 1].mood.status)))
    }

    expect timed.stderr.strip_suffix(ending) is some(earlier)
      and untimed.stderr.starts_with(earlier)
  })
}

// A try may fail before the bureau sees it, but a policy that it was asked for is never marked.
fn possible_rows(policy: Str) -> List<Text> {
  [
    rows(policy, :unrated),
    if Peers.asked_for.has(policy) { rows(policy, usual) } else { rows(policy, :not_tried) },
  ]
}

test "whatever fails, a run with a time gives each policy its true rating or an unrated row" {
  with_bureau(() => {
    run = simulate(() => run_command("--limit 30 --stop-after 5s", input: list_of(renewals[..3])))
    possible = possible_rows("WC-1").flat_map(first => {
      possible_rows("WC-2").map(second => header + first + second + rows("WC-3", :not_tried))
    })

    expect possible.any(whole => whole.starts_with(run.stdout))  // It may have been killed.
    if run.exit_code is 0 | 1 { expect run.exit_code == 1 and possible.has(run.stdout) }
  })
}

// ## Slices

// The list for the next slice, as README.md's command makes it.
fn next_slice(ratings: Str) -> Text {
  kept =
    ratings.lines().filter(row => row.starts_with("policy,") or row.contains(",unrated,not_tried,"))
  kept.map(row => "{row}\n").join("")
}

test "policies that can't be rated don't keep the next slice from the rest" {
  with_bureau(() => {
    write_file("values.json", readme_values)
    (options, top, blanks) =
      each<(Str, Str, [Str])>(("", header, []), ("--values values.json", mod_header, blank_mods))
    first = run_within(6s, "--stop-after 5s {options}", list_of(["X-1", "X-2", "WC-1", "WC-2"]))
    expect first == CommandResult {
      exit_code: 1,
      stdout: top
        + rows("X-1", :unrated, mods: blanks)
        + rows("X-2", :unrated, mods: blanks)
        + rows("WC-1", :not_tried, mods: blanks)
        + rows("WC-2", :not_tried, mods: blanks),
      stderr: "unitstat: X-1: the bureau doesn't know this policy\n"
        + "unitstat: X-2: the bureau doesn't know this policy\n"
        + ran_out("2 policies"),
    }

    expect run_within(5s, "--stop-after 5s", next_slice(first.stdout))
      == CommandResult { stdout: header + rows("WC-1", usual) + rows("WC-2", usual) }
    expect Peers.arrivals.size == 4
  })
}

test "a policy that's cut off between tries is unmarked, and named with what its last try got" {
  with_bureau(() => {
    (response, last_try) = each<(scenarios.PeerResponse, Str)>(
      (:status(500), "the bureau answered with status 500"),
      (
        :down,
        "no answer from the bureau: not sent, because the connection failed: connection refused",
      ),
    )
    set_peer("bureau", response)
    expect run_within(4s, "--stop-after 3s", list_of(renewals[..2])) == CommandResult {
      exit_code: 1,
      stdout: header + rows("WC-1", :unrated) + rows("WC-2", :not_tried),
      stderr: cut_off("WC-1", last_try) + ran_out("2 policies"),
    }
  })
}

test "the rest of a list that's given up on is marked" {
  with_bureau(() => {
    Peers.script = [pausing(503, 1); 20]
    expect run_command("--limit 30", input: list_of(renewals[..2])) == CommandResult {
      exit_code: 1,
      stdout: header + rows("WC-1", :unrated) + rows("WC-2", :not_tried),
      stderr: "unitstat: pausing for 1s, as the bureau asked\n".repeat(20)
        + "unitstat: WC-1: the bureau put off one request 20 times\n"
        + "unitstat: any policies after this one are left unrated\n",
    }
  })
}

test "whatever the bureau does, each slice hands on just the policies that it didn't ask for" (
  turns: List<Turn>,
  stop_ms: StopMs?,
) {
  with_bureau(() => {
    Peers.script = turns.map(turn => turn.response())
    options = if stop_ms is some(ms) { "--stop-after {ms}ms" } else { "" }
    var list = list_of(renewals) + renewals.map(policy => "{policy},2027-12-31\n").join("")
    var waiting = copy renewals
    for _ in renewals {
      Peers.asked_for = Set()
      run = run_command("--limit 30 {options}", input: list)
      expect Peers.asked_for.keys() == waiting[..Peers.asked_for.size].map(policy => "{policy}")
      waiting.remove_range(0, Peers.asked_for.size)

      list = next_slice(run.stdout)
      marked =
        waiting.map(policy => rows(policy, :not_tried) + rows(policy, :not_tried, "2027-12-31"))
      expect list == header + marked.join("")

      // Any other that's unrated has a message of its own.
      for policy in renewals {
        expect run.stdout.contains(rows(policy, :unrated)) == run.stderr.contains(": {policy}: ")
      }
    }
  })
}
