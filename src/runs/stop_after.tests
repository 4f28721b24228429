// Runs with --stop-after.
import server/scenarios {
  CommandResult, FakeResponse, Peers, run_command, start_command, write_file,
}
import ../main { fake_bureau, list_of, renewals, with_bureau }
import ../output { blank_mods, header, mod_header, rows, usual }
import ../samples { readme_values }

with scenarios
with Peers = fake_bureau()

pub fn ran_out(policies: Str) -> Text { "unitstat: time ran out, which left {policies} unrated\n" }

pub fn cut_off(policy: Str, last_try: Str) -> Text {
  "unitstat: {policy}: {last_try}, and there was no time for another try\n"
}

pub fn got_status(status: Int) -> Text { "the bureau answered with status {status}" }

// With the usual pace, requests go out at about 2, 4 and 6 seconds.
pub fn run_within(
  longest: Duration,
  options: Str,
  list: Str,
  pacing: Str = "--limit 30 --per 1m",
) -> CommandResult {
  started = Clock.now()
  run = run_command("{pacing} {options}", input: list)
  expect Clock.now() - started <= longest
  run
}

test "the policies that time ran out for are unrated, and the next run takes them up" {
  with_bureau(() => {
    rest = rows("WC-3", :not_tried) + rows("WC-4", :not_tried)
    expect run_within(6s, "--stop-after 5s", list_of(renewals)) == CommandResult {
      exit_code: 1,
      stdout: header + rows("WC-1", usual) + rows("WC-2", usual) + rest,
      stderr: ran_out("2 policies"),
    }

    expect Peers.arrivals.size == 2
    expect run_within(5s, "--stop-after 24h", header + rest)
      == CommandResult { stdout: header + rows("WC-3", usual) + rows("WC-4", usual) }
    expect Peers.arrivals.size == 4
  })
}

test "a run doesn't wait for a turn that would come too late" {
  with_bureau(() => {
    hourly = "--limit 1 --per 1h"
    expect run_within(2s, "--stop-after 1s", list_of(renewals[..2]), hourly) == CommandResult {
      exit_code: 1,
      stdout: header + rows("WC-1", :not_tried) + rows("WC-2", :not_tried),
      stderr: ran_out("2 policies"),
    }

    expect run_within(2s, "--stop-after 1s", list_of([]), hourly)
      == CommandResult { stdout: header }
    expect Peers.arrivals.is_empty()
  })
}

test "an answer that comes after the time is up is used for each of its dates" {
  with_bureau(() => {
    Peers.delay_ms = 3000
    first = list_of(["WC-1"]) + "WC-1,2027-12-31\n"
    written = header + rows("WC-1", usual) + rows("WC-1", usual, "2027-12-31")
    expect run_within(6s, "--stop-after 3s", first + "WC-2,2027-07-01\nWC-2,2027-12-31\n")
      == CommandResult {
        exit_code: 1,
        stdout: written + rows("WC-2", :not_tried) + rows("WC-2", :not_tried, "2027-12-31"),
        stderr: ran_out("1 policy"),
      }

    expect Peers.arrivals.size == 1
    expect run_within(6s, "--stop-after 3s", first) == CommandResult { stdout: written }
  })
}

test "a policy that's still owed another try is left for lack of time" {
  with_bureau(() => {
    Peers.script = [FakeResponse { status: 500 }; 8]
    expect run_within(4s, "--stop-after 3s", list_of(renewals[..2])) == CommandResult {
      exit_code: 1,
      stdout: header + rows("WC-1", :unrated) + rows("WC-2", :not_tried),
      stderr: cut_off("WC-1", got_status(500)) + ran_out("2 policies"),
    }

    expect Peers.arrivals.size == 1
  })
}

test "a policy that's unknown isn't counted as left for lack of time, and mods are as usual" {
  with_bureau(() => {
    write_file("values.json", readme_values)
    mod: [Str] = ["25000.00", "10000.00", "0.00", "0.00", "0.1000", "30000.00", "0.67"]
    expect run_within(6s, "--stop-after 5s --values values.json", list_of(["WC-9", "WC-1", "WC-2"]))
      == CommandResult {
        exit_code: 1,
        stdout: mod_header
          + rows("WC-9", :unrated, mods: blank_mods)
          + rows("WC-1", usual, mods: mod)
          + rows("WC-2", :not_tried, mods: blank_mods),
        stderr: "unitstat: WC-9: the bureau doesn't know this policy\n" + ran_out("1 policy"),
      }
  })
}

test "a bad --stop-after is refused, and a short one doesn't cut the checks short" {
  with_bureau(() => {
    write_file("values.json", "[]")
    good = list_of(renewals)
    for (options, list) in [
      ("0s", good),
      ("25h", good),
      ("90", good),
      ("soon", good),
      ("999us", good),
      ("-1s", good),
      ("1ms", good + "WC-5,2027-02-30\n"),
      ("1ms --values values.json", good),
    ] {
      run = run_within(1s, "--stop-after {options}", list)
      expect run.exit_code == 2 and run.stdout == ""
    }

    expect Peers.arrivals.is_empty()
  })
}

pub fn pausing(status: Int, seconds: Int) -> FakeResponse {
  FakeResponse { status, headers: [("retry-after", "{seconds}")] }
}

test "a pause that outlasts the time holds up the exit, but not the rows" {
  with_bureau(() => {
    (response, first_rows, left, seconds) = each(
      (pausing(429, 600), rows("WC-1", :unrated), "2 policies", 600),
      (pausing(500, 600), rows("WC-1", :unrated), "2 policies", 600),
      (pausing(200, 600), rows("WC-1", usual), "1 policy", 600),
      (FakeResponse { status: 429 }, rows("WC-1", :unrated), "2 policies", 60),
    )
    Peers.script = [FakeResponse { ..response, delay_ms: each(0, 3500) }]
    write_file("list.csv", list_of(renewals[..2]))
    process = start_command("--limit 30 --stop-after 5s list.csv")
    expect process.wait_for_exit(6s) is none
    expect process.stdout() == header + first_rows + rows("WC-2", :not_tried)
    named = if response.status == 200 { "" } else { cut_off("WC-1", got_status(response.status)) }
    expect process.stderr()
      == "unitstat: pausing for {seconds}s, as the bureau asked\n" + named + ran_out(left)

    expect process.wait_for_exit(1h) == 1 and Peers.arrivals.size == 1
    pause = Duration.from_seconds(seconds) + Duration.from_ms(Peers.script[0].delay_ms)
    expect pause <= Clock.now() - Peers.arrivals[0] < pause + 1s
  })
}

test "a pause past the time holds up a run that's done, has given up or has lost its output" {
  with_bureau(() => {
    (status, is_closed, exit_code) = each((200, false, 0), (401, false, 1), (200, true, 3))
    Peers.script = [pausing(status, 600)]
    write_file("list.csv", list_of(["WC-1"]))
    process = start_command("--limit 30 --stop-after 5s list.csv")
    expect process.wait_for_exit(1s) is none
    if is_closed { process.close_output() }

    expect process.wait_for_exit(1h) == exit_code and not process.stderr().contains("time ran out")
    expect 600s <= Clock.now() - Peers.arrivals[0] < 601s
  })
}

test "a pause that ends in time is waited out, and the run goes on" {
  with_bureau(() => {
    Peers.script = [pausing(429, 10)]
    expect run_within(13s, "--stop-after 13s", list_of(renewals[..2])) == CommandResult {
      exit_code: 1,
      stdout: header + rows("WC-1", usual) + rows("WC-2", :not_tried),
      stderr: "unitstat: pausing for 10s, as the bureau asked\n" + ran_out("1 policy"),
    }
  })
}

test "the time counts from the start, though the list is slow to come" {
  with_bureau(() => {
    process = start_command("--limit 30 --stop-after 5s")
    process.type_text(list_of(["WC-1"]))
    expect process.wait_for_exit(10s) is none
    process.type_text("WC-2,2027-07-01\n")
    process.close_input()
    expect process.wait_for_exit(100ms) == 1 and Peers.arrivals.is_empty()
    expect process.stdout() == header + rows("WC-1", :not_tried) + rows("WC-2", :not_tried)
  })
}

test "a list that's given up on wasn't left for lack of time" {
  with_bureau(() => {
    Peers.script = [FakeResponse { status: 401, delay_ms: 3000 }]
    expect run_within(6s, "--stop-after 3s", list_of(renewals)).stderr
      == "unitstat: WC-1: the bureau needs a valid BUREAU_TOKEN\n"
        + "unitstat: any policies after this one are left unrated\n"
  })
}

test "the wait before another try ends with the time too" {
  with_bureau(() => {
    Peers.script = [FakeResponse { status: 500 }]
    run = run_within(600ms, "--stop-after 500ms", list_of(renewals), "--limit 100 --per 1s")
    expect run.stderr == cut_off("WC-1", got_status(500)) + ran_out("4 policies")
    expect Peers.arrivals.size == 1
  })
}

pub table Mood | status: Int {
  sound        | 200
  unknown      | 404
  refusing     | 401
  busy         | 429
  broken       | 500
}

pub type DelayMs = Int where 0 <= it <= 4000
pub type PauseSeconds = Int where 0 <= it <= 20
pub type StopMs = Int where 1 <= it <= 30_000
pub data Turn { mood: Mood, delay_ms: DelayMs, pause: PauseSeconds? }

pub fn Turn.response(self) -> FakeResponse {
  seconds = @pause else return FakeResponse { status: @mood.status, delay_ms: @delay_ms }
  FakeResponse { ..pausing(@mood.status, seconds), delay_ms: @delay_ms }
}

// How long after its arrival the request has been answered, and any pause is over. The fake counts
// its delay in whole milliseconds, so its answer may be up to one early.
fn Turn.length(self) -> Duration {
  seconds = @pause else if @mood is :busy { 60 } else { 0 }
  Duration.from_ms(max(@delay_ms - 1, 0)) + Duration.from_seconds(seconds)
}

test "whenever the time runs out, the usual rows are followed by unrated ones for all the rest" (
  turns: List<Turn>,
  stop_ms: StopMs,
) {
  with_bureau(() => {
    Peers.script = turns.map(turn => turn.response())
    list = list_of(renewals) + renewals.map(policy => "{policy},2027-12-31\n").join("")
    untimed = run_command("--limit 30", input: list)
    untimed_requests = Peers.arrivals.size
    Peers.arrivals = []
    Peers.asked_for = Set()

    stop_at = Clock.now() + Duration.from_ms(stop_ms)
    timed = run_command("--limit 30 --stop-after {stop_ms}ms", input: list)
    expect Peers.arrivals.all(at => at < stop_at)

    // It ends no sooner than the last answer's pause, and no later than that or the time.
    var free_at = Peers.arrivals.last() else stop_at - Duration.from_ms(stop_ms)
    if turns.get(Peers.arrivals.size - 1) is some(turn) { free_at += turn.length() }
    expect free_at <= Clock.now() < max(free_at, stop_at) + 50ms

    if Peers.arrivals.size == untimed_requests {
      expect timed == untimed and Clock.now() < free_at + 50ms
      return
    }

    left = [1, 2, 3, 4].first_where(count => {
      timed.stderr.ends_with(ran_out(count.with_noun("policy", "policies")))
    }) else panic("it doesn't say that time ran out")

    rest = renewals[4 - left..]
    kept = untimed.stdout.lines().filter(row => not rest.any(policy => row.starts_with(policy)))
    unrated = rest.map(policy => {
      outcome: output.Outcome = if Peers.asked_for.has(policy) { :unrated } else { :not_tried }
      rows(policy, outcome) + rows(policy, outcome, "2027-12-31")
    })

    expect timed.stdout == kept.join("\n") + "\n" + unrated.join("") and timed.exit_code == 1

    var ending = ran_out(left.with_noun("policy", "policies"))
    if Peers.asked_for.has(rest[0]) {
      ending.insert(0, cut_off(rest[0], got_status(turns[Peers.arrivals.size - 1].mood.status)))
    }

    expect timed.stderr.strip_suffix(ending) is some(earlier)
      and untimed.stderr.starts_with(earlier)
  })
}

// A try may fail before the bureau sees it, but a policy that it was asked for is never marked.
fn possible_rows(policy: Str) -> List<Text> {
  [
    rows(policy, :unrated),
    if Peers.asked_for.has(policy) { rows(policy, usual) } else { rows(policy, :not_tried) },
  ]
}

test "whatever fails, a run with a time gives each policy its true rating or an unrated row" {
  with_bureau(() => {
    run = simulate(() => run_command("--limit 30 --stop-after 5s", input: list_of(renewals[..3])))
    possible = possible_rows("WC-1").flat_map(first => {
      possible_rows("WC-2").map(second => header + first + second + rows("WC-3", :not_tried))
    })

    expect possible.any(whole => whole.starts_with(run.stdout))  // It may have been killed.
    if run.exit_code is 0 | 1 { expect run.exit_code == 1 and possible.has(run.stdout) }
  })
}
