// Working through a list in slices, each of which takes what the last one marked.
import server/scenarios { CommandResult, FakeResponse, Peers, run_command, set_peer, write_file }
import ../main { fake_bureau, list_of, renewals, with_bureau }
import ../output { blank_mods, header, mod_header, rows, usual }
import ../samples { readme_values }
import ./stop_after { StopMs, Turn, cut_off, pausing, ran_out, run_within }

with scenarios
with Peers = fake_bureau()

// The list for the next slice, as README.md's command makes it.
fn next_slice(ratings: Str) -> Text {
  kept =
    ratings.lines().filter(row => row.starts_with("policy,") or row.contains(",unrated,not_tried,"))
  kept.map(row => "{row}\n").join("")
}

test "policies that can't be rated don't keep the next slice from the rest" {
  with_bureau(() => {
    write_file("values.json", readme_values)
    (options, top, blanks) =
      each<(Str, Str, [Str])>(("", header, []), ("--values values.json", mod_header, blank_mods))
    first = run_within(6s, "--stop-after 5s {options}", list_of(["X-1", "X-2", "WC-1", "WC-2"]))
    expect first == CommandResult {
      exit_code: 1,
      stdout: top
        + rows("X-1", :unrated, mods: blanks)
        + rows("X-2", :unrated, mods: blanks)
        + rows("WC-1", :not_tried, mods: blanks)
        + rows("WC-2", :not_tried, mods: blanks),
      stderr: "unitstat: X-1: the bureau doesn't know this policy\n"
        + "unitstat: X-2: the bureau doesn't know this policy\n"
        + ran_out("2 policies"),
    }

    expect run_within(5s, "--stop-after 5s", next_slice(first.stdout))
      == CommandResult { stdout: header + rows("WC-1", usual) + rows("WC-2", usual) }
    expect Peers.arrivals.size == 4
  })
}

test "the next slice doesn't ask during the last one's pause, whatever is put on top" {
  with_bureau(() => {
    Peers.script = [pausing(429, 600)]
    first = run_command("--limit 30 --stop-after 5s", input: list_of(["WC-1"]))
    list = first.stdout.replace(header, header + rows("WC-2", :unrated))
    expect run_within(5s, "--stop-after 5s", list)
      == CommandResult { stdout: header + rows("WC-2", usual) + rows("WC-1", usual) }
    expect Peers.arrivals[1] - Peers.arrivals[0] >= 10m
  })
}

test "a policy that's cut off between tries is unmarked, and named with what its last try got" {
  with_bureau(() => {
    (response, last_try) = each<(scenarios.PeerResponse, Str)>(
      (:status(500), "the bureau answered with status 500"),
      (
        :down,
        "no answer from the bureau: not sent, because the connection failed: connection refused",
      ),
    )
    set_peer("bureau", response)
    expect run_within(4s, "--stop-after 3s", list_of(renewals[..2])) == CommandResult {
      exit_code: 1,
      stdout: header + rows("WC-1", :unrated) + rows("WC-2", :not_tried),
      stderr: cut_off("WC-1", last_try) + ran_out("2 policies"),
    }
  })
}

test "the rest of a list that's given up on is marked" {
  with_bureau(() => {
    Peers.script = [pausing(503, 1); 20]
    expect run_command("--limit 30", input: list_of(renewals[..2])) == CommandResult {
      exit_code: 1,
      stdout: header + rows("WC-1", :unrated) + rows("WC-2", :not_tried),
      stderr: "unitstat: pausing for 1s, as the bureau asked\n".repeat(20)
        + "unitstat: WC-1: the bureau put off one request 20 times\n"
        + "unitstat: any policies after this one are left unrated\n",
    }
  })
}

test "the rows with mods that a refused token leaves can be given back without values" {
  with_bureau(() => {
    Peers.script = [FakeResponse { status: 200 }, FakeResponse { status: 401 }]
    write_file("values.json", readme_values)
    mod: [Str] = ["25000.00", "10000.00", "0.00", "0.00", "0.1000", "30000.00", "0.67"]
    left = """
      WC-2,2027-07-01,unrated,,,,,,,,,,,,,
      WC-3,2027-07-01,unrated,not_tried,,,,,,,,,,,,

      """
    first = run_command("--limit 60 --values values.json", input: list_of(renewals[..3]))
    expect first.stdout == mod_header + rows("WC-1", usual, mods: mod) + left
    expect first.exit_code == 1 and Peers.arrivals.size == 2

    expect run_command("--limit 60", input: mod_header + left)
      == CommandResult { stdout: header + rows("WC-2", usual) + rows("WC-3", usual) }
  })
}

test "whatever the bureau does, each slice hands on just the policies that it didn't ask for" (
  turns: List<Turn>,
  stop_ms: StopMs?,
) {
  with_bureau(() => {
    Peers.script = turns.map(turn => turn.response())
    options = if stop_ms is some(ms) { "--stop-after {ms}ms" } else { "" }
    var list = list_of(renewals) + renewals.map(policy => "{policy},2027-12-31\n").join("")
    var waiting = copy renewals
    for _ in renewals {
      Peers.asked_for = Set()
      run = run_command("--limit 30 {options}", input: list)
      expect Peers.asked_for.keys() == waiting[..Peers.asked_for.size].map(policy => "{policy}")
      waiting.remove_range(0, Peers.asked_for.size)

      list = next_slice(run.stdout)
      marked =
        waiting.map(policy => rows(policy, :not_tried) + rows(policy, :not_tried, "2027-12-31"))
      expect list == header + marked.join("")

      // Any other that's unrated has a message of its own.
      for policy in renewals {
        expect run.stdout.contains(rows(policy, :unrated)) == run.stderr.contains(": {policy}: ")
      }
    }
  })
}
