// A run's requests: the limit, pauses, and a bureau that fails.
import server/scenarios { Peers, peer_address, run_command, set_peer, start_command, write_file }
import ../main { fake_bureau, late_rows, list_of, rate_renewals, whole_rows, with_bureau }
import ../output { header, rows }

with scenarios
with Peers = fake_bureau()

test "a request goes below the path of BUREAU_URL, with or without its last slash" {
  with_bureau(() => {
    url = peer_address("bureau") + each("/api/v2", "/api/v2/")
    expect run_command("BUREAU_URL={url} --limit 60", input: list_of(["WC-1"])).exit_code == 0
    expect Peers.last_route == ["GET", "api", "v2", "reports"]
      and Peers.asked_for.keys() == ["WC-1"]
  })
}

test "runs that follow one another stay within the limit together" {
  with_bureau(() => {
    for _ in 0..3 {
      _ = run_command("--limit 3 --per 1h", input: list_of(["WHOLE", "LATE"]))
    }

    expect Peers.arrivals.size == 6
    for i in 3..6 { expect Peers.arrivals[i] - Peers.arrivals[i - 3] > 1h }
  })
}

test "the limit is by the minute unless it says otherwise, with a token or without" {
  with_bureau(() => {
    Peers.delay_ms = each(0, 5000)  // The gap is counted from the answer.
    Peers.token = each(none, "Bearer placeholder-token")
    unset = if Peers.token is none { "BUREAU_TOKEN= " } else { "" }
    expect run_command("{unset}--limit 2", input: list_of(["WHOLE", "LATE"])).exit_code == 0
    answered = Peers.arrivals[0] + Duration.from_ms(Peers.delay_ms)
    expect 30s < Peers.arrivals[1] - answered < 31s
  })
}

test "a run doesn't end during a pause" {
  with_bureau(() => {
    seconds = each(600, 7200)
    behavior = scenarios.Behavior { headers: [("retry-after", "{seconds}")] }
    scenarios.set_peer_behavior("bureau", behavior)
    started = Clock.now()
    expect rate_renewals(["WHOLE"]).stderr
      == "unitstat: pausing for {seconds}s, as the bureau asked\n"
    expect Clock.now() - started >= Duration.from_seconds(seconds)
  })
}

test "a token that's refused is tried once, and never shown" {
  with_bureau(() => {
    run = run_command("BUREAU_TOKEN=stale-token --limit 60", input: list_of(["WHOLE", "LATE"]))
    expect run.exit_code == 1 and Peers.arrivals.size == 1
    expect run.stderr
      == "unitstat: WHOLE: the bureau needs a valid BUREAU_TOKEN\n"
        + "unitstat: any policies after this one are left unrated\n"
  })
}

test "an outage leaves policies unrated, and not contingent" {
  with_bureau(() => {
    outage: scenarios.PeerResponse = each(:down, :stall, :drop, :status(500), :status(429))
    set_peer("bureau", outage)
    run = rate_renewals(["WHOLE", "LATE"])
    rest = if outage is :down | :status(429) {
      rows("LATE", :not_tried)
    } else {
      rows("LATE", :unrated)
    }

    expect run.exit_code == 1 and run.stdout == header + rows("WHOLE", :unrated) + rest
  })
}

test "whatever fails, a policy gets its true rating or none" {
  with_bureau(() => {
    run = simulate(() => rate_renewals(["WHOLE", "LATE"]))
    var possible = [whole_rows, rows("WHOLE", :unrated)].flat_map(first => {
      [header + first + late_rows, header + first + rows("LATE", :unrated)]
    })

    if not Peers.asked_for.has("LATE") {
      possible.push(header + rows("WHOLE", :unrated) + rows("LATE", :not_tried))
    }

    expect possible.any(whole => whole.starts_with(run.stdout))  // It may have been killed.
    if run.exit_code == 0 { expect run.stdout == header + whole_rows + late_rows }
  })
}

test "a run stops asking once its output is closed" {
  with_bureau(() => {
    write_file("list.csv", list_of(["WHOLE", "LATE"]))
    process = start_command("--limit 60 list.csv")
    process.close_output()
    expect process.wait_for_exit(1m) == 3 and Peers.arrivals.size <= 1
    expect process.stderr().starts_with("unitstat: the output is incomplete: ")
  })
}
