// These tests script the bureau's server on a simulated network and clock.
import client
import fake_net
import test_peers { Step, with_peers }

with fake_net, Http = client.new_pool(quiet: true)

// What the bureau does with one request.
type Reply = List<Step>

fn reply(status: Int, body: Str = "", after_ms: Int = 10) -> Reply {
  head = "HTTP/1.1 {status} Status\r\ncontent-length: {body.size}\r\n\r\n"
  [test_peers.send(after_ms, head + body)]
}

// An answer about the policy WC-1 that lists these reports.
fn answer(reports: Str = "") -> Text {
  `{"policy": "WC-1", "inception": "2015-07-01", "reports": [` + reports + "]}"
}

const one_report = `{"filing": 1, "policy_year": 2024, "exposures": [{"payroll": 9.50}], "losses": [{"incurred": 2}]}`

data Arrival { at_ms: Int, request: Text }

// `outcomes` has a line for each policy, which lists its filings or says what went wrong.
data Session { outcomes: List<Text>, arrivals: List<Arrival> }

fn outcome_of(bureau: Bureau, policy: Str) -> Text {
  history = bureau.history(policy) catch e { return e.reason }
  "filings {history.reports.map(report => report.filing)}"
}

// Fetches each policy from a server that gives these replies in turn, and then repeats the last.
fn play(replies: [Reply], policies: [Str] = ["WC-1"]) -> Session {
  bureau = Bureau(web.site("http://bureau:80"))
  var arrivals = List<Arrival>()
  run = with_peers(
    1000h,
    [test_peers.Server { port: 80 }],
    [],
    (event, received) => {
      request = test_peers.read_http_message(edit received) else return []
      arrivals.push(Arrival { at_ms: event.at_ms, request })
      replies[min(arrivals.size, replies.size) - 1]
    },
    () => policies.map(policy => outcome_of(bureau, policy)),
  )
  Session { outcomes: run.result else panic("the fetches never ended"), arrivals }
}

test "it fetches a policy's reports" {
  session = play([reply(200, answer(one_report))])
  expect session.outcomes == ["filings [1]"]
  expect session.arrivals[0].request.starts_with("GET /reports?policy=WC-1 ")
}

test "a policy number can't change the request" {
  session = play([reply(404)], policies: ["../a b&c"])
  expect session.arrivals[0].request.starts_with("GET /reports?policy=..%2Fa%20b%26c ")
  expect session.outcomes == ["the bureau doesn't know this policy"]
}

test "another policy's reports are refused" {
  session = play([reply(200, answer())], policies: ["WC-2"])
  expect session.outcomes == ["the bureau sent another policy's reports"]
}

test "a damaged answer isn't taken for a year with no losses" {
  whole = answer(one_report)
  body = each(
    "<html>",
    whole.replace("losses", "claims"),
    whole.replace("reports", "items"),
    whole.replace(`[{"incurred": 2}]`, "null"),
    whole.replace(`"incurred": 2`, `"incurred": -2`),
    whole.replace("9.50", "9.505"),
    whole.replace("2015-07-01", "2015-02-30"),
    whole[..whole.size - 2],
  )
  expect play([reply(200, body)]).outcomes[0].starts_with("the bureau's answer can't be read: ")
}
