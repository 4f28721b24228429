// These tests script the bureau's server on a simulated network and clock.
import client
import fake_net
import test_peers { Step, with_peers }
import time
import ./wire { answer }

with fake_net, Http = client.new_pool(quiet: true)

// What the bureau does with one request.
type Reply = List<Step>

fn reply(status: Int, body: Str = "", headers: [Str] = [], after_ms: Int = 10) -> Reply {
  lines = headers.map(header => "{header}\r\n").join("")
  head = "HTTP/1.1 {status} Status\r\n{lines}content-length: {body.size}\r\n\r\n"
  [test_peers.send(after_ms, head + body)]
}

const hang_up: Reply = [Step { action: :close }]

const one_report = wire.filed(1, 2024, [wire.loss("2")], [wire.exposure("9.50", class: none)])

data Arrival { at_ms: Int, request: Text }

// `outcomes` has a line for each policy, which lists its filings or says what went wrong.
data Session { outcomes: List<Text>, arrivals: List<Arrival> }

fn outcome_of(bureau: Bureau, policy: Str, edit schedule: pace.Schedule) -> Text {
  match bureau.fetch(policy, :amounts, edit schedule) {
    :found(history) => "filings {history.reports.map(report => report.filing)}"
    :failed(failure) => if failure.is_general {
      "general: {failure.reason}"
    } else {
      failure.reason
    }
    :cut_off(last_try) => "out of time: {last_try}"
    :not_tried => "out of time: not tried"
  }
}

// Fetches each policy from a server that gives these replies in turn, and then repeats the last.
fn play(
  replies: [Reply],
  policies: [Str] = ["WC-1"],
  limit: pace.Limit = pace.Limit { requests: 60, per: 1m },
  dials: [fake_net.ConnectOutcome] = [],
  stop_after: Duration? = none,
) -> Session {
  bureau = Bureau(web.site("http://bureau:80"), limit)
  var arrivals = List<Arrival>()
  run = with_peers(
    1000h,
    [test_peers.Server { port: 80, dials }],
    [],
    (event, received) => {
      request = test_peers.read_http_message(edit received) else return []
      arrivals.push(Arrival { at_ms: event.at_ms, request })
      replies[min(arrivals.size, replies.size) - 1]
    },
    () => {
      var schedule = pace.Schedule(stop_after)
      with pace.Turns = limit.limiter() {
        policies.map(policy => outcome_of(bureau, policy, edit schedule))
      }
    },
  )
  Session { outcomes: run.result else panic("the fetches never ended"), arrivals }
}

test "a policy's reports are fetched by its number" {
  session = play([reply(200, answer([one_report]))])
  expect session.outcomes == ["filings [1]"]
  expect session.arrivals[0].request.starts_with("GET /reports?policy=WC-1 ")
}

test "an answer may come in chunks, or end when its connection closes" {
  body = answer([one_report])
  rest = each(
    "transfer-encoding: chunked\r\n\r\n5\r\n{body[..5]}\r\n{(body.size - 5).hex(1)}\r\n{body[5..]}\r\n0\r\n\r\n",
    "\r\n{body}",
  )
  response: Reply = [test_peers.send(10, "HTTP/1.1 200 OK\r\n{rest}")]
  expect play([response + hang_up]).outcomes == ["filings [1]"]
}

test "a policy number can't change the request" {
  session = play([reply(404)], policies: ["../a b&c"])
  expect session.arrivals[0].request.starts_with("GET /reports?policy=..%2Fa%20b%26c ")
  expect session.outcomes == ["the bureau doesn't know this policy"]
}

test "another policy's reports are refused" {
  session = play([reply(200, answer())], policies: ["WC-2"])
  expect session.outcomes == ["the bureau sent another policy's reports"]
}

test "a policy number that's nearly the same is another policy's" {
  sent = each("WC-10", "AWC-1", "WC-", "", "wc-1", "WC-1 ", "WC1", "WC-01")
  expect play([reply(200, answer([one_report], policy: sent))]).outcomes
    == ["the bureau sent another policy's reports"]
}

// The claims take an answer's meaning from its types, so they wouldn't notice a new default.
test "an answer that lacks a field is refused" {
  field = each("policy", "inception", "reports", "filing", "policy_year")
  body = answer([one_report]).replace("\"{field}\"", `"other"`)
  expect play([reply(200, body)]).outcomes[0].starts_with("the bureau's answer can't be read: ")
}

test "an answer that's cut at the size limit is refused, even if what's left can be read" {
  cut = web.Response { status: 200, body: copy answer().bytes, truncated: true }
  expect read_history(:response(cut), "WC-1", :amounts) fails Failure {
    reason: "the bureau's answer is too large",
    is_general: false,
  }
}

test "a damaged answer isn't taken for a year with no losses" {
  whole = answer([one_report])
  body = each(
    "<html>",
    whole.replace("reports", "items"),
    whole.replace(`"filing": 1`, `"filing": -1`),
    whole.replace(`"filing": 1`, `"filing": 1, "corrects": "first"`),
    whole.replace(`2}]`, `2}], "losses": []`),
    whole.replace("2015-07-01", "2015-02-30"),
    whole[..whole.size - 2],
  )
  expect play([reply(200, body)]).outcomes[0].starts_with("the bureau's answer can't be read: ")
}

test "bad figures aren't taken for a year with no losses, and say what's wrong with them" {
  (sound, bad, problem) = each(
    ("exposures", "other", "exposures is needed"),
    ("losses", "claims", "losses is needed"),
    ("payroll", "other", "exposures[0].payroll is needed"),
    ("incurred", "other", "losses[0].incurred is needed"),
    (`[{"incurred": 2}]`, "null", "losses must be a list"),
    (`[{"incurred": 2}]`, `{"incurred": 2}`, "losses must be a list"),
    (`{"incurred": 2}`, `{"incurred": 2}, 3`, "losses[1] must be an object"),
    (`"incurred": 2`, `"incurred": -2`, "losses[0].incurred must be at least 0"),
    (`"incurred": 2`, `"incurred": 2, "incurred": 3`, "losses[0].incurred appears twice"),
    ("9.50", "-9.50", "exposures[0].payroll must be at least 0"),
    ("9.50", "9.505", "exposures[0].payroll must have at most 2 digits after the point"),
    ("9.50", "null", "exposures[0].payroll is null"),
    ("9.50", "true", "exposures[0].payroll must be a number"),
    ("9.50", "92233720368547758.08", "exposures[0].payroll is out of range"),
  )
  history = parse_history(answer([one_report.replace(sound, bad)]), "WC-1", each(Detail.all))
  expect history.reports[0].totals() fails :bad_figures(1, problem)
}

// ## The limit and pauses

// The milliseconds from each request's arrival to the next one's.
fn Session.gaps(self) -> List<Int> {
  List.filled_by(@arrivals.size - 1, i => @arrivals[i + 1].at_ms - @arrivals[i].at_ms)
}

const twice: [Str] = ["WC-1", "WC-1"]

test "requests are spread evenly, and no slower than they need to be" {
  session = play([reply(200, answer())], policies: ["WC-1"; 5])
  expect session.arrivals[0].at_ms >= 1000
  expect session.gaps().size == 4 and session.gaps().all(gap => 1000 < gap < 1100)
}

test "a request that's slow to arrive doesn't crowd the next one" {
  session = play([reply(200, answer())], policies: twice, dials: [:delay(900), :delay(0)])
  expect session.gaps()[0] > 1000
}

test "a request that's lost isn't repeated out of turn" {
  session = play([reply(200, answer()), hang_up, reply(200, answer())], policies: ["WC-1"; 3])
  expect session.gaps().all(gap => gap > 1000)
}

test "a redirect isn't followed, which would be out of turn" {
  moved = reply(each(301, 302, 307), "", ["location: /reports?policy=WC-1&moved"])
  expect play([moved, reply(200, answer())]).arrivals.size == 1
}

test "a pause is waited out, whatever its status and however long it is" {
  (status, seconds) = (each(200, 301, 401, 404, 429, 503), each(7, 200_000))
  replies = [reply(status, answer(), ["retry-after: {seconds}"]), reply(200, answer())]
  expect seconds * 1000 <= play(replies, policies: twice).gaps()[0] < seconds * 1000 + 100
}

test "a pause until a date is measured by the bureau's clock" {
  headers = ["date: Mon, 01 Jan 2001 00:00:00 GMT", "retry-after: Mon, 01 Jan 2001 00:05:00 GMT"]
  session = play([reply(503, "", headers), reply(200, answer())], policies: twice)
  expect 300_000 <= session.gaps()[0] < 300_100
}

test "a date in Retry-After or in Date may end in UTC, +0000 or -0000" {
  zones: [Str] = ["UTC", "+0000", "-0000", "GMT"]
  headers = [
    "date: Wed, 01 Jan 2020 00:00:00 {each(zones)}",
    "retry-after: {each("", "2, ")}Wed, 01 Jan 2020 00:00:04 {each(zones)}",
  ]
  replies = [reply(429, "", [headers[0], headers[1]]), reply(200, answer([one_report]))]
  session = play(replies, limit: pace.Limit { requests: 100, per: 1s })
  expect 4000 <= session.gaps()[0] < 4100
  expect session.outcomes == ["filings [1]"]
}

test "a date in another zone isn't taken for GMT" {
  until = "Mon, 01 Jan 2001 00:00:04 {each("-0500", "+0100", "EST", "UTC-5", "+00000")}"
  headers = ["date: Mon, 01 Jan 2001 00:00:00 GMT", "retry-after: {until}"]
  expect 60_000 <= play([reply(429, "", headers), reply(200, answer())]).gaps()[0] < 60_100
}

test "a pause until a date is measured by our clock if the bureau doesn't give its own" {
  until = time.format_http(Clock.now() + 5m)
  session = play([reply(429, "", ["retry-after: {until}"]), reply(200, answer())])
  expect 299_000 <= session.arrivals[1].at_ms < 300_100
}

test "a short pause doesn't shorten the gap" {
  stated = each("0", "1", "Mon, 01 Jan 2001 00:00:00 GMT")
  replies = [reply(429, "", ["retry-after: {stated}"]), reply(200, answer())]
  expect 10_000 < play(replies, limit: pace.Limit { requests: 6, per: 1m }).gaps()[0] < 10_100
}

test "a 429 that doesn't say how long to wait gets a whole window" {
  replies = [reply(429, "", [each("server: bureau", "retry-after: soon")]), reply(200, answer())]
  expect 60_000 <= play(replies, policies: twice).gaps()[0] < 60_100
}

test "a pause is waited out even if the rest of its response is lost" {
  status = each(200, 404, 429, 500, 503)
  head = "HTTP/1.1 {status} Status\r\nretry-after: 90\r\ncontent-length: 50\r\n\r\n"
  var broken: Reply = [test_peers.send(10, head)]
  if each(true, false) { broken.append(hang_up) }  // Otherwise it stalls.
  expect play([broken, reply(200, answer())], policies: twice).gaps()[0] >= 90_000
}

test "a 503 whose pause can't be read gets a whole window" {
  replies = [reply(503, "", ["retry-after: soon"]), reply(200, answer())]
  expect 60_000 <= play(replies).gaps()[0] < 60_100
}

test "a response whose headers can't be read gets a whole window, in case they ask for a pause" {
  status = each(200, 429, 503)
  bloated = reply(status, "", ["retry-after: 50", "padding: {"x".repeat(270_000)}"])
  session = play([bloated, reply(200, answer())], policies: twice)

  // A 503 is a fault too, so up to two seconds more pass before the next try.
  expect 60_000 <= session.gaps()[0] < if status == 503 { 62_100 } else { 60_100 }
  expect (session.outcomes[0] == "filings []") == (status != 200)
}

test "a redirect that breaks off gets a whole window, since the client drops its headers" {
  head = "HTTP/1.1 301 Moved\r\nretry-after: 50\r\ncontent-length: 50\r\n\r\n"
  broken: Reply = [test_peers.send(10, head), Step { action: :close }]

  // It's a fault too, so up to two seconds more pass before the next try.
  expect 60_000 <= play([broken, reply(200, answer())]).gaps()[0] < 62_100
}

test "a response whose headers break off or contradict each other gets a whole window" {
  cut: Reply = [test_peers.send(10, "HTTP/1.1 429 Status\r\nretry-after: 50\r\n")]
  damaged = each(cut + hang_up, reply(429, "", ["retry-after: 50", "content-length: 3"]))
  expect 60_000 <= play([damaged, reply(200, answer())]).gaps()[0] < 62_100
}

test "wherever a response is cut, no request comes during its pause" {
  head =
    "HTTP/1.1 {each(200, 301, 429, 503)} Status\r\nretry-after: 50\r\ncontent-length: 2\r\n\r\n"
  (whole, ending) = (head + "[]", each(test_peers.Action.close, test_peers.Action.reset))
  for size in 1..=whole.size {
    cut: Reply = [test_peers.send(10, whole[..size]), Step { after_ms: 10, action: ending }]
    expect 50_000 <= play([cut, reply(200, answer())], policies: twice).gaps()[0] < 62_100
  }
}

test "of several pauses in one response, the longest is waited out" {
  (first, second) = each((5, 90), (90, 5))
  replies = [
    reply(429, "", ["retry-after: {first}", "Retry-After: {second}"]),
    reply(200, answer()),
  ]
  expect 90_000 <= play(replies).gaps()[0] < 90_100
}

test "of several pauses that a proxy has joined into one line, the longest is waited out" {
  replies = [reply(each(200, 429), answer(), ["retry-after: 5, 90"]), reply(200, answer())]
  expect 90_000 <= play(replies, policies: twice).gaps()[0] < 90_100
}

test "a pause that can't be read isn't dropped for its status, or for a shorter one" {
  first = each(
    reply(200, answer(), ["retry-after: 30s"]),
    reply(429, "", ["retry-after: 0", "retry-after: 30s"]),
  )
  expect 60_000 <= play([first, reply(200, answer())], policies: twice).gaps()[0] < 60_100
}

type PauseSeconds = Int where 0 <= it <= 200
type Spelling = seconds | date(Zone) | old_date(Zone) | unreadable
type Status = Int where 200 <= it <= 599

table Zone   | text: Str {
  gmt        | "GMT"
  utc        | "UTC"
  lower_utc  | "utc"
  plus_zero  | "+0000"
  minus_zero | "-0000"
}

// One value of Retry-After. It's on a line of its own unless something joins it to the last one.
data Asked { seconds: PauseSeconds, spelling: Spelling, joiner: Joiner? }

table Joiner      | text: Str {
  comma           | ","
  comma_and_space | ", "
}

fn Asked.value(self) -> Text {
  clock = "00:{(@seconds / 60).zero_pad(2)}:{(@seconds % 60).zero_pad(2)}"
  match @spelling {
    :seconds => "{@seconds}"
    :date(zone) => "Mon, 01 Jan 2001 {clock} {zone.text}"
    :old_date(zone) => "Monday, 01-Jan-01 {clock} {zone.text}"
    :unreadable => "in a while"
  }
}

test "however a response asks for pauses, the longest is waited out" (
  status: Status,
  zone: Zone,
  first: Asked,
  others: List<Asked>,
) {
  var fields = "retry-after: {first.value()}"
  for asked in others {
    fields.add((asked.joiner?.text else "\r\nretry-after: ") + asked.value())
  }

  lengths = ([first] + others).map(asked => {
    if asked.spelling is :unreadable { 60_000 } else { asked.seconds * 1000 }
  })

  replies = [reply(status, "", ["date: Mon, 01 Jan 2001 00:00:00 {zone.text}", fields]), reply(404)]
  wait = max(lengths.max() else panic("there's a first"), 1000)

  // After a fault, up to two seconds more pass before the next try.
  slack = if status is 408 | 500 | 502 | 504 { 2100 } else { 100 }
  expect wait <= play(replies, policies: twice).gaps()[0] < wait + slack
}

// ## Trying again

type Trouble =
  | request_timeout
  | error
  | bad_gateway
  | unavailable
  | gateway_timeout
  | hung_up
  | reset
  | silent
  | cut_off

fn Trouble.steps(self) -> Reply {
  match self {
    :request_timeout => reply(408)
    :error => reply(500)
    :bad_gateway => reply(502)
    :unavailable => reply(503)
    :gateway_timeout => reply(504)
    :hung_up => hang_up
    :reset => [Step { action: :reset }]
    :silent => []
    :cut_off => [
      test_peers.send(10, "HTTP/1.1 200 OK\r\ncontent-length: 50\r\n\r\n"),
      Step { action: :close },
    ]
  }
}

const too_many_headers: [Str] = ["x: 1"; 1100]

test "a request that goes wrong is tried again" {
  trouble = each(Trouble.all).steps()
  expect play([trouble, trouble, trouble, reply(200, answer([one_report]))]).outcomes
    == ["filings [1]"]
}

test "a cut answer with no stated length, or an error with too many headers, is tried again" {
  cut: Reply = [test_peers.send(10, "HTTP/1.0 200 OK\r\n\r\n{answer()[..20]}")]
  trouble = each(cut + hang_up, reply(503, "", too_many_headers))
  expect play([trouble, reply(200, answer())]).outcomes == ["filings []"]
}

test "however an answer is framed, and wherever it's cut, it's asked for again" {
  body = answer([one_report.replace("9.50", each("9.50", "-5") + `, "job": "café"`)])
  whole = "HTTP/1.1 200 OK\r\n" + each(
    "content-length: {body.size}\r\n\r\n{body}",
    "transfer-encoding: chunked\r\n\r\n{body.size.hex(1)}\r\n{body}\r\n",
    "\r\n{body}",
  )
  for size in 1..whole.size {
    cut: Reply = [Step { action: :send(copy whole.bytes[..size]) }]
    expect play([cut + hang_up, reply(200, answer())]).outcomes == ["filings []"]
  }
}

test "an answer that came whole isn't asked for again, even if it's refused" {
  body = each(answer(policy: "WC-2"), answer().replace("reports", "items"))
  response: Reply = [test_peers.send(10, "HTTP/1.1 200 OK\r\n\r\n{body}")]
  expect play([response + hang_up]).arrivals.size == 1
}

test "a policy that keeps failing is tried four times, and doesn't speak for the others" {
  session = play([each(Trouble.all).steps()])
  expect session.arrivals.size == 4
  expect not session.outcomes[0].starts_with("filings")
    and not session.outcomes[0].starts_with("general")
}

test "a refusal isn't tried again" {
  expect play([reply(each(301, 400, 401, 403, 404))]).arrivals.size == 1
}

test "every status gets its number of tries, and only a 200 gives reports" {
  is_bloated = each(false, true)
  headers = if is_bloated { too_many_headers } else { [] }
  for status in 200..600 {
    session = play([reply(status, if status is 204 | 304 { "" } else { answer() }, headers)])
    tries = match status {
      408 | 500 | 502 | 503 | 504 => 4
      429 => 20
      else => 1
    }

    expect (status, session.arrivals.size) == (status, tries)
    expect session.outcomes[0].starts_with("filings") == (status == 200 and not is_bloated)
    expect session.outcomes[0].starts_with("general") == (status is 401 | 429)
  }
}

test "a connection that's refused is tried four times" {
  refusals = each(3, 4)
  dials = List.filled(refusals, fake_net.ConnectOutcome.refused(:not_listening)) + [:delay(0)]
  outcome = play([reply(200, answer())], dials: dials).outcomes[0]
  expect outcome.starts_with(if refusals == 3 { "filings" } else { "general" })
}

test "one connection that's refused isn't taken for a bureau that's down" {
  dials: [fake_net.ConnectOutcome] = [:delay(0), :delay(0), :delay(0), :refused(:not_listening)]
  expect play([reply(500)], dials: dials).outcomes[0].starts_with("no answer from the bureau")
}

test "whatever mix of faults a policy meets, the rest are given up only if no try got through" {
  is_refused = List.filled_by(4, _ => each(true, false))
  dials = is_refused.map(refused => {
    if refused { fake_net.ConnectOutcome.refused(:not_listening) } else { :delay(0) }
  })

  session = play([each(Trouble.all).steps()], dials: dials)
  expect session.arrivals.size == is_refused.count(refused => not refused)
  expect session.outcomes[0].starts_with("general") == session.arrivals.is_empty()
}

test "a request has 30 seconds" {
  expect play([reply(200, answer(), after_ms: 29_900)]).outcomes == ["filings []"]
  expect play([reply(200, answer(), after_ms: 30_100)]).outcomes[0].starts_with("no answer")
}

test "an answer that trickles in has only the request's 30 seconds" {
  head = "HTTP/1.1 200 OK\r\ncontent-length: {answer().size + 1}\r\n\r\n"
  trickle: Reply = [
    test_peers.send(10, head),
    test_peers.send(20_000, " "),
    test_peers.send(20_000, answer()),
  ]
  expect play([trickle]).outcomes[0].starts_with("no answer")
}

test "faults and pauses are counted apart, and anew for each policy" {
  (fault, busy) = (reply(500), reply(each(429, 503), "", ["retry-after: 3"]))
  ordeal = [fault, fault] + List.filled(19, busy) + [fault, reply(200, answer())]
  expect play(ordeal + ordeal, policies: twice).outcomes == ["filings []", "filings []"]
  expect play([fault, busy, fault, busy, fault, busy, fault, reply(200, answer())]).outcomes
    == ["the bureau answered with status 500"]
}

test "pauses don't use up the tries, but don't go on forever" {
  busy = reply(each(429, 503), "", ["retry-after: 3"])
  expect play(List.filled(19, busy) + [reply(200, answer())]).outcomes == ["filings []"]
  expect play([busy]).outcomes == ["general: the bureau put off one request 20 times"]
}

test "a bureau that's down or refuses the token is no use for any policy" {
  expect play([reply(401)]).outcomes == ["general: the bureau needs a valid BUREAU_TOKEN"]
  expect play([], dials: [:silent]).outcomes[0].starts_with("general: no answer from the bureau")
}

test "a connection that can never be secure isn't tried again, for this policy or any other" {
  outcome = web.SendResult.not_sent(each(:tls_mismatch, :needs_client_certificate))
  expect progress_of(outcome) == :settled
  expect read_history(outcome, "WC-1", :amounts) fails Failure { is_general: true, .. }
}

type Delay = Int where 0 <= it <= 3000
type Seconds = Int where 0 <= it <= 9
type SmallLimit = Int where 1 <= it <= 5
type Conduct = answers(Delay) | pauses(Delay, Seconds, Pausing) | goes_wrong(Trouble)

// The responses that a pause may come with.
table Pausing   | status: Int | breaks_off: Bool {
  too_many      | 429         | false
  unavailable   | 503         | false
  error         | 500         | false
  answer        | 200         | false
  broken_answer | 200         | true
  broken_error  | 429         | true
}

fn Pausing.steps(self, delay: Delay, seconds: Seconds) -> Reply {
  if not @breaks_off {
    return reply(@status, answer(), ["retry-after: {seconds}"], after_ms: delay)
  }

  head = "HTTP/1.1 {@status} Status\r\nretry-after: {seconds}\r\ncontent-length: 50\r\n\r\n"
  [test_peers.send(delay, head), Step { action: :close }]
}

fn Conduct.steps(self) -> Reply {
  match self {
    :answers(delay) => reply(200, answer(), after_ms: delay)
    :pauses(delay, seconds, pausing) => pausing.steps(delay, seconds)
    :goes_wrong(trouble) => trouble.steps()
  }
}

test "whatever the bureau does, its limit and its pauses are kept" (
  script: List<Conduct>,
  connect_delays: List<Delay>,
  requests: SmallLimit,
) {
  session = play(
    script.map(conduct => conduct.steps()) + [reply(200, answer())],
    policies: ["WC-1"; 8],
    limit: pace.Limit { requests, per: 5s },
    dials: connect_delays.map(delay => fake_net.ConnectOutcome.delay(delay)),
  )

  times = session.arrivals.map(arrival => arrival.at_ms)
  for start in times {
    expect times.count(at => start <= at <= start + 5000) <= requests
  }

  for i, gap in session.gaps() {
    if script.get(i) is some(:pauses(delay, seconds, _)) { expect gap >= delay + seconds * 1000 }
  }
}

// ## Running out of time

test "a turn is taken if it comes before the time is up, however narrowly" {
  (stop_after, outcome) = each((1001ms, "out of time: not tried"), (1003ms, "filings []"))
  expect play([reply(200, answer())], stop_after: stop_after).outcomes == [outcome]
}

test "a request that's out keeps its 30 seconds, and no more" {
  (after_ms, outcome) = each(
    (29_900, "filings []"),
    (30_100, "out of time: no answer from the bureau: no response in time"),
  )
  session = play([reply(200, answer(), after_ms: after_ms)], stop_after: 2s)
  expect session.outcomes == [outcome] and session.arrivals.size == 1
}

test "a request is out from when it starts to connect" {
  expect play([reply(200, answer())], dials: [:delay(5000)], stop_after: 2s).outcomes
    == ["filings []"]
}

test "a last try that fails after the time is up has its own reason" {
  (early, tries, last, outcome) = each(
    (reply(500), 4, 500, "the bureau answered with status 500"),
    (reply(500), 3, 500, "out of time: the bureau answered with status 500"),
    (reply(500), 3, 404, "the bureau doesn't know this policy"),
    (
      reply(429, "", ["retry-after: 1"]),
      20,
      429,
      "general: the bureau put off one request 20 times",
    ),
    (
      reply(429, "", ["retry-after: 1"]),
      19,
      429,
      "out of time: the bureau answered with status 429",
    ),
  )
  session = play(List.filled(tries - 1, early) + [reply(last, after_ms: 29_000)], stop_after: 25s)
  expect session.outcomes == [outcome] and session.arrivals.size == tries
}

test "a bureau isn't taken to be down before it has had all its tries" {
  expect play([], dials: [:refused(:not_listening)], stop_after: 4s).outcomes == [
    "out of time: no answer from the bureau: not sent, because the connection failed: connection refused",
  ]
}

test "a policy that's cut off has what its last try got, however that went wrong" {
  cut: Reply = [test_peers.send(10, "HTTP/1.0 200 OK\r\n\r\n{answer()[..20]}")]
  (last, got) = each(
    (reply(502), "the bureau answered with status 502"),
    (reply(429), "the bureau answered with status 429"),
    (cut + hang_up, "the bureau's answer was cut off"),
    (hang_up, play([hang_up]).outcomes[0]),
  )
  expect play([reply(503, "", ["retry-after: 0"]), last], stop_after: 2500ms).outcomes
    == ["out of time: {got}"]
}

type StopMs = Int where 1 <= it <= 40_000

test "whatever the bureau does, no request goes out late, and those in time fare as usual" (
  script: List<Conduct>,
  stop_ms: StopMs,
) {
  replies = script.map(conduct => conduct.steps()) + [reply(200, answer())]
  usual = play(replies, policies: ["WC-1"; 8])
  timed = play(replies, policies: ["WC-1"; 8], stop_after: Duration.from_ms(stop_ms))
  expect timed.arrivals.all(arrival => arrival.at_ms < stop_ms)

  in_time = timed.outcomes.find_where(outcome => outcome.starts_with("out of time")) else 8
  expect timed.outcomes[..in_time] == usual.outcomes[..in_time]
}
