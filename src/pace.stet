// Decides when the bureau may be sent a request. Requests go one at a time, evenly spaced.
import rate_limit
import tasks
import time
import web

pub type RequestCount = Int where it >= 1
pub type Window = Duration where 1ms <= it <= 24h, "must be from 1ms to 24h"

// The bureau takes at most this many requests in any window of length `per`.
pub data Limit { requests: RequestCount, per: Window }

fn Limit.gap(self) -> Duration {
  // Requests that are this far apart can't put one too many in a window.
  claim result.micros() * @requests > @per.micros()

  Duration.from_ms(@per.ms() / @requests + 1)
}

pub port Turns = rate_limit.Limiter

pub fn Limit.limiter(self) -> rate_limit.Limiter {
  // It needs no margin for the network, since `send` counts each gap from the answer.
  var limiter = rate_limit.Limiter.new(rate_limit.WindowLimit { n: 1, per: @gap() }, margin: 0s)
  limiter.pause(@gap())  // An earlier run may have only just made a request.
  limiter
}

// What came of one request. `headers` are none if they couldn't be read, or never came.
data Exchange { outcome: web.SendResult, headers: web.Headers? }

// It opens the call, because the client's `send` drops the headers of a 200 whose body breaks off.
fn exchange(api: web.Client, path: Url, call: web.Request) -> Exchange {
  var opened = api.open(path, call, time_limit: api.timeout else forever) catch outcome {
    headers = if outcome is :response(response) { response.headers } else { none }
    return Exchange { outcome, headers }
  }

  var body = List<u8>(), piece = List<u8>()
  {
    while opened.next(edit piece) { body.extend(piece) }
  } catch outcome {
    return Exchange { outcome, headers: opened.response.headers }
  }

  Exchange {
    outcome: :response(web.Response { ..opened.response, body }),
    headers: opened.response.headers,
  }
}

// Returns the longest pause that a Retry-After asks for, or none if none can be read.
fn stated_pause(headers: web.Headers, now: Moment) -> Duration? {
  // A date is measured by the bureau's clock, as ours may be ahead of it.
  sent_at = time.parse_http(headers.get("date") else "", now) else now
  headers.all("retry-after")
    .filter_map(value => {
      alone = web.Response { status: 429, headers: web.Headers.of([("retry-after", value)]) }
      alone.retry_after(sent_at, limit: forever)
    })
    .max()
}

// Returns the pause that a response asks for. If its length isn't known, it's a whole window.
fn Exchange.pause(self, limit: Limit, now: Moment) -> Duration? {
  status = try @outcome.status()
  headers = @headers else return limit.per
  if stated_pause(headers, now) is some(pause) { return pause }
  if status == 429 or (status == 503 and headers.has("retry-after")) { limit.per } else { none }
}

// Sends one request in its turn, and waits out any pause that the response asks for.
pub fn send(api: web.Client, path: Url, call: web.Request, limit: Limit) -> web.SendResult {
  claim web.Client.open.calls.size <= 1
  claim before web.Client.open(_, _, _, _) { rate_limit.wait_for_turn returned _ }

  rate_limit.wait_for_turn(Turns) catch reason { return :not_sent(:no_turn(reason)) }
  done = exchange(api, path, call)

  // The bureau counts a request when it arrives, which may have been as late as now.
  Turns.pause(limit.gap())

  if done.pause(limit, Clock.now()) is some(pause) {
    Log.line("unitstat: pausing for {pause}, as the bureau asked")
    Turns.pause(pause)

    // The next run wouldn't know of this pause, so this one mustn't end before it's over.
    _ = tasks.sleep(pause)
  }

  done.outcome
}
