// Decides when the bureau may be sent a request. Requests go one at a time, evenly spaced.
import rate_limit
import tasks
import time
import web

pub type RequestCount = Int where it >= 1
pub type Window = Duration where 1ms <= it <= 24h, "must be from 1ms to 24h"

// The bureau takes at most this many requests in any window of length `per`.
pub data Limit { requests: RequestCount, per: Window }

fn Limit.gap(self) -> Duration {
  // Requests that are this far apart can't put one too many in a window.
  claim result.micros() * @requests > @per.micros()

  Duration.from_ms(@per.ms() / @requests + 1)
}

pub port Turns = rate_limit.Limiter

pub fn Limit.limiter(self) -> rate_limit.Limiter {
  // It needs no margin for the network, since `send` counts each gap from the answer.
  var limiter = rate_limit.Limiter.new(rate_limit.WindowLimit { n: 1, per: @gap() }, margin: 0s)
  limiter.pause(@gap())  // An earlier run may have only just made a request.
  limiter
}

// Returns the pause that a response asks for. A 429 that doesn't say how long gets a whole window.
fn requested_pause(response: web.Response, limit: Limit) -> Duration? {
  // A date is measured by the bureau's clock, as ours may be ahead of it.
  now = Clock.now()
  sent_at = time.parse_http(response.header("date") else "", now) else now
  stated = response.retry_after(sent_at, limit: forever)
  if stated is none and response.status == 429 { limit.per } else { stated }
}

// Sends one request in its turn, and waits out any pause that the response asks for.
pub fn send(api: web.Client, path: Url, call: web.Request, limit: Limit) -> web.SendResult {
  claim web.Client.send.calls.size <= 1
  claim before web.Client.send(_, _, _) { rate_limit.wait_for_turn returned _ }

  rate_limit.wait_for_turn(Turns) catch reason { return :not_sent(:no_turn(reason)) }
  result = api.send(path, call)

  // The bureau counts a request when it arrives, which may have been as late as now.
  Turns.pause(limit.gap())

  if result is :response(response) and requested_pause(response, limit) is some(pause) {
    Log.line("unitstat: pausing for {pause}, as the bureau asked")
    Turns.pause(pause)

    // The next run wouldn't know of this pause, so this one mustn't end before it's over.
    _ = tasks.sleep(pause)
  }

  result
}
