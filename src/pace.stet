// Decides when the bureau may be sent a request. Requests go one at a time, evenly spaced.
import rate_limit
import tasks
import web
import ./exchanges { Exchange, exchange, sends_only_once }
import ./messages
import ./retry_after { stated_pauses }

pub type RequestCount = Int where it >= 1
pub type Window = Duration where 1ms <= it <= 24h, "must be from 1ms to 24h"

// The bureau takes at most this many requests in any window of length `per`.
pub data Limit { requests: RequestCount, per: Window }

fn Limit.gap(self) -> Duration {
  // Requests that are this far apart can't put one too many in a window.
  claim result.micros() * @requests > @per.micros()

  Duration.from_ms(@per.ms() / @requests + 1)
}

pub port Turns = rate_limit.Limiter

pub fn Limit.limiter(self) -> rate_limit.Limiter {
  // It needs no margin for the network, since `send` counts each gap from the answer.
  var limiter = rate_limit.Limiter.new(rate_limit.WindowLimit { n: 1, per: @gap() }, margin: 0s)
  limiter.pause(@gap())  // An earlier run may have only just made a request.
  limiter
}

// How long a run may go on asking.
pub type TimeLimit = Duration where 1ms <= it <= 24h, "must be from 1ms to 24h"

// When a run stops asking, and when it may end.
pub type Schedule {
  stop_at: MonotonicTime?,              // No request goes out then or later.
  paused_until: MonotonicTime? = none,  // The end of a pause that lasts beyond `stop_at`.
}

// The next request couldn't go out before the time is up.
pub data OutOfTime {}

// The time counts from now.
pub fn Schedule.new(stop_after: Duration? = none) -> Schedule {
  length = stop_after else return Schedule { stop_at: none }
  Schedule { stop_at: Clock.monotonic() + length }
}

pub fn Schedule.time_left(self) -> Duration {
  claim if @stop_at is some(end) {
    last Clock.monotonic returned now and (result > 0s) == (now < end)
  } else {
    result == forever
  }

  stop_at = @stop_at else return forever
  max(stop_at - Clock.monotonic(), 0s)
}

// Waits out a pause, unless it outlasts the time that's left. Then the run has no more to ask, so
// the wait is put off until its rows have been written.
fn Schedule.observe(edit self, pause: Duration) {
  if pause <= @time_left() {
    _ = tasks.sleep(pause)
  } else {
    @paused_until = Clock.monotonic() + pause
  }
}

// The next run wouldn't know of a pause, so this one mustn't end before it's over, even if its
// time is up.
pub fn Schedule.finish_pause(self) {
  if @paused_until is some(end) { _ = tasks.sleep(max(end - Clock.monotonic(), 0s)) }
}

// Returns the pause that a response asks for. If its length isn't known, it's a whole window.
fn pause_after(done: Exchange, limit: Limit, now: Moment) -> Duration? {
  claim if done.outcome.status() == 429 { result is not none }

  // With no headers to go by, it carries on only if no response is known to have begun.
  claim if done.headers is none and result is none {
    done.outcome is :not_sent(_) | :invalid(_) | :lost(:no_response) | :timed_out | :canceled(none)
  }

  // It's the longest of those that were asked for.
  claim if done.headers is some(headers) and not stated_pauses(headers, now).is_empty() {
    result is some(pause)
      and stated_pauses(headers, now).all(stated => (stated else limit.per) <= pause)
      and stated_pauses(headers, now).any(stated => (stated else limit.per) == pause)
  }

  headers = done.headers else return if done.has_response() { limit.per } else { none }
  longest = stated_pauses(headers, now).map(stated => stated else limit.per).max()
  if longest is none and done.outcome.status() == 429 { limit.per } else { longest }
}

// Sends one request in its turn, if that comes in time, and observes any pause that the response
// asks for.
pub fn send(
  api: web.Client,
  path: Url,
  call: web.Request,
  limit: Limit,
  edit schedule: Schedule,
) -> web.SendResult {
  proved require sends_only_once(api) and call.max_redirects == 0

  claim web.Client.open.calls.size <= 1
  claim before web.Client.open(_, _, _, _) { rate_limit.wait_for_turn returned _ }
  claim before web.Client.open(client, _, request, _) {
    sends_only_once(client) and request.max_redirects == 0
  }

  // The clock is read after the turn has come, and no request goes out unless there's time left.
  claim before web.Client.open(_, _, _, _) {
    last Schedule.time_left(old schedule) returned left and left > 0s
  }

  claim before web.Client.open(_, _, _, _) {
    after rate_limit.wait_for_turn(_, _) returned _ { Schedule.time_left called }
  }

  claim schedule.stop_at == (old schedule).stop_at

  // What comes of a request is never thrown away for being late.
  claim if fails { web.Client.open never called }
  claim every exchange(_, _, _) returned done { succeeds and result == done.outcome }

  claim never uses network except [web.Client.open, web.Call.next, Http.close]
  claim never uses web.Client.open except [exchange]

  // Every request holds up the next for a gap, and for any pause that its response asks for.
  claim after exchange(_, _, _) returned done {
    Turns.pause(limit.gap()) called and pause_after(done, limit, _) called
  }

  claim after pause_after(_, _, _) returned some(pause) {
    Turns.pause(pause) called and Schedule.observe(_, pause) called
  }

  // Only the wait is limited, since a request that's out keeps its usual time.
  tasks.limit_waits(schedule.time_left(), () => rate_limit.wait_for_turn(Turns)) catch reason {
    if reason is :timed_out { fail OutOfTime {} }
    return :not_sent(:no_turn(reason))
  }

  if schedule.time_left() == 0s { fail OutOfTime {} }  // The wait may have ended late.
  done = exchange(api, path, call)

  // The bureau counts a request when it arrives, which may have been as late as now.
  Turns.pause(limit.gap())

  if pause_after(done, limit, Clock.now()) is some(pause) {
    messages.announce_pause(pause, is_precaution: done.headers is none)
    Turns.pause(pause)
    schedule.observe(pause)
  }

  done.outcome
}
