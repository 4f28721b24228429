// The rating bureau's API, which README.md describes.
import backoff
import json
import tasks
import web
import ./answers { Answer, Detail }
import ./exchanges
import ./pace
import ./rating { History }
import ./reports { Report }

const request_timeout = 30s
const max_answer_bytes = 256 << 20

// For one policy. Pauses are counted apart from faults, since they're normal on a busy day.
const max_faults = 4
const max_pauses = 20

pub type Bureau { api: web.Client, limit: pace.Limit }
  claim exchanges.sends_only_once(@api)

pub fn Bureau.new(site: web.Site, limit: pace.Limit, take auth: web.Auth? = none) -> Bureau {
  network = web.Network { reuse: :never }
  Bureau { api: web.Client { site, auth, timeout: request_timeout, network }, limit }
}

// Why a policy's reports couldn't be fetched. If `is_general`, no other policy would fare better.
pub data Failure { reason: Text, is_general: Bool = false }

// What came of asking for a policy's reports. Reports that can't be had aren't the same as reports
// that are missing.
pub type Fetched =
  | found(History)
  | failed(Failure)
  | cut_off(last_try: Text)  // The time ran out while it was owed another try.
  | not_tried

// Whether the body is an answer about this very policy, with just this inception and these reports.
spec fn states(body: [u8], policy: Str, history: History, detail: Detail) -> Bool {
  any answer: Answer<Report> {
    answers.says(body, answer, detail)
      and answer.policy == policy
      and answer.inception == history.inception
      and history.is_from(answer.reports)
  }
}

fn parse_history(body: [u8], policy: Str, detail: Detail) -> History {
  claim if succeeds { states(body, policy, result, detail) }

  // An answer for this policy that can be read is never refused.
  claim if answers.read(body, detail) returns answer and answer.policy == policy {
    succeeds and result.inception == answer.inception and result.is_from(answer.reports)
  }

  answer = answers.read(body, detail) catch e {
    fail Failure { reason: "the bureau's answer can't be read: {e}" }
  }

  if answer.policy != policy {
    fail Failure { reason: "the bureau sent another policy's reports" }
  }

  History(answer.inception, answer.reports)
}

// Whether the bureau answered in full with a 200 that states this history.
spec fn delivers(outcome: web.SendResult, policy: Str, history: History, detail: Detail) -> Bool {
  outcome is :response(response)
    and response.status == 200
    and not response.truncated
    and states(response.body, policy, history, detail)
}

fn no_answer(outcome: web.SendResult) -> Text { "no answer from the bureau: {outcome.describe()}" }

fn wrong_status(status: u16) -> Text { "the bureau answered with status {status}" }

fn read_history(outcome: web.SendResult, policy: Str, detail: Detail) -> History {
  claim if succeeds { delivers(outcome, policy, result, detail) }

  if outcome.status() == 401 {
    fail Failure { reason: "the bureau needs a valid BUREAU_TOKEN", is_general: true }
  }

  too_large = Failure { reason: "the bureau's answer is too large" }
  if outcome is :too_large(200, :body) { fail too_large }
  :response(response) = outcome else fail Failure {
    reason: no_answer(outcome),
    is_general: outcome is :not_sent(cause) and cause.is_lasting(),
  }

  match response.status {
    200 if response.truncated => fail too_large
    200 => parse_history(response.body, policy, detail)
    404 => fail Failure { reason: "the bureau doesn't know this policy" }
    else => fail Failure { reason: wrong_status(response.status) }
  }
}

// A request is `settled` if asking again wouldn't change its result.
type Progress = settled | paused | faulted

table progress_after(status: u16) -> Progress {
  429                     => :paused
  408 or 500 or 502..=504 => :faulted
  else                    => :settled
}

// If an answer's end is only marked by the connection closing, only its JSON shows that it was cut.
fn is_cut_off(response: web.Response) -> Bool {
  if not response.maybe_truncated { return false }
  _ = json.decode<Answer<answers.SoundEntry>>(response.body) catch e { return e.cause is :not_json }
  false
}

fn progress_of(result: web.SendResult) -> Progress {
  match result {
    :response(response) => match response.status {
      200 if is_cut_off(response) => :faulted
      503 if response.header("retry-after") is not none => :paused
      else => progress_after(response.status)
    }
    :too_large(status, _) => progress_after(status)
    :not_sent(cause) => if cause.is_lasting() { :settled } else { :faulted }
    :truncated(_, _) | :lost(_) | :timed_out => :faulted
    :invalid(_) | :canceled(_) => :settled
  }
}

// What a try got, if that didn't settle its request.
fn describe_try(outcome: web.SendResult) -> Text {
  match outcome {
    :response(response) if response.status == 200 => "the bureau's answer was cut off"
    :response(response) => wrong_status(response.status)
    else => no_answer(outcome)
  }
}

// How one policy's tries have gone so far.
type Tries { faults: backoff.Backoff, pauses: Int = 0, was_reached: Bool = false }

fn Tries.new() -> Tries {
  Tries { faults: backoff.Backoff.new(max_attempts: max_faults, first_delay: 2s) }
}

// After `give_up`, no other policy is asked for either.
type NextStep = read_outcome | give_up(reason: Text) | try_again(after_fault: Bool)

fn Tries.record(edit self, outcome: web.SendResult) -> NextStep {
  if outcome is not :not_sent(_) { @was_reached = true }

  match progress_of(outcome) {
    :settled => :read_outcome
    :faulted if @faults.retries_left > 0 => :try_again(after_fault: true)
    :faulted => if @was_reached { :read_outcome } else { :give_up(no_answer(outcome)) }
    :paused => {
      @pauses += 1
      if @pauses < max_pauses { return :try_again(after_fault: false) }
      :give_up("the bureau put off one request {@pauses} times")
    }
  }
}

// Returns false if the time ran out first.
fn Tries.back_off(edit self, schedule: pace.Schedule) -> Bool {
  tasks.limit_waits(schedule.time_left(), () => @faults.wait())
}

pub fn Bureau.fetch(self, policy: Str, detail: Detail, edit schedule: pace.Schedule) -> Fetched {
  // A history is never made up for a request that went wrong.
  claim if result is :found(history) {
    last pace.send returned outcome and delivers(outcome, policy, history, detail)
  }

  claim (result is :not_tried) == pace.send never returned _

  // `truncate_body` keeps the Retry-After of an error whose body breaks off.
  call = web.Request { max_body: max_answer_bytes, truncate_body: true }
  var tries = Tries(), if_time_runs_out = Fetched.not_tried
  loop {
    outcome = pace.send(@api, "/reports?policy={policy}", call, @limit, edit schedule) catch _ {
      break
    }

    match tries.record(outcome) {
      :read_outcome => return Fetched.found(read_history(outcome, policy, detail)) catch failure {
        :failed(failure)
      }
      :give_up(reason) => return :failed(Failure { reason, is_general: true })
      :try_again(after_fault) => {
        if_time_runs_out = :cut_off(describe_try(outcome))
        if after_fault and not tries.back_off(schedule) { break }
      }
    }
  }

  if_time_runs_out
}
