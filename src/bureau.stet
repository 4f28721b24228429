// The rating bureau's API, which README.md describes.
import json { Json }
import time { Date }
import web
import ./pace
import ./rating { History }
import ./reports { Report }

const request_timeout = 30s
const max_answer_bytes = 256 << 20

pub type Bureau { api: web.Client, limit: pace.Limit }

pub fn Bureau.new(site: web.Site, limit: pace.Limit, take auth: web.Auth? = none) -> Bureau {
  // The client silently repeats a request that's lost on a reused connection, and that repeat
  // wouldn't wait its turn. For the same reason, it has no `retry`.
  network = web.Network { reuse: :never }
  Bureau { api: web.Client { site, auth, timeout: request_timeout, network }, limit }
}

// Why a policy's reports couldn't be fetched.
pub data Failure { reason: Text }

data Answer is Json { policy: Text, inception: Date, reports: List<Report> }

fn read_history(response: web.Response, policy: Str) -> History {
  if response.status == 404 {
    fail Failure { reason: "the bureau doesn't know this policy" }
  }

  if response.status != 200 {
    fail Failure { reason: "the bureau answered with status {response.status}" }
  }

  if response.truncated { fail Failure { reason: "the bureau's answer is too large" } }
  answer = json.decode<Answer>(response.body) catch e {
    fail Failure { reason: "the bureau's answer can't be read: {e}" }
  }

  if answer.policy != policy {
    fail Failure { reason: "the bureau sent another policy's reports" }
  }

  History { inception: answer.inception, reports: answer.reports }
}

pub fn Bureau.history(self, policy: Str) -> History {
  // `truncate_body` keeps the Retry-After of an error whose body breaks off.
  call = web.Request { max_body: max_answer_bytes, truncate_body: true }
  result = pace.send(@api, "/reports?policy={policy}", call, @limit)
  :response(response) = result else fail Failure { reason: result.describe() }
  read_history(response, policy)
}
