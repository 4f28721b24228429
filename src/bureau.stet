// The rating bureau's API, which README.md describes.
import json { Json }
import time { Date }
import web
import ./rating { History }
import ./reports { Report }

const request_timeout = 30s

pub type Bureau { api: web.Client }

pub fn Bureau.new(site: web.Site, take auth: web.Auth? = none) -> Bureau {
  Bureau { api: web.Client { site, auth, timeout: request_timeout } }
}

// Why a policy's reports couldn't be fetched.
pub data Failure { reason: Text }

data Answer is Json { policy: Text, inception: Date, reports: List<Report> }

fn read_history(response: web.Response, policy: Str) -> History {
  if response.status == 404 {
    fail Failure { reason: "the bureau doesn't know this policy" }
  }

  if response.status != 200 {
    fail Failure { reason: "the bureau answered with status {response.status}" }
  }

  answer = json.decode<Answer>(response.body) catch e {
    fail Failure { reason: "the bureau's answer can't be read: {e}" }
  }

  if answer.policy != policy {
    fail Failure { reason: "the bureau sent another policy's reports" }
  }

  History { inception: answer.inception, reports: answer.reports }
}

pub fn Bureau.history(self, policy: Str) -> History {
  result = @api.send("/reports?policy={policy}", web.Request {})
  :response(response) = result else fail Failure { reason: result.describe() }
  read_history(response, policy)
}
