// Makes one HTTP request, and collects its response. Only `pace.send` may do that, as main claims.
import web

// What came of one request. `headers` are none if they couldn't be read, or never came.
pub data Exchange { outcome: web.SendResult, headers: web.Headers? }

// It opens the call, because the client's `send` drops the headers of a 200 whose body breaks off.
pub fn exchange(api: web.Client, path: Url, call: web.Request) -> Exchange {
  // No headers that the client hands over are dropped, whatever becomes of the body.
  claim every web.Client.open(_, _, _, _) returned opened {
    result.headers == opened.response.headers
  }

  claim every web.Client.open(_, _, _, _) failed outcome {
    result.outcome == outcome
      and if outcome is :response(response) { result.headers == response.headers }
  }

  var opened = api.open(path, call, time_limit: api.timeout else forever) catch outcome {
    headers = if outcome is :response(response) { response.headers } else { none }
    return Exchange { outcome, headers }
  }

  headers = opened.response.headers
  var body = List<u8>(), piece = List<u8>()
  {
    while opened.next(edit piece) { body.extend(piece) }
  } catch outcome {
    return Exchange { outcome, headers }
  }

  Exchange { outcome: :response(web.Response { ..opened.response, body }), headers }
}

// Whether any of a response came, as far as the client can tell.
pub fn Exchange.has_response(self) -> Bool {
  if @outcome is :lost(cause) { cause is not :no_response } else { @outcome.status() is not none }
}

// Whether the client is set never to send a request of its own, which wouldn't wait its turn. It
// would after a fault if it had a `retry`, and silently if a reused connection were lost.
pub spec fn sends_only_once(api: web.Client) -> Bool {
  api.retry is none and api.network is some(network) and network.reuse == :never
}
