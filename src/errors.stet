// How a failure is sent to the client.
//
// The library sends an error's message, and also logs it. What a table holds mustn't be logged, so
// a message that quotes some is attached by `with_private_message`, and `response` sends it
// instead.
import error
import json
import server/http

// The library doesn't log an error's sentence, so the message goes in that.
pub fn with_private_message(take failure: error.Error, message: Str) -> error.Error {
  error.with_sentence(failure, `{private}`, [("private", message)])
}

pub fn response(request: http.Request, failure: error.Error) -> http.Response {
  some((_, [("private", message)])) =
    failure.sentence() else return http.coded_errors(request, failure)
  body = json.object().put("error", http.error_code(request, failure)).put("message", message)
  http.json(failure.status, body.finish())
}
