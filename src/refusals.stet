// A route refuses a request by failing with an Error. Its message is logged, so it can't hold a
// name that a client chose, and it has no room for a list. A refusal that needs either one carries
// its whole body, which isn't logged.
import error
import format
import json { Json }
import server/http

const body_label = "reply body"

data Body<T> { error: Text, message: Text, details: format.Flat<T> }
Body<T: Json> is Json

data NoDetails is Json {}

// The client also gets each field of `details`.
pub fn with_details<T: Json>(take failure: error.Error, take details: T) -> error.Error {
  with_body(failure, failure.public_message(), details)
}

// The client gets `message` in place of the failure's own.
pub fn with_message(take failure: error.Error, message: Str) -> error.Error {
  with_body(failure, message, NoDetails {})
}

fn with_body<T: Json>(take failure: error.Error, message: Str, take details: T) -> error.Error {
  body = Body { error: failure.client_code(), message, details: format.Flat(details) }
  error.with_attachment(failure, body_label, json.encode(body).into_bytes())
}

// Makes the response for every failure, including the library's own.
pub fn respond(request: http.Request, failure: error.Error) -> http.Response {
  (_, body) = failure.attachments().first_where(((label, _)) => label == body_label)
    else return http.coded_errors(request, failure)
  http.json(failure.status, body.utf8() else panic("the body was encoded as JSON"))
}
