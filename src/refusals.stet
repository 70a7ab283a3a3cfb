// Makes the errors that refuse an upload for what's in it, and the response to every error.
import error
import json
import server/http { Request, Response }

// A 400 that blames one field of the form.
pub fn invalid(field: Str, reason: error.Sentence) -> error.Error {
  error.with_field(error.bad_request(reason), field)
}

// A 409 that names the other invoice. A partner wrote that number, so it mustn't be logged.
pub fn overlap(other_number: Str) -> error.Error {
  with_unlogged_message(
    error.conflict("its calls overlap another invoice's", code: "overlapping_calls"),
    "the span of its calls overlaps that of invoice {other_number}",
  )
}

const unlogged_message = "unlogged_message"

// The client gets `message` in place of the error's reason. A reason is logged, and an attachment
// isn't.
fn with_unlogged_message(take failure: error.Error, message: Str) -> error.Error {
  error.with_attachment(failure, unlogged_message, message.bytes)
}

pub fn respond(request: Request, failure: error.Error) -> Response {
  (_, message) = failure.attachments().first_where(((name, _)) => name == unlogged_message)
    else return http.coded_errors(request, failure)
  body = json.object().put("error", failure.client_code()).put("message", message.utf8_lossy())
  http.json(failure.status, body.finish())
}
