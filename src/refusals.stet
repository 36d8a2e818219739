// The refusals that several modules share, and how one says which stores, products or cases it's
// about.
import error { Error }
import json
import server/http { Request, Response }
import ./cases { Stage }

// Adds the ids that a refusal is about. They're sent to the caller, and kept out of the log.
pub fn about(take refusal: Error, ids: [(Text, Text)]) -> Error {
  error.with_sentence(refusal, "This is about these ids.", ids)
}

// For a request's body that names something which isn't in the catalog.
pub fn unknown(kind: Literal, id: Str) -> Error {
  about(error.new(422, "there is no such {kind}", code: "unknown_{kind}"), [("{kind}", id)])
}

pub fn wrong_stage(stage: Stage) -> Error {
  error.conflict("the case's stage is {stage}", code: "wrong_stage")
}

// Makes the response to every failure. It's the library's usual one, with a field for each id.
pub fn respond(request: Request, failure: Error) -> Response {
  (_, ids) = failure.sentence() else return http.coded_errors(request, failure)
  var body =
    json.object().put("error", failure.client_code()).put("message", failure.public_message())
  for (name, id) in ids { body = body.put(name, id) }
  http.json(failure.status, body.finish())
}
