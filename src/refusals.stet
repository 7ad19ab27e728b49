// Refusals of the names that a caller sent, which both a list's routes and a short key's make.
import error
import json { Json }
import server/http

pub fn not_local(reason: error.Sentence) -> error.Error {
  error.new(422, reason, code: "not_local")
}

// Says which field is at fault, in a sentence whose placeholders are filled with what the caller
// sent. Its route has to be in a group whose errors go to `quote_names`.
pub fn blaming(
  take refusal: error.Error,
  field: Str,
  sentence: Literal,
  values: [(Text, Text)],
) -> error.Error {
  error.with_sentence(error.with_field(refusal, field), sentence, values)
}

data Refusal is Json { error: Text, code: Text, field: Text }

// An error's own message is logged, so it can't quote a caller. This replies with its sentence.
pub fn quote_names(_: http.Request, e: error.Error) -> http.Response {
  (sentence, values) = e.sentence() else fail e
  words = sentence.split(' ').map(word => {
    values.first_where(value => word == "\{{value.0}}")?.1 else word
  })

  refusal = Refusal { error: words.join(" "), code: e.client_code(), field: error.field_of(e) }
  http.json(e.status, json.encode(refusal))
}
