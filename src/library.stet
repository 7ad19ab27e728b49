// The library of original keys, which specialists maintain and anyone may read.
import error
import json { Json }
import sql { Row }
import server/db { Page, Tx }
import server/http
import server/owned
import server/row
import server/verbs { Verbs }
import ./access { Reader, Specialist }
import ./names { NewName, Slug }
import ./original { Flaw, LinkedKey, NewQuestions, Questions }

// One request for a short key may have to read the whole library, so these bound its work.
const max_keys = 10_000
const max_library_bytes = 32_000_000

pub fn add_routes(edit router: http.Router<Text>) {
  router.read("GET /keys", list_keys)
  router.read("GET /keys/:id", show_key)
  router.change("DELETE /keys/:id", delete_key)
  router.with(http.Options { max_body: 2_000_000, cpu: 1s }, group => {
    group.change("PUT /keys/:id", save_key)
  })
}

data Summary is Json, Row { id: Text, title: Text, specialist: Text, links: List<Text> }

fn list_keys(_: Reader, paging: owned.Wanted<100>) -> Page<Summary> {
  db.page<Summary>(access.all_keys(), "id", paging.page())
}

data WholeKey is Json, Row {
  id: Text,
  title: Text,
  specialist: Text,
  questions: json.AsText<Questions>,
}

fn show_key(_: Reader, id: Slug) -> WholeKey {
  error.found(db.find<WholeKey>(access.all_keys(), id))
}

// A key whose questions are still JSON. Reading a whole library's takes too long to do while
// holding a connection.
pub data SavedKey is Row { id: Text, questions: Text }

pub fn SavedKey.decoded(self) -> LinkedKey {
  questions = json.decode<Questions>(@questions) catch _ { panic("a saved key reads back") }
  LinkedKey { id: @id, questions }
}

// A key and all those that its links can lead to. It fails with 404 if there's no such key.
pub fn keys_reached_from(edit tx: Tx, start: Str) -> List<SavedKey> {
  if not has_key(edit tx, start) { fail error.not_found("there's no such key") }

  tx.all<SavedKey>("""
    with recursive reached (id) as (
      select {start}::text
      union
      select unnest(source.links) from reached join {access.all_keys()} source using (id))
    select id, questions::text from {access.all_keys()} where id in (select id from reached)
    """)
}

data NewKey is Json { title: NewName, questions: NewQuestions }

// Adds a key or replaces it. It may link to keys that nobody has added yet.
fn save_key(caller: Specialist, edit tx: Tx, id: Slug, new: NewKey) -> http.Response {
  written: Questions = new.questions.map(question => question.to_saved())
  _ = original.bottom_up(written) catch flaw { fail refusal_of(flaw) }
  if original.ambiguous_question(written) is some(number) {
    fail error.bad_request("two answers of question {number} read the same", code: "flawed_key")
  }

  kept = access.keys_kept_by(caller)
  (questions, links) = (json.AsText(written), original.linked_keys(written))
  is_new = not has_key(edit tx, id)
  saved = if is_new {
    tx.execute_one<Summary>("""
      insert into {kept} (id, title, specialist, questions, links)
      values ({id}, {new.title}, {caller.id}, {questions}, {links}::text[])
      returning id, title, specialist, links
      """)
  } else {
    tx.execute_one<Summary>("""
      update {kept} set title = {new.title}, questions = {questions}, links = {links}::text[]
      where id = {id} returning id, title, specialist, links
      """)
  }

  summary = saved else fail someone_elses()
  check_quota(edit tx)
  http.json(if is_new { 201 } else { 200 }, json.encode(summary))
}

// Other keys may still link to it, and short keys then report it as missing.
fn delete_key(caller: Specialist, edit tx: Tx, id: Slug) {
  if not has_key(edit tx, id) { fail error.not_found() }
  deleted = tx.execute_and_count("delete from {access.keys_kept_by(caller)} where id = {id}")
  if deleted == 0 { fail someone_elses() }
}

fn has_key(edit tx: Tx, id: Str) -> Bool {
  tx.one<Text>("select id from {access.all_keys()} where id = {id}") is not none
}

fn someone_elses() -> error.Error { error.forbidden("another specialist maintains that key") }

fn refusal_of(flaw: Flaw) -> error.Error {
  reason: error.Sentence = match flaw {
    :repeated_number(number) => "two questions have the number {number}"
    :missing_question(number) => "an answer leads to question {number}, which isn't there"
    :unreached_question(number) => "question {number} can't be reached from the first"
    :loop_through(number) => "question {number} leads back to itself"
  }

  error.bad_request(reason, code: "flawed_key")
}

data Usage is Row { keys: Int, bytes: Int }

fn check_quota(edit tx: Tx) {
  used = row.required(
    tx.one<Usage>(
      "select count(*) as keys, coalesce(sum(size), 0)::bigint as bytes from {access.all_keys()}"
    )
  )
  if used.keys > max_keys or used.bytes > max_library_bytes {
    fail error.conflict(
      "the library holds up to {max_keys} keys and {max_library_bytes} bytes",
      code: "library_full",
    )
  }
}
