// Text that nobody can see.
import json
import random { Rng }
import sql
import server/scenarios { anonymous }
import /src/main { with_saved, with_server }
import /src/names
import /src/samples { questions_of }
import ./client { add_account, admin, ask_at, change_list, list_at, put_reserve, short_key_at }
import ./set_up { set_up_selva }

with main

test "text that nobody can see is refused, and changes nothing" {
  with_server(() => {
    set_up_selva()
    (list, key) = (list_at("selva"), anonymous().get("/keys/animals").body)

    added = change_list(admin(), "selva", add: ["Inga alba", "\u{feff}"])
    expect added.status() == 400 and added.text_at("field") == "add[1]"
    expect list_at("selva") == list

    var questions = questions_of("animals", "1: Boa | Hyla")
    questions[0].answers[0].text = " \u{200b} "
    body = json.object().put("title", "Animals").put("questions", questions).finish()
    saved = admin().put("/keys/animals", body)
    expect saved.status() == 400 and saved.text_at("field") == "questions[0].answers[0].text"
    expect anonymous().get("/keys/animals").body == key

    expect change_list(admin(), "selva", add: ["\u{feff}Inga alba"]).status() == 200
  })
}

// Each body has every text that its route takes for people to read, and each text has its own word.
const worded_writes: List<(Text, Text, Text)> = [
  ("PUT", "/reserves/selva", `{"name":"Name","rangers":[]}`),
  ("PATCH", "/reserves/selva/species", `{"add":["First","Second"]}`),
  ("PATCH", "/reserves/selva/species", `{"add_names":[{"name":"Other","species":"boa"}]}`),
  (
    "PUT",
    "/keys/animals",
    `{"title":"Title","questions":[{"number":1,"text":"Ask","answers":[`
      + `{"text":"Yes","to":{"species":"Boa"}},{"text":"No","to":{"question":2}}]},`
      + `{"number":2,"text":"Again","answers":[`
      + `{"text":"Up","to":{"key":"frogs"}},{"text":"Down","to":{"species":"Hyla"}}]}]}`,
  ),
]

// Matching says which characters count for nothing, so this doesn't ask the types that it judges.
fn unseen_character(edit rng: Rng) -> Char {
  end = [0x100, 0x3200, 0x1_0000, 0xe_2000][rng.below(4)]
  loop {
    char = Char.of(u32(32 + rng.below(end))) else continue
    if names.reading("{char}").is_empty() { return char }
  }
}

fn all_that_is_saved() -> List<Text> {
  ["/reserves", "/reserves/selva/species", "/keys/animals"].map(path => anonymous().get(path).body)
}

test "each text is refused just as a space is, unless some of it can be seen" (seed: u64) {
  set_time_limit(120s)
  with_server(() => {
    set_up_selva()
    var rng = random.new(seed)
    for (method, path, body) in worded_writes {
      for word in body.split('"').filter(part => part.get(0) is some('A'..='Z')) {
        var blank = ""
        for _ in 0..=rng.below(3) { blank.push_char(unseen_character(edit rng)) }

        before = all_that_is_saved()
        as_space = admin().call(method, path, body.replace(word, " "))
        refused = admin().call(method, path, body.replace(word, blank))
        expect refused.status() == 400 and refused.body == as_space.body
        expect refused.text_at("field") != "" and all_that_is_saved() == before

        one_letter = "{blank}{word[..1]}{blank}"
        expect admin().call(method, path, body.replace(word, one_letter)).status() == 200
      }
    }
  })
}

test "blank text that was saved earlier is still served, and a ranger can remove it" {
  older: Sql = """
    insert into reserve values ('selva', '\u{200b}', array[]::text[]);
    insert into local_species values
      ('selva', '', '\u{feff}'),
      ('selva', 'inga alba', 'Inga alba'),
      ('selva', 'inga vera', 'Inga vera');
    insert into original_key (id, title, specialist, links, questions)
    values ('inga', '\u{ad}', 'admin', array[]::text[], '[\{"number":1,"text":"\u{2060}","answers":[
      \{"text":"\u{200b}","to":\{"species":"Inga alba"}},
      \{"text":"Hairy","to":\{"species":"Inga vera"}},
      \{"text":"Winged","to":\{"species":"\u{ad}"}}]}]')
    """
  with_saved(older, () => {
    expect anonymous().get("/reserves").text_at("items.0.name") == "\u{200b}"
    expect list_at("selva") == json.encode(["\u{feff}", "Inga alba", "Inga vera"])
    expect anonymous().get("/keys/inga").text_at("title") == "\u{ad}"
    expect anonymous().get("/keys/inga").text_at("questions.0.answers.0.text") == "\u{200b}"

    short = short_key_at("selva", "inga")
    expect short.text_at("questions.0.text") == "\u{2060}"
    expect short.text_at("questions.0.answers.0.text") == "\u{200b}"
    expect short.text_at("questions.0.answers.0.to.species") == "Inga alba"
    expect short.text_at("questions.0.answers.2.to.species") == "\u{feff}"
    found = ask_at("selva", "inga", "/separate?first=%EF%BB%BF&second=Inga+alba")
    expect found.text_at("answers_for_second.0") == "\u{200b}"

    rafa = add_account("rafa", "ranger")
    _ = put_reserve(admin(), "selva", ["rafa"])
    expect change_list(rafa, "selva", remove: ["\u{feff}"]).int_at("species_count") == 2
  })
}
