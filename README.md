# Field Keys for One Place

An HTTP service on Postgres that follows linked identification keys down to species, and prunes them into a short key for one reserve. Specialists maintain the keys, rangers keep each reserve's list of species, and anyone can ask for the short key, the species that it can't reach, and the question that best separates two species.

## Running it
Build it with `stet build`, which writes tmp/main. It needs Postgres 14 or later, and makes its own tables.

    export ADMIN_TOKEN=$(openssl rand -hex 16)
    DATABASE_URL=postgres://user:password@localhost/field_keys tmp/main

To try it on a development database, run `sh kit/bin/with-database tmp/main` instead. It listens on 127.0.0.1:8080, unless you set `HOST` and `PORT`. Set `HOSTS` to the names that it's served under.

## An example
The admin adds a specialist, a ranger and a reserve. The specialist adds two linked keys, and the ranger lists what lives there.

```sh
send() { curl -s -X "$2" "127.0.0.1:8080$3" -H "Authorization: Bearer $1" --json "$4"; echo; }
SARA=$(send "$ADMIN_TOKEN" POST /accounts '{"id": "sara", "role": "specialist"}' | cut -d'"' -f4)
RAFA=$(send "$ADMIN_TOKEN" POST /accounts '{"id": "rafa", "role": "ranger"}' | cut -d'"' -f4)
send "$ADMIN_TOKEN" PUT /reserves/la-selva '{"name": "La Selva", "rangers": ["rafa"]}'

send "$SARA" PUT /keys/frogs '{"title": "Frogs", "questions": [
  {"number": 1, "text": "What shape are the pupils?", "answers": [
    {"text": "Vertical", "to": {"species": "Agalychnis callidryas"}},
    {"text": "Horizontal", "to": {"key": "poison-frogs"}}]}]}'
send "$SARA" PUT /keys/poison-frogs '{"title": "Poison frogs", "questions": [
  {"number": 1, "answers": [
    {"text": "Back red", "to": {"question": 2}},
    {"text": "Back green and black", "to": {"species": "Dendrobates auratus"}}]},
  {"number": 2, "answers": [
    {"text": "Skin smooth", "to": {"species": "Oophaga pumilio"}},
    {"text": "Skin granular", "to": {"species": "Oophaga granulifera"}}]}]}'
send "$RAFA" PATCH /reserves/la-selva/species '{"add":
  ["Agalychnis callidryas", "Dendrobates auratus", "Oophaga pumilio", "Rhinella horribilis"]}'

curl -s 127.0.0.1:8080/reserves/la-selva/keys/frogs
curl -s '127.0.0.1:8080/reserves/la-selva/keys/frogs/separate?first=Oophaga+pumilio&second=Dendrobates+auratus'
```

*Oophaga granulifera* doesn't live there, so the short key has no question about skin:

```json
{"start": {"question": 1},
 "questions": [
   {"number": 1, "text": "What shape are the pupils?", "source": {"key": "frogs", "question": 1}, "answers": [
     {"text": "Vertical", "to": {"species": "Agalychnis callidryas"}},
     {"text": "Horizontal", "to": {"question": 2}}]},
   {"number": 2, "source": {"key": "poison-frogs", "question": 1}, "answers": [
     {"text": "Back red", "to": {"species": "Oophaga pumilio"}},
     {"text": "Back green and black", "to": {"species": "Dendrobates auratus"}}]}],
 "unreachable": ["Rhinella horribilis"], "missing_keys": [], "cut_links": []}
```

- `start` is question 1. If only one local species is reached it's that species, and if none is it's null.
- `missing_keys` are linked to, but aren't in the library.
- `cut_links` is empty unless the keys link in a great tangle of circles. If it isn't, all species are still reached, but a specimen that needed one of those links may get the wrong name (see NOTES.md).

The second reply has question 2, with `answers_for_first`, `answers_for_second`, the shortest `route` of answers that leads to it, and the same `cut_links`.

## Routes
| Route | Who | What |
|-|-|-|
| `GET /reserves/:reserve/keys/:key` | Anyone | The reserve's short key, starting from that key |
| `GET /reserves/:reserve/keys/:key/separate?first=…&second=…` | Anyone | Its question that best separates two species, or 422 if one is `not_local` or `unreachable`, or an older key has the `same_wording` for both |
| `GET /keys`, `GET /reserves` | Anyone | A page of `items`. Pass its `next` as `?after=` |
| `GET /keys/:id`, `GET /reserves/:id/species` | Anyone | An original key, or a reserve's list |
| `PUT /keys/:id`, `DELETE /keys/:id` | A specialist | Adds a key, or replaces or deletes one of their own |
| `PATCH /reserves/:id/species` | Its rangers | Takes names to `add` and to `remove` |
| `PUT /reserves/:id`, `DELETE /reserves/:id` | The admin | Sets a reserve's `name` and `rangers`, or deletes it with its list |
| `POST /accounts`, `POST /accounts/:id/token` | The admin | Adds an account, or replaces its token. Each replies with the `token` |
| `GET /healthz` | Anyone | Whether the server is up |

The admin may also change any key or list. An id is 1 to 80 lower-case letters, digits or hyphens.

The library holds up to 10,000 keys and 32 MB, a key up to 2 MB, and a list up to 50,000 species. An address may make 600 reads a minute. A short key from 12,000 questions takes about 0.1 s. One from a full library takes about 1 s, and 60 of those at once took 2 GB of memory.

## What's proved, and what's tested
The service first joins the linked keys into one chart (src/follow.stet), and then prunes and numbers that. These are **proved** for every chart and list:
- If a specimen's true answers lead through the chart to its name, and it's a local species, they lead to that name in the short key too. So every local species that the chart reaches is reached, and isn't called unreachable.
- Each species on the list is either named in the short key or called unreachable. No other species is either.
- Questions are numbered from 1 without gaps. Each answer leads to a local species or to a question with a higher number, so none is dead and none leads back.
- Each question has at least two answers, which don't all lead to one place. Its wording and theirs are those of the chart's question.
- Any two different species that the short key reaches get a question. It has an answer that leads to each and none that leads to both, and the answers given for a species do lead to it.

That the chart has no loop is **checked on every call**.

The rest is **only tested**:
- Against a model that lists every route through made-up libraries: that joining the keys keeps their routes and their wording, that the short key starts at question 1 and has no made-up route or stray question, and that the separating question is the nearest one.
- By examples, and by the real server on a simulated network: matching species' names, refusing flawed keys, storage, JSON, who may change what, callers who act at once, crashes and outages.
- By test/largest.py, on the built program: the largest library and list, the longest chain of keys, and tangles.
