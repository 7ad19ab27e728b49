# Field Keys for One Place

An identification key asks a series of either-or questions, and often hands the reader on to another key. Most of those questions are about species that live somewhere else. This HTTP service follows the linked keys down to species, and prunes them into a *short key* for one reserve.

Specialists maintain the original keys, and rangers keep each reserve's list. A species on that list is *local*. Anyone can ask for the short key, the local species that it can't reach, and the question that best separates two species.

## Getting a short key
You need Stet, Postgres 14 or later, and curl 7.82 or later. From the project's folder, start the server on a development database, and wait until it's up:

```sh
export ADMIN_TOKEN=$(openssl rand -hex 16)
stet run &
until curl -sf -o /dev/null 127.0.0.1:8080/healthz; do sleep 1; done
```

Run the rest in the same shell, and stop the server with `kill $!` when you're done. The admin adds a specialist, a ranger and a reserve. The specialist adds two linked keys, the ranger lists what lives there, and the last line asks for the short key.

```sh
send() { curl -s -X "$2" "127.0.0.1:8080$3" -H "Authorization: Bearer $1" --json "$4"; echo; }
SARA=$(send "$ADMIN_TOKEN" POST /accounts '{"id": "sara", "role": "specialist"}' | cut -d'"' -f4)
RAFA=$(send "$ADMIN_TOKEN" POST /accounts '{"id": "rafa", "role": "ranger"}' | cut -d'"' -f4)
send "$ADMIN_TOKEN" PUT /reserves/la-selva '{"name": "La Selva", "rangers": ["rafa"]}'

send "$SARA" PUT /keys/frogs '{"title": "Frogs", "questions": [
  {"number": 1, "text": "What shape are the pupils?", "answers": [
    {"text": "Vertical", "to": {"species": "Agalychnis callidryas"}},
    {"text": "Horizontal", "to": {"key": "poison-frogs"}}]}]}'
send "$SARA" PUT /keys/poison-frogs '{"title": "Poison frogs", "questions": [
  {"number": 1, "answers": [
    {"text": "Back red", "to": {"question": 2}},
    {"text": "Back green and black", "to": {"species": "Dendrobates auratus"}}]},
  {"number": 2, "answers": [
    {"text": "Skin smooth", "to": {"species": "Oophaga pumilio"}},
    {"text": "Skin granular", "to": {"species": "Oophaga granulifera"}}]}]}'
send "$RAFA" PATCH /reserves/la-selva/species '{"add":
  ["Agalychnis callidryas", "Dendrobates auratus", "Oophaga pumilio", "Rhinella horribilis"]}'

curl -s 127.0.0.1:8080/reserves/la-selva/keys/frogs
```

*Oophaga granulifera* isn't local, so the short key has no question about skin:

```json
{"start": {"question": 1},
 "questions": [
   {"number": 1, "text": "What shape are the pupils?", "source": {"key": "frogs", "question": 1}, "answers": [
     {"text": "Vertical", "to": {"species": "Agalychnis callidryas"}},
     {"text": "Horizontal", "to": {"question": 2}}]},
   {"number": 2, "source": {"key": "poison-frogs", "question": 1}, "answers": [
     {"text": "Back red", "to": {"species": "Oophaga pumilio"}},
     {"text": "Back green and black", "to": {"species": "Dendrobates auratus"}}]}],
 "unreachable": ["Rhinella horribilis"], "undecided": [], "missing_keys": [], "cut_links": []}
```

If the keys reach just one local species, `start` is that species, and if they reach none it's null. **Hand out a short key with its last four fields,** because each warns that a specimen may get the wrong name:
- `unreachable` has the local species that no answer leads to.
- `undecided` has names such as "Oophaga spp.", where a key can't tell which local species it has. Their answers were removed.
- `missing_keys` has the keys that an answer links to, but that nobody has added. Those answers were removed too.
- `cut_links` has any links that were dropped because the keys refer to each other too much.

`separate` gives the question that best tells two species apart. Its reply also has the answers for each, the shortest `route` to the question, and the last three warnings.

```sh
curl -s '127.0.0.1:8080/reserves/la-selva/keys/frogs/separate?first=Oophaga+pumilio&second=Dendrobates+auratus'
```

For a class on one trail, give `only` once for each species that's wanted, to either route. Just the chosen species then count as local, so any other may key out as one of them. Choosing *Inga alba* also chooses a listed *Inga alba minor*, but not the other way round. Nothing is saved.

```sh
curl -s '127.0.0.1:8080/reserves/la-selva/keys/frogs?only=Oophaga+pumilio&only=Dendrobates+auratus'
```

## Advice for rangers
Keys use older names, and add authors and subspecies. So you can give a listed species *other names*, for your reserve alone. Listed names and other names are *known*, and one rule says which species a name means, or *stands for*, in a key or in a request:

> A name stands for the species of the known name that it matches. Failing that, it stands for the species of the longest known name, of two words or more, that its first whole words match. Failing that, it isn't local. Words end at spaces.

```sh
send "$RAFA" PATCH /reserves/la-selva/species '{"add_names":
  [{"name": "Bufo marinus", "species": "Rhinella horribilis"}]}'
curl -s 127.0.0.1:8080/reserves/la-selva/keys/frogs/names
```

Now "Bufo marinus (Linnaeus, 1758)" stands for *Rhinella horribilis* too. This is a guess, which takes a hybrid for its first parent: "Inga alba × Inga vera" keys out as *Inga alba*, unless the hybrid's own name is known.

- **Check `names`.** It gives each name in the keys, the `keys` that use it, and the `species` that it stands for. If that's null, `perhaps` has unreachable species with the same second word, as after a change of genus. A name that doesn't match can misname a specimen with no warning, if the keys also reach its species by another name.
- **List each species once, without its author.** A key's "Inga vera Willd." stands for a listed "Inga vera", but not the other way round. A list with both has two species, which a short key may ask the reader to tell apart.
- **To rename a species,** remove it and make its old name an other name of the new one, in one request. Its other names then pass to that species. Any other removal takes a species' other names with it.
- **To keep the answers for an `undecided` name, list it as a species,** and choose it too if you use `only`. Say that a key sends "Female" to "Oophaga spp.", and parts the males by their throats. Until you list that name, the short key asks every frog about its throat.

## Keys that refer to each other
A *circle* is a largest group of keys that can each reach the others by links. Links to the starting key don't count, since no reader follows one. Within a circle, a link is only removed for the readers who have already been through the key that it leads to. That takes extra copies of its keys, and their number can double with each key.

A circle's *cost* is roughly the bytes that go into those copies: 8 for each link that's searched, and for each question and answer of an extra copy, 100 and the size of its text. One rule says which circles are *too tangled*:

> Take the circles that lead to a local species, cheapest first, with ties going to the one that has the lowest key id. Keep each as long as its cost, the costs of those already kept, and a quarter of its cost for each circle still to come add up to at most 40 MB. The first that doesn't fit, and all after it, are too tangled.

A circle of 12 keys that all link to each other is too tangled, and one of 40 keys that each link to two or three others can be. Such a circle gets no copies. Its keys are ordered by the fewest links from the starting key, and then by id. The links within it that don't lead to a later key are cut for every reader, and are the `cut_links`. Every species is still reached, and every other circle keeps its links.

Cross-references have two more limits:
- They can make a short key far longer than the originals, since it may have a copy of a question for each route.
- They can make `separate` pass over the question where two species' usual routes part, if they let one of its answers lead to both.

## Routes and limits
| Route | Who | What it does |
|-|-|-|
| `GET /reserves/:reserve/keys/:key` | Anyone | Gives the short key that starts from that key. It takes `only`. |
| `GET /reserves/:reserve/keys/:key/separate` | Anyone | Gives its question for the species `first` and `second`. It takes `only`. |
| `GET /reserves/:reserve/keys/:key/names` | Anyone | Gives the names that those keys use. |
| `GET /keys`, `GET /reserves` | Anyone | Gives up to 100 `items`. Pass the reply's `next` as `after` for more. |
| `GET /keys/:id`, `GET /reserves/:id/species` | Anyone | Gives an original key, or a reserve's `species` and `other_names`. |
| `PUT /keys/:id`, `DELETE /keys/:id` | A specialist | Adds a key, or replaces or deletes one of their own. |
| `PATCH /reserves/:id/species` | Its rangers | Changes the list by `add`, `remove`, `add_names` and `remove_names`. |
| `PUT /reserves/:id`, `DELETE /reserves/:id` | The admin | Sets a reserve's `name` and `rangers`, or deletes it with its list. |
| `POST /accounts`, `POST /accounts/:id/token` | The admin | Adds an account, or replaces its token, and gives the `token`. |
| `GET /healthz` | Anyone | Says whether the server is up. |

The admin may also change any key or list. An id is 1 to 80 lower-case letters, digits or hyphens. NOTES.md has the finer rules, and says which requests are refused.

The library holds up to 10,000 keys and 32 MB, a key up to 2 MB, and a list up to 50,000 species and 50,000 other names. One change to a list may be 2 MB, and a request's URL and headers may be 32 KB together. An address may make 600 reads a minute. Eight short keys are made at once, and at most six of them for one address. A request for `names` counts as one.

A short key from 12,000 questions takes about 0.1 s. One from a full library takes about 1 s, and 60 of those at once took 2 GB of memory. A request may use up to 1 GB, so eight of the very worst could take 8 GB.

## Running it for real
`stet build` writes tmp/main. Run it with `ADMIN_TOKEN` set as above, and `DATABASE_URL` set to an address such as `postgres://user:password@localhost/field_keys`. It makes its own tables, and listens on 127.0.0.1:8080 unless you set `HOST` and `PORT`. Set `HOSTS` to the names that it's served under. Behind a proxy, set `STET_BEHIND_PROXY=https` (or `http`), or all readers count as one address.

When you upgrade from a build that has no other names, stop its copies before rangers add any, since it would take them for species. It won't start again on the upgraded database.

## What's proved
`stet prove` checks these for every set of keys and every list. The proofs begin once those have been read from the database, and end before the reply is written as JSON. They take on trust which spellings are one name, and which answers read the same.

**The short key** (src/reserve_key.stet)
- It reaches each local species that the original keys reach, under any name that stands for it and however tangled they are, and names no other. The rest of the local species are `unreachable`.
- If true answers lead a specimen to a local species in the original keys, by no link in `cut_links`, they do so in the short key. If no question has two answers that are true of it, they lead to no other species.
- No link in `cut_links` leads further from the starting key, so a route whose links all do is kept.
- Each of its routes is one through the original keys, with some questions left out.
- Each question has its original text, and at least two of its answers, unchanged and in order. They don't all lead to one place.
- The reader starts at question 1, and can get to every other. The numbers have no gaps, and no answer leads back.

**The question for two species** (src/separate.stet)
- In the short key, it has an answer that leads to each, and none that leads to both. The answers given for a species are just those that lead to it, and none for one reads the same as one for the other.
- Its `route` leads to it, and no question that tells the two apart has a shorter one.
- One is found for any two different species that the short key reaches, unless a question has two answers that read the same. The check on a new key finds every such question.

**Names** (src/checklist.stet, src/key_names.stet, src/undecided.stet and src/known.stet)
- A name stands for the species that the rule above gives, and never for two. If the saved list has each name once, a known name stands for its own species.
- `only` chooses just the species that its values stand for and their listed subspecies, or else blames the first value that stands for none. Choosing changes no name's meaning.
- Each entry of `names` has the right species. A local species is in some entry just if the original keys reach it.
- Of the names in the keys that a reader can come to, `undecided` has just those that give only a local species' genus and stand for no local species.
- The check on added names finds a fault just if an other name's species isn't listed or a name would have two meanings. The name that it blames has that fault.

**Access** (src/access.stet)
- The check for changing a key admits just specialists and the admin. The check for changing a list admits nobody but that reserve's rangers and the admin.

The proofs rely on some facts that are **checked on every call**, and a request that failed one would get a 500. The saved keys have different ids and no flaw, such as a repeated number or a loop. Questions and circles have been sorted correctly, and no loop is left once the keys are joined. A key that was found to lead to no local species really leads to none.

## What's only tested
`stet test --scripts` runs the tests, which cover the rest in four ways.

1. **Spelling** is tested on generated names (src/names.tests). That covers which spellings are one name, where its words end, and which names give only a genus.
2. **The finer points of a short key** are compared with a slow model that lists every route through small, made-up libraries (src/model.tests). That covers exactly which links a tangle loses, `missing_keys`, that no route asks a question twice, that alike copies are merged, which of two equally near questions `separate` gives, and the order, spelling and other fields of `names`. Which circles are too tangled is tested on generated circles (src/follow.tests).
3. **The server** runs with Postgres on a simulated network (src/scenes/ and src/main.tests). That covers saving and fetching keys and lists, that a list has each name once, renaming, the order and spelling of `undecided`, reading requests, refusals, JSON and migrations. It also covers tokens, that each route checks its caller, that nobody changes what isn't theirs, callers who act at once, crowds, crashes and outages.
4. **Time and memory** aren't proved, and so nor is that a request gets a key at all. The scripts in test/ run the built program on the largest libraries, lists, renamings, choices and tangles that its limits allow.
