# Field Keys for One Place

An HTTP service on Postgres that follows linked identification keys down to species, and prunes them into a short key for one reserve. Specialists maintain the keys, rangers keep each reserve's list of species, and anyone can ask for the short key, the species that it can't reach, and the question that best separates two species.

## Running it
Build it with `stet build`, which writes tmp/main. It needs Postgres 14 or later, and makes its own tables.

    export ADMIN_TOKEN=$(openssl rand -hex 16)
    DATABASE_URL=postgres://user:password@localhost/field_keys tmp/main

To try it on a development database, run `sh kit/bin/with-database tmp/main` instead. It listens on 127.0.0.1:8080, unless you set `HOST` and `PORT`. Set `HOSTS` to the names that it's served under. Behind a proxy, set `STET_BEHIND_PROXY=https` (or `http`), or all readers count as one address.

When you upgrade from a build that has no other names, stop its copies before rangers add any. It would take them for species, so it won't start again on the upgraded database.

## An example
The admin adds a specialist, a ranger and a reserve. The specialist adds two linked keys, and the ranger lists what lives there.

```sh
send() { curl -s -X "$2" "127.0.0.1:8080$3" -H "Authorization: Bearer $1" --json "$4"; echo; }
SARA=$(send "$ADMIN_TOKEN" POST /accounts '{"id": "sara", "role": "specialist"}' | cut -d'"' -f4)
RAFA=$(send "$ADMIN_TOKEN" POST /accounts '{"id": "rafa", "role": "ranger"}' | cut -d'"' -f4)
send "$ADMIN_TOKEN" PUT /reserves/la-selva '{"name": "La Selva", "rangers": ["rafa"]}'

send "$SARA" PUT /keys/frogs '{"title": "Frogs", "questions": [
  {"number": 1, "text": "What shape are the pupils?", "answers": [
    {"text": "Vertical", "to": {"species": "Agalychnis callidryas"}},
    {"text": "Horizontal", "to": {"key": "poison-frogs"}}]}]}'
send "$SARA" PUT /keys/poison-frogs '{"title": "Poison frogs", "questions": [
  {"number": 1, "answers": [
    {"text": "Back red", "to": {"question": 2}},
    {"text": "Back green and black", "to": {"species": "Dendrobates auratus"}}]},
  {"number": 2, "answers": [
    {"text": "Skin smooth", "to": {"species": "Oophaga pumilio"}},
    {"text": "Skin granular", "to": {"species": "Oophaga granulifera"}}]}]}'
send "$RAFA" PATCH /reserves/la-selva/species '{"add":
  ["Agalychnis callidryas", "Dendrobates auratus", "Oophaga pumilio", "Rhinella horribilis"]}'

curl -s 127.0.0.1:8080/reserves/la-selva/keys/frogs
curl -s '127.0.0.1:8080/reserves/la-selva/keys/frogs/separate?first=Oophaga+pumilio&second=Dendrobates+auratus'
```

*Oophaga granulifera* doesn't live there, so the short key has no question about skin:

```json
{"start": {"question": 1},
 "questions": [
   {"number": 1, "text": "What shape are the pupils?", "source": {"key": "frogs", "question": 1}, "answers": [
     {"text": "Vertical", "to": {"species": "Agalychnis callidryas"}},
     {"text": "Horizontal", "to": {"question": 2}}]},
   {"number": 2, "source": {"key": "poison-frogs", "question": 1}, "answers": [
     {"text": "Back red", "to": {"species": "Oophaga pumilio"}},
     {"text": "Back green and black", "to": {"species": "Dendrobates auratus"}}]}],
 "unreachable": ["Rhinella horribilis"], "undecided": [], "missing_keys": [], "cut_links": []}
```

- `start` is question 1. If only one local species is reached it's that species, and if none is it's null.
- `undecided` has the names where a key can't tell which species of a local genus it has, such as "Oophaga spp." (see below). Their answers were removed, so a specimen that needed one may get the wrong name.
- `missing_keys` are linked to, but aren't in the library. A specimen that needed one may get the wrong name, even if its species isn't `unreachable`.
- `cut_links` is empty unless a circle of keys is too tangled (see below). All species are still reached, but a specimen whose own route needs one of those links may get the wrong name.

The second reply has question 2, with `answers_for_first`, `answers_for_second`, the shortest `route` of answers that leads to it, and the same `undecided`, `missing_keys` and `cut_links`.

## A key to just some species
For a class on one trail, give `only` once for each species that's wanted. Anyone may, and nothing is saved.

```sh
walk='only=Oophaga+pumilio&only=Dendrobates+auratus'
curl -s "127.0.0.1:8080/reserves/la-selva/keys/frogs?$walk"
curl -s "127.0.0.1:8080/reserves/la-selva/keys/frogs/separate?first=Oophaga+pumilio&second=Dendrobates+auratus&$walk"
```

The key is made as if the list had only those species, with their other names. So the question about pupils goes, the next is number 1, and *Rhinella horribilis* is no longer `unreachable`:

```json
{"start": {"question": 1},
 "questions": [
   {"number": 1, "source": {"key": "poison-frogs", "question": 1}, "answers": [
     {"text": "Back red", "to": {"species": "Oophaga pumilio"}},
     {"text": "Back green and black", "to": {"species": "Dendrobates auratus"}}]}],
 "unreachable": [], "undecided": [], "missing_keys": [], "cut_links": []}
```

- Each value chooses the species that it stands for (see below), so an older name will do. Order and repeats don't matter, and you can choose as many as fit in the 32 KB that a request's URL and headers share.
- **Choosing a species chooses its listed subspecies too.** If its listed name has two words or more, each listed species whose name begins with those whole words is chosen, under its own name. So *Inga alba* brings in *Inga alba minor* and "Inga alba (Sw.) Willd.". Choosing a subspecies doesn't choose its species.
- A value that isn't local gets 422 `not_local`. The reply's `error` quotes the first of those, and its `field` says which it is. A value that's empty, or isn't one line of up to 300 bytes, gets 400. So does any parameter whose name begins with `only[`, such as `only[]`. Other unknown parameters are ignored.
- With the same `only`, `separate` numbers its question and `route` as that key does. A `first` or `second` that isn't chosen gets 422 `not_local`. `names` ignores `only`, with or without brackets.
- **Choosing doesn't change what a name stands for.** The answers for a species that isn't chosen are left out, even under an other name that begins with a chosen one's.
- A specimen of a species that wasn't chosen may key out as one that was.

## The names that keys use
Keys use older names, and add authors and subspecies. So a reserve's rangers can give a listed species *other names*, for that reserve alone, and anyone can see what matched:

```sh
send "$RAFA" PATCH /reserves/la-selva/species '{"add_names":
  [{"name": "Bufo marinus", "species": "Rhinella horribilis"}]}'
curl -s 127.0.0.1:8080/reserves/la-selva/keys/frogs/names
```

Listed names and other names are *known*. One rule serves the short key, `names`, `only`, `first` and `second`:

> A name stands for the species of the known name that it matches. Failing that, it stands for the species of the longest known name, of two words or more, that its first whole words match. Failing that, it isn't local. Words end at spaces.

So "Bufo marinus (Linnaeus, 1758)" and "Bufo marinus horribilis" both go by "Bufo marinus", unless a longer name is known. **This is a guess, which takes a hybrid for its first parent:** "Inga alba × Inga vera" keys out as *Inga alba*, unless the hybrid's own name is known.

**Rangers should list each species once, without its author.** A key's "Inga vera Willd." goes by a listed "Inga vera", but not the other way round. A list with both has two species, which a short key may ask the reader to tell apart.

`names` has an entry for each different name in the key and those that it leads to, sorted as species are. The reply has the short key's `missing_keys` too.
- `name` is spelled as it first appears in the key with the lowest id, and `keys` has the sorted ids of those that use it.
- `species` is the listed species that it stands for, or null.
- If that's null, `perhaps` has the first five `unreachable` species with the same second word, as after a change of genus.

A change to a list is judged by the list that results, with its removals first. So one request can move a name or rename a species. It gets 422 `not_local` if a pair's `species` isn't then listed under that very name, and 409 `name_taken` if a name would be both a species and an other name, or belong to two species. The reply's `error` quotes the name, and its `field` says where the request has it.

**To rename a species,** remove it and make its old name an other name of the new one, in one request. Its other names then pass to that species, and count toward the list's limit. Any that the request itself lists, gives to a species or has in `remove_names` goes as the request says. Any other removal takes a species' other names with it.

## Where a key can't tell
Say that a key sends "Female" to "Oophaga spp.", and parts the males by their throats. That name isn't local, so its answer is removed, and the short key asks every frog about its throat. `undecided` warns of this. It has each name in `names`, spelled and ordered as there, that meets all three of these:
- It's one word, alone or followed by just "sp." or "spp.".
- That word is the first word of a local species' listed name, or of one of its other names.
- It stands for no local species.

With `only`, just the chosen species count as local here. **To keep such a name's answers, list it as a species,** and choose it too if you use `only`. "Female" then leads to "Oophaga spp.".

## Circles and tangles
A *circle* is a largest group of keys that can each reach the others by links. Links to the key that the short key starts from don't count, since no reader follows one. Within a circle, a link is only removed for the readers who have already been through the key that it leads to. That takes extra copies of its keys, and their number can double with each key.

A circle's *cost* is roughly the bytes that go into finding and making those copies: 8 for each link that's searched, and for each question and answer of an extra copy, 100 and the size of its text. One rule says which circles are too tangled:

> Take the circles that lead to a local species, cheapest first, with ties going to the one that has the lowest key id. Keep each as long as its cost, the costs of those already kept, and a quarter of its cost for each circle still to come add up to at most 40 MB. The first that doesn't fit, and all after it, are too tangled.

The quarter pays for finding out that the others cost more, which bounds a request's time however many circles there are. On its own, a circle of 12 keys that all link to each other is too tangled, and one of 40 keys that each link to two or three others can be.

Each key of such a circle is drawn once. Its keys are ordered by the fewest links from the starting key in the original keys, with ties going to the lowest id. The links within it that don't lead to a later key are cut for every reader, and are the `cut_links`. So a route is kept if each of its links leads further from the starting key, as from a family to its own genus. Every other circle keeps its links, whether it's before a tangle, after it or beside it. A circle that leads to no local species costs nothing and is never in `cut_links`, though absent keys that it links to are in `missing_keys`. With `only`, just the chosen species count as local here.

Cross-references between keys have two more limits:
- They can make a short key far longer than the originals, since a circle that isn't too tangled has copies of its questions for different routes.
- They can make `separate` pass over the question where two species' usual routes part. If a cross-reference lets one of its answers lead to both, it doesn't tell them apart, so another question is given.

## Routes
| Route | Who | What |
|-|-|-|
| `GET /reserves/:reserve/keys/:key` | Anyone | The reserve's short key, starting from that key. Takes `only` |
| `GET /reserves/:reserve/keys/:key/separate?first=…&second=…` | Anyone | Its question that best separates two species, or 422 if one is `not_local` or `unreachable`, or an older key has the `same_wording` for both. Takes `only` |
| `GET /reserves/:reserve/keys/:key/names` | Anyone | The names that those keys use, and what each stands for |
| `GET /keys`, `GET /reserves` | Anyone | A page of `items`. Pass its `next` as `?after=` |
| `GET /keys/:id`, `GET /reserves/:id/species` | Anyone | An original key, or a reserve's `species` and `other_names` |
| `PUT /keys/:id`, `DELETE /keys/:id` | A specialist | Adds a key, or replaces or deletes one of their own |
| `PATCH /reserves/:id/species` | Its rangers | Takes species to `add` and to `remove`, pairs in `add_names`, and other names in `remove_names` |
| `PUT /reserves/:id`, `DELETE /reserves/:id` | The admin | Sets a reserve's `name` and `rangers`, or deletes it with its list |
| `POST /accounts`, `POST /accounts/:id/token` | The admin | Adds an account, or replaces its token. Each replies with the `token` |
| `GET /healthz` | Anyone | Whether the server is up |

The admin may also change any key or list. An id is 1 to 80 lower-case letters, digits or hyphens.

The library holds up to 10,000 keys and 32 MB, a key up to 2 MB, and a list up to 50,000 species and 50,000 other names. One change to a list may be 2 MB. An address may make 600 reads a minute. Eight short keys are made at once, and at most six of them for one address. A request for `names` counts as one. A short key from 12,000 questions takes about 0.1 s. One from a full library takes about 1 s, and 60 of those at once took 2 GB of memory. A request may use up to 1 GB, so eight of the very worst could take 8 GB.

## What's proved, and what's tested
The proofs start from the keys and the list once they've been read from the database, and end before the reply is written as JSON. They take on trust which spellings are one name and which answers read the same.

They don't promise that every specimen gets the right name. It may key out as another species if its own route needs a missing key, a link in `cut_links`, or a name that doesn't stand for its species. The short key warns of the first two. If the keys also reach that species by another name, it only warns of the third where the name is `undecided`, so check `names`.

**Proved** of a name (src/checklist.stet): it stands for the species that the rule in "The names that keys use" gives, and never for two. A listed name stands for itself, and an other name for its species, as long as the saved list has each name once. The database sees to that, which is only tested.

**Proved** of the short key, for every set of original keys and every list (src/reserve_key.stet):
- It reaches each listed species that the original keys reach, under any name that stands for it, however tangled they are. The other listed species are `unreachable`, and it names no species that isn't listed.
- If the answers that are true of a specimen lead to a listed species in the original keys, by no link in `cut_links`, they lead to that species in the short key. If no question has two answers that are true of it, they lead to no other.
- No link in `cut_links` leads further from the starting key, so a route whose links all do is kept, however tangled the keys are. Which of the other links are cut is only tested.
- No route is made up. Each is a route through the original keys to the same species, with some questions left out.
- Each question has the text of its `source`, and some of that one's answers, in their order and unchanged. It has at least two, which don't all lead to one place.
- The reader starts at question 1, and can get to every other. The numbers have no gaps, and each answer leads to a listed species or to a higher number. An original question may have several numbers, and it's only tested that no route asks it twice.

**Proved** of `only` (src/checklist.stet and src/reserve_key.stet):
- The values choose just the species that they stand for, and the listed species whose names begin with the whole of one of those, if it has two words or more. If any value isn't local the choice is refused, and the first of those is blamed.
- Choosing changes no name's meaning. The key reaches each chosen species that the original keys reach, and names no other. `unreachable` has just the rest of the chosen species.
- All that's proved of the short key holds with the chosen species as the list.

**Proved** of `names` (src/key_names.stet): each entry has the species that its name stands for. A listed species is in some entry if the original keys reach it, and is otherwise `unreachable`.

**Proved** of `undecided` (src/undecided.stet): of the names in the keys that a reader can come to, it has just those that give only a local species' genus and stand for no local species. Finding those keys, which names give only a genus, and the list's spelling and order are only tested.

**Proved** of the names that a ranger adds (src/known.stet): the check finds a fault if an other name's species isn't listed or a name would have two meanings, and not otherwise. The name that it blames has that fault. Fetching the saved names for it, the other refusals, such as `list_full`, and saving the change are only tested.

**Proved** of the question for two species (src/separate.stet). This is all about the short key, so it leaves out any answer that was removed from the originals:
- It has an answer that leads to each, and none that leads to both. The answers given for a species are just those that lead to it, and none for one reads the same as one for the other.
- Its `route` leads to it from question 1, and no question that tells the two apart has a shorter one.
- If any question tells them apart, one is found. There is one for any two different species that the short key reaches, unless a question has two answers that read the same. The check on a new key finds every such question (src/original.stet).

**Proved** of who may make a change (src/access.stet): the check for changing a key admits just specialists and the admin. The check for changing a list admits nobody but that reserve's rangers and the admin. The rest is only tested: whose a token is, that each route makes its check, that a specialist changes only their own keys, and that a ranger's change stays within that list.

These are **checked on every call**, and the proofs rely on them. A request that failed one would get a 500:
- A key's questions, and the circles of keys, have been sorted so that each comes after those that it leads to. A key that was found to lead to no local species really leads to none.
- The saved keys have different ids, and none has a flaw, such as a repeated number or a loop within itself. No loop is left once they're joined.

The rest is **only tested**:
- On generated spellings: which are one name, where its words end, which give only a genus, and which answers read the same (src/names.stet).
- That a request gets a key at all. The proofs are about the keys that are made, and not about time or memory.
- Against a model that lists every route through made-up libraries of up to nine keys: that `cut_links` is empty unless the budget runs out, lists each link that was cut for everyone, and only has links within a circle that leads to a local species, that a tangle loses just those that don't lead to a later key, that `missing_keys` is right, that no route asks a question twice, that copies of a question which end up alike are merged, and that the lowest number wins among equally near questions.
- Against the same model and by examples: that `names` has each name once and in order, with the right spelling, `keys`, `perhaps` and `missing_keys`.
- Against the same model: that a key to chosen species is the one that a reserve with just those would get, with the same `cut_links`, apart from the names that stand for other species, and that a specimen of a chosen species' subspecies keeps its name.
- On drawn keys, lists and choices, on the real server: that `undecided` has just the entries of `names` that it should, in their spelling and order.
- By examples: reading `only` from the URL, its refusals, that `separate` looks up `first` and `second` and keeps to the choice, and that choosing changes no other reply.
- On drawn parameters: that just those whose names begin with `only[` are refused, however they're escaped.
- On generated circles and by examples: which circles give way, by the rule above and in whatever order the keys are read, and that the others keep their links.
- Against a model of what's been saved, on the real server: storage, adding and removing species and other names, that a renamed species loses none of its names, fetching the linked keys, JSON, and that both replies have the same warnings.
- On every route, including any that's added: that nobody but the admin changes a key, a list, a reserve or an account that isn't theirs. The test makes up its requests, and prints a note if it can't get a route to work.
- On generated blank text, in each field that's written: that it's refused, naming the field and changing nothing.
- By examples, on a simulated network: refusing flawed keys, migrating an older list, serving blank text that's already saved, tokens, callers who act at once, a crowd at one address, crashes and outages.
- By the scripts in test/, on the built program: the largest library and list, the most other names, renamed species, names in keys and `undecided` names, a large change after many small ones, the longest wording and names, the longest chain of keys, single tangles, 400 at once, as many chosen species as fit in a URL, and the most subspecies of one.
