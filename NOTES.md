# Notes
README.md explains the words that are used here, such as *local*, *stands for* and *circle*.

## Rules that must always hold
With `only`, the local species in these rules are the chosen ones.

1. Every local species that the original keys reach, under any name that stands for it, is in the
   short key, however tangled they are, and no other species is. The rest of the local species are
   `unreachable`, and they're just those that no entry of `names` stands for.
2. If the original keys give my specimen a name that stands for a local species, the same answers
   name it as that species in the short key, unless its own route needs a link in `cut_links`. Such
   a link is always within a circle that leads to a local species, and never leads further from the
   starting key. The short key makes up no route.
3. Every question that I'm asked has at least two answers that lead to local species, and they don't
   all lead to the same place.
4. Questions and answers read exactly as the specialist wrote them.
5. I start at question 1, and can get to each of the others. They're numbered without gaps, and no
   answer takes me back to an earlier point.
6. If an answer is removed because it only gives the genus of a local species, as "Oophaga spp."
   does, the short key and `separate` both have its name in `undecided`.
7. The question that I'm given for two species really does tell them apart, in different words, and
   the route that I'm given leads to it.
8. A name never stands for two species at one reserve, even when rangers act at once.
9. Choosing a species chooses its listed subspecies too. Choosing saves nothing, and each name
   stands for what it does without `only`.
10. If I rename a species and keep its old name, none of its other names is lost unless I remove it.
11. Only a key's specialist can change the key, and only a reserve's rangers can change its list,
    apart from the admin.
12. A crowd at another address doesn't keep me waiting behind all of its requests.

## Other rules
### Text
- Names match whatever their case, spacing and invisible characters, such as soft hyphens. U+0085,
  U+2028 and U+2029 count as spaces. A name is one line of up to 300 bytes, and wording can't have a
  NUL.
- Text is blank if it has only spaces and invisible characters. It gets 400, which names the field,
  as a key's title, question, answer or species, a reserve's name, or a name that's added to a list.
  Blank text that's already saved is still served and followed, and a ranger can remove such a name.

### Keys
- A key starts at the first question in its list, and a link to a key always leads to that start.
- A question has two or more answers. Its own text is optional, and its number is 1 to 1,000,000,
  with gaps allowed.
- A key gets 400 `flawed_key` if it repeats a number, leads to a question that it lacks, has one
  that can't be reached, or loops within itself. Its links are never refused, and it may be deleted
  while others link to it.
- A key also gets `flawed_key` if two answers of one question read the same, matched as names are,
  so "P3" and "p3" are the same. An older key with such a question is still followed, but `separate`
  doesn't give that question for two species that it has the same words for.
- Saving a key replaces all of it, and the last save wins. It keeps its specialist.
- Any specialist may take an id that's free or was deleted, even if others link to it. That's how a
  key is handed over.

### Lists
- A short key spells a species as the reserve's list does, which is as it was last added.
- Other names are checked and compared as listed names are. They stay when their species is added
  again in a new spelling, and adding a pair again replaces the name's spelling.
- To move an other name to another species, a request has to remove it too, or remove its species.
- Removing a species or an other name that isn't there does nothing. So `remove_names` never takes
  away a species, nor `remove` an other name, which still passes on in a renaming. One request can't
  both add and remove a species.
- A name that a renaming's own request lists, gives to a species or has in `remove_names` goes as
  the request says. The names that pass on count toward the list's limit.
- A change is all or nothing, and is judged by the list that results, with its removals first. It
  gets 422 `not_local` if a pair's `species` isn't then listed under that very name, or else 409
  `name_taken` if a name would be both a species and an other name, or belong to two species. Those
  replies quote the name in `error`, and say where it was in `field`. `list_full` comes last.
- The reply's `species_count` leaves out other names.

### Short keys
- A short key has a key's questions before those of the keys that it links to.
- The question that best separates two species has an answer for each, and no answer that could
  still be either. Of several, it's the one that's fewest answers from question 1, and then the one
  with the lowest number.
- `separate` gets 422 if a species is `not_local` or `unreachable`, or if an older key has the
  `same_wording` for both wherever they part. It gets 400 `same_species` for one species twice.
- `missing_keys` has every absent key that a reached key links to, even if that one is all pruned.
- A request that needs over 1 GB gets 507, even if the library and the list are within their limits.

### `names` and `undecided`
- `names` has each different name once, sorted as species are, and spelled as it first appears in
  the key with the lowest id. Its `keys` are sorted, and `perhaps` has the first five that fit. The
  reply has the short key's `missing_keys` too.
- A name is `undecided` if it's one word, alone or followed by just "sp." or "spp.", that word is
  the first of a local species' listed name or other name, and it stands for no local species. These
  are spelled and ordered as in `names`.

### Choosing with `only`
- Each value chooses the species that it stands for, and their order and repeats don't matter. If
  that species' listed name has two words or more, each listed species whose name begins with those
  whole words is chosen too, under its own name. Its other names bring in no subspecies.
- The answers for a species that isn't chosen are left out, even under an other name that begins
  with a chosen one's. With the same `only`, `separate` numbers its questions as the short key does.
- A value that's empty, or isn't one line of up to 300 bytes, gets 400. Next, so does any parameter
  whose name begins with `only[`. Then comes 404, and then 422 `not_local` for the first value that
  stands for no species, which `error` quotes and `field` points to. After those, `separate` gives
  `not_local` unless `first` and `second` are chosen, before it checks that they differ.
- `names` ignores `only`, with or without brackets. Other unknown parameters are ignored.

### Accounts
- An account's role never changes. To shut someone out, replace their token. That's also how to get
  a token if the reply that had it was lost.
