# Notes

## Open questions
- **What should happen where keys refer to each other?** The spec forbids loops in the short key,
  but doesn't say which answer gives way. If key A says "see B" and B says "see A", cutting one of
  the two for everybody would give some readers the wrong species. So an answer is removed only for
  readers who have already been through that key, and a question may then appear under two numbers.
  That can make a "short" key longer than the originals: 20 keys of 31 questions, each linking to
  two others, gave 5,257 questions for 200 species. The alternative is to let an answer say "see key
  B".
- **And where they're too tangled for that?** The copies can double with each key in a tangle. Once
  about 32 MB has gone into finding and making them, each key is used once, and the links that were
  cut for everybody are listed in `cut_links`. Every species is still reached, but some specimens
  get the wrong name (rule 2). It takes little: 30 keys that each link to two others, or 15 that
  link to three. And a tangle cuts every circle that's reached from the same start, even if it has
  no local species itself. We chose this over refusing to give a key. We could instead refuse to
  save the link that makes a tangle, or keep each cut answer as "see key B".
- **Who may add a key that others link to?** Any specialist may take an id that's free, even one
  that was just deleted, and so decide where other people's links lead. The alternative is for the
  admin to assign ids. Nor does a specialist have a quota, so one can fill the library.
- **Which question "best" separates two species?** We take one that has an answer for each and no
  answer that could still be either. Of several, it's the one that's fewest answers from question 1,
  and then the one with the lowest number.
- **May two answers of a question read the same?** We refuse such a key, since a reader couldn't
  choose between them. Case doesn't count as a difference, so a specialist who means "P3" and "p3"
  as different teeth has to say so in words.
- **Are species lists public?** Students have no accounts, so anyone may read keys, lists and short
  keys. A reserve that keeps a poached species secret has to leave it off its list.
- **Must every library that fits get a key?** A request may use 1 GB, and gets 507 past that. We
  only got there with 850,000 answers whose species the list padded to 300 bytes with spaces. Lower
  limits on the library or on names would rule it out.

## Rules that must always hold
1. Every species on my reserve's list that the original keys reach is in the short key, and each
   other species on the list is reported as unreachable. No species from elsewhere is in it.
2. If the original keys name my specimen as a local species, the same answers give it the same name
   in the short key, unless it warns me of `cut_links`. The short key makes up no route.
3. Every question that I'm asked has at least two answers that lead to local species, and they don't
   all lead to the same place.
4. Questions and answers read exactly as the specialist wrote them.
5. I start at question 1, and can get to each of the others. They're numbered without gaps, and no
   answer takes me back to an earlier point.
6. The question that I'm given for two species really does tell them apart, in different words, and
   the route that I'm given leads to it.
7. Only a key's specialist can change the key, and only a reserve's rangers can change its list,
   apart from the admin.
8. A crowd at another address doesn't keep me waiting behind all of its requests.

## Other rules
- A key starts at the first question in its list, and a link to a key always leads to that start.
- A question has two or more answers. Its own text is optional, and its number is 1 to 1,000,000,
  with gaps allowed. Wording can't be all spaces or have a NUL, and a name is one line of up to 300
  bytes.
- A key is refused if it repeats a number, leads to a question that it lacks, has one that can't be
  reached, or loops within itself. Loops between keys are allowed, since nobody owns all of one.
- A key is also refused if two answers of one question read the same, matched as names are. An older
  key with such a question is still followed, but the question isn't given for two species that it
  has the same words for. If no other question separates them, the reply says so.
- A key may link to one that isn't there yet, and may be deleted while others link to it. Such an
  answer leads to no local species, so it's removed. A specimen that needed it, or whose species is
  unreachable, may therefore key out as another. So a short key should be handed out with its
  `unreachable` and `missing_keys`.
- Names match whatever their case, spacing and invisible characters, such as soft hyphens. Synonyms,
  authors' names and subspecies don't match. A short key spells a species as the reserve's list
  does, which is as it was last added.
- A short key has a key's questions before those of the keys that it links to.
- Removing a species that isn't listed does nothing. One request can't both add and remove a
  species.
- Saving a key replaces all of it, and the last save wins. It keeps its specialist.
- An account's role never changes. To shut someone out, replace their token. That's also how to get
  a token if the reply that had it was lost.
