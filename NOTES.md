# Notes

## Rules that must always hold
1. Every species on my reserve's list that the original keys reach, under any name that stands for
   it, is in the short key, however tangled they are, and each other species on the list is reported
   as unreachable. No species from elsewhere is in it.
2. If the original keys give my specimen a name that stands for a local species, the same answers
   name it as that species in the short key, unless its own route needs a link that's listed in
   `cut_links`. The short key makes up no route.
3. Every question that I'm asked has at least two answers that lead to local species, and they don't
   all lead to the same place.
4. Questions and answers read exactly as the specialist wrote them.
5. I start at question 1, and can get to each of the others. They're numbered without gaps, and no
   answer takes me back to an earlier point.
6. The question that I'm given for two species really does tell them apart, in different words, and
   the route that I'm given leads to it.
7. Only a key's specialist can change the key, and only a reserve's rangers can change its list,
   apart from the admin.
8. A crowd at another address doesn't keep me waiting behind all of its requests.
9. A link is cut for everybody only within a circle that leads to a local species. README.md says
   what a circle is, and which ones are cut.
10. A name never stands for two species at one reserve, even when rangers act at once. README.md
    says which species a name stands for.
11. A species is `unreachable` just when no entry of `names` stands for it.
12. If I choose species with `only`, each of them that the original keys reach is in the key, and no
    other species is. Choosing a species chooses its listed subspecies too. Rules 1, 2, 3, 9, 11, 14
    and 16 are then about the chosen species, and each name stands for what it does without `only`.
13. Choosing saves nothing, and changes no reply to a request without `only`.
14. If an answer is removed because it only gives the genus of a local species, as "Oophaga spp."
    does, the short key and `separate` both have its name in `undecided`.
15. If I rename a species and keep its old name, none of its other names is lost unless I remove it.
16. However tangled the keys are, a route to a local species is kept if each of its links leads
    further from the starting key.

## Other rules
- A key starts at the first question in its list, and a link to a key always leads to that start.
- A question has two or more answers. Its own text is optional, and its number is 1 to 1,000,000,
  with gaps allowed. Wording can't have a NUL, and a name is one line of up to 300 bytes. U+0085,
  U+2028 and U+2029 within a name are accepted, and match as spaces.
- Text is blank if it has only spaces and the invisible characters that matching ignores. It gets
  400, which names the field, as a key's title, question, answer or species, a reserve's name, or a
  name that's added to a list. Blank text that's already saved is still served and followed, and a
  ranger can remove such a name.
- A key is refused if it repeats a number, leads to a question that it lacks, has one that can't be
  reached, or loops within itself. Loops between keys are allowed, since nobody owns all of one.
- No answer of a short key says "see key B", and no link is refused for making a tangle. Where keys
  refer to each other, an answer is removed for the readers who have already been through its key.
  So a question may have several numbers, even if that makes the short key longer than the originals.
- A key is also refused if two answers of one question read the same, matched as names are, so "P3"
  and "p3" are the same. An older key with such a question is still followed, but the question isn't
  given for two species that it has the same words for. If no other question separates them, the
  reply says so.
- The question that best separates two species has an answer for each, and no answer that could
  still be either. Of several, it's the one that's fewest answers from question 1, and then the one
  with the lowest number.
- Any specialist may take an id that's free or was deleted, even if others link to it. That's how a
  key is handed over. A specialist has no quota.
- Keys, lists and short keys are public.
- A request that needs over 1 GB gets 507, even if the library and the list are within their limits.
- A key may link to one that isn't there yet, and may be deleted while others link to it. Such an
  answer leads to no local species, so it's removed. A specimen that needed it, or whose species is
  unreachable, may therefore key out as another. So a short key should be handed out with its
  `unreachable`, `undecided` and `missing_keys`.
- Names match whatever their case, spacing and invisible characters, such as soft hyphens. A short
  key spells a species as the reserve's list does, which is as it was last added.
- Other names are checked and compared as listed names are, and belong to one reserve. They go when
  their species is removed, unless it's renamed (rule 15), and stay when it's added again in a new
  spelling. Adding a pair again replaces the name's spelling.
- A change to a list is all or nothing. If it has several faults, `not_local` comes before
  `name_taken`, and that before `list_full`. Its reply's `species_count` leaves out other names.
- To move an other name to another species, a request has to remove it too, or remove its species.
- If a request with `only` has several faults, a value's 400 comes first, then the 400 for `only[`,
  then 404, and then a value that's `not_local`. After those, `separate` checks that `first` and
  `second` are local and chosen, before it checks that they differ.
- A short key has a key's questions before those of the keys that it links to.
- Removing a species or an other name that isn't there does nothing. So `remove` never takes away
  an other name that it's given, nor `remove_names` a species. One request can't both add and remove
  a species.
- Saving a key replaces all of it, and the last save wins. It keeps its specialist.
- An account's role never changes. To shut someone out, replace their token. That's also how to get
  a token if the reply that had it was lost.
