# Reviews
Each describes the program as it was then. The owner has since decided cases 2, 5 and 10, parts of 8, 9 and 13, and that the rest stay as they are. README.md says what holds today.

## 2027-01-09, at ff15b4a
**No bug found.** Everything below was tried on the running server, with Postgres.

- 17,613 random libraries of up to six keys, with circles, missing keys, other names and odd spellings, each with and without `only`. Every short key was the one that a separate model got by following each route. `names` agreed with it, and `separate` always gave one of its questions.
- Odd queries and bodies: commas, authors, braces, bad escapes, NULs, repeated and unknown fields.
- Strangers, the wrong role, another's key or list, a replaced token and a restart.
- Up to 32 writers at once, a crowd of 300 at one address beside a reader at another, and 150 callers who hung up. No write was lost, and the other reader waited 0.3 s at most.
- 9,990 keys in a chain, a full library, and 50,000 species with 50,000 other names. On its own, no request took a second, nor did large changes after Postgres had made its plans for small tables.

### For the owner to decide
These follow README.md and NOTES.md, but could hurt a user. The worst is first.

1. **A name that doesn't match can give a wrong answer with no warning.** A reserve lists *Rhinella horribilis* and *Incilius coniferus*. A key names both under "Adult", but under "Tadpole" has "Black" for *Bufo marinus*, the first one's older name, and "Brown" for the second. The short key says that every tadpole is *Incilius coniferus*, and `unreachable`, `missing_keys` and `cut_links` are all empty. `names` shows *Bufo marinus* as not local, like any species from elsewhere, with nothing in `perhaps`. Adding the other name is the way out, if a ranger knows to. Should `perhaps` also offer species that are reached? That would help when just the genus has changed.
2. **A tangle loses its ordinary links, and not just its cross-references.** An order's key, linked from the start, leads to 10 families of 5 genera, with 5 local species in each genus. Each family and genus has an answer that goes back up, and 40 genera have one for a random genus of another family. Of the 69 `cut_links`, 16 went from a family to its own genus. So 80 of the 250 species were only reached through some other family, though none was `unreachable`. Should links that lead away from the start be kept first?
3. **Just short of a tangle, the short key is too long to hand out.** The same 62 keys have one question each. With 20 cross-references the short key had 313 questions, with 30 it had 9,260, and with 35 it had 26,781, in over 8 MB. Should its length count toward a tangle?
4. **Matching by first words takes other plants for local ones.** "Inga alba × Inga vera" keyed out as *Inga alba*, "Inga sp. B" as a listed "Inga sp.", and "Inga vera auct. non Willd.", which means a plant that was wrongly called that, as *Inga vera*. The short key shows only the listed name. Should a ranger be able to say that a name isn't local?
5. **Choosing a species leaves out its listed subspecies** (the open question in NOTES.md). The list has *Inga alba*, *Inga alba minor* and *Inga vera*, and a key's second question parts the last two. With `only` for *Inga alba* and *Inga vera*, that question goes, so an *Inga alba minor* keys out as *Inga vera*, with no warning. The ticket's second reserve would call it *Inga alba*.
6. **Any specialist can take over an id that others link to.** Sara's `top` links to her `toads`, which she deletes. Sam saves his own `toads`, with the species swapped. Short keys from `top` follow it at once, and no longer warn of a missing key. Should that need the admin?
7. **One specialist can fill the library.** After Sam had saved 32 MB, Sara's key of one question got 409 `library_full`. Should each have a quota?

## 2027-01-09, at fec99de
**No bug found.** This review looked where the last one didn't, again on the running server.

- Two copies on one database, with 300 three-way races for one name. Just one caller won each.
- Renaming 10,000 species while the server was killed or lost its connections, 30 times. Each change was saved whole or not at all, and none that got 200 was lost.
- An upgrade from the build at a7a61c8, with 9,956 random spellings listed. Afterwards 14 of them couldn't be removed. Each had a Greek iota subscript, an invisible character and another accent, as no real name does.
- Crowds of up to 590 on a list of 50,000 species and 50,000 other names, three crowds at once, 600 stalled uploads, and callers who never read their replies. Another address waited 0.6 s at most. Unread replies of 18 MB piled up to about 6 GB before the server refused more, and README.md's figures for memory leave that out.
- 15 large keys in Spanish saved at once, eight full lists saved at once and then deleted, 800,000 missing keys, paging while keys are deleted, and names such as `NULL`.
- Large changes to a list while Postgres's statistics were out of date. With autovacuum off, one change of 20,000 names took 10 s and another 3 s. Hundreds more each took about a second or less, and I couldn't repeat those two.

### For the owner to decide
These also follow README.md and NOTES.md, but could hurt a user. The worst is first, and the numbers go on from above.

8. **Where a key says that it can't tell, the short key gives an answer.** A reserve lists *Oophaga pumilio* and *O. granulifera*. A key's "Male" leads to a question on throat color that parts them, and its "Female" to "Oophaga spp.". The short key has only the question on throats, and `separate` gives that with an empty `route`. Neither says that it's just for males, and there's no warning. Unlike in case 1, an other name can't mend it, since it stands for one species. If "Female" leads to "Oophaga pumilio or O. granulifera" instead, every female keys out as *Oophaga pumilio*. Should a key be able to end at several species?
9. **A species that's listed again with its author becomes two species.** One ranger adds "Inga alba", and another "Inga alba (Sw.) Willd.". A key uses the first under "In flower" and the second under "In fruit", each beside *Inga vera*. With `only` for *Inga alba* and *Inga vera*, everything in fruit keys out as *Inga vera*, with no warning. And `separate` tells the two spellings apart by "In flower" or "In fruit". Should the reply to a change say when a new name already stands for a listed species?
10. **Renaming a species drops its other names.** *Rhinella marina* has the other name *Bufo marinus*. One request removes it, adds *Rhinella horribilis*, and gives that the other name *Rhinella marina*. It gets 200 with the same `species_count`, but *Bufo marinus* is gone, so case 1's tadpoles key out as the other toad again. Should other names follow a species whose old name is kept, or the reply list those that went?
11. **A cross-reference spoils the question for two species.** Question 1 sends "Toe pads" to the tree frogs and "No toe pads" to the ground frogs. Each of those keys has a "None of these" that links to the other. For a tree frog and a ground frog, `separate` passes over question 1, as either answer could lead to both. It gives "Green" against "None of these: try ground frogs", by the `route` "Toe pads", which isn't true of the ground frog. Should it prefer the question where their shortest routes part?
12. **A list with authors doesn't match names without them.** If the list has "Inga vera Willd.", a key's "Inga vera" isn't local, and the species is `unreachable`. With "Inga alba (Sw.) Willd." listed, `only=Inga+alba` gets "Inga alba isn't on the reserve's list". Each such species needs an other name. The other way round, removing "Inga alba (Sw.) Willd." gets 200 and leaves "Inga alba" listed. Should README.md tell rangers to leave authors out?
13. **Some slips in `only` give the wrong key, and no error.** `only=Inga+alba+L.,Inga+vera+L.` chooses just the first, though without the authors it gets 422. `only[]=…`, which some HTTP clients send for a list, is ignored and gets the whole reserve's key. So is `only[0]=…`, which is how a refusal's `field` spells it. Should those be refused?
