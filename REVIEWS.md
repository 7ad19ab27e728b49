# Reviews

## 2027-01-09, at ff15b4a
**No bug found.** Everything below was tried on the running server, with Postgres.

- 17,613 random libraries of up to six keys, with circles, missing keys, other names and odd spellings, each with and without `only`. Every short key was the one that a separate model got by following each route. `names` agreed with it, and `separate` always gave one of its questions.
- Odd queries and bodies: commas, authors, braces, bad escapes, NULs, repeated and unknown fields.
- Strangers, the wrong role, another's key or list, a replaced token and a restart.
- Up to 32 writers at once, a crowd of 300 at one address beside a reader at another, and 150 callers who hung up. No write was lost, and the other reader waited 0.3 s at most.
- 9,990 keys in a chain, a full library, and 50,000 species with 50,000 other names. On its own, no request took a second, nor did large changes after Postgres had made its plans for small tables.

### For the owner to decide
These follow README.md and NOTES.md, but could hurt a user. The worst is first.

1. **A name that doesn't match can give a wrong answer with no warning.** A reserve lists *Rhinella horribilis* and *Incilius coniferus*. A key names both under "Adult", but under "Tadpole" has "Black" for *Bufo marinus*, the first one's older name, and "Brown" for the second. The short key says that every tadpole is *Incilius coniferus*, and `unreachable`, `missing_keys` and `cut_links` are all empty. `names` shows *Bufo marinus* as not local, like any species from elsewhere, with nothing in `perhaps`. Adding the other name is the way out, if a ranger knows to. Should `perhaps` also offer species that are reached? That would help when just the genus has changed.
2. **A tangle loses its ordinary links, and not just its cross-references.** An order's key, linked from the start, leads to 10 families of 5 genera, with 5 local species in each genus. Each family and genus has an answer that goes back up, and 40 genera have one for a random genus of another family. Of the 69 `cut_links`, 16 went from a family to its own genus. So 80 of the 250 species were only reached through some other family, though none was `unreachable`. Should links that lead away from the start be kept first?
3. **Just short of a tangle, the short key is too long to hand out.** The same 62 keys have one question each. With 20 cross-references the short key had 313 questions, with 30 it had 9,260, and with 35 it had 26,781, in over 8 MB. Should its length count toward a tangle?
4. **Matching by first words takes other plants for local ones.** "Inga alba × Inga vera" keyed out as *Inga alba*, "Inga sp. B" as a listed "Inga sp.", and "Inga vera auct. non Willd.", which means a plant that was wrongly called that, as *Inga vera*. The short key shows only the listed name. Should a ranger be able to say that a name isn't local?
5. **Choosing a species leaves out its listed subspecies** (the open question in NOTES.md). The list has *Inga alba*, *Inga alba minor* and *Inga vera*, and a key's second question parts the last two. With `only` for *Inga alba* and *Inga vera*, that question goes, so an *Inga alba minor* keys out as *Inga vera*, with no warning. The ticket's second reserve would call it *Inga alba*.
6. **Any specialist can take over an id that others link to.** Sara's `top` links to her `toads`, which she deletes. Sam saves his own `toads`, with the species swapped. Short keys from `top` follow it at once, and no longer warn of a missing key. Should that need the admin?
7. **One specialist can fill the library.** After Sam had saved 32 MB, Sara's key of one question got 409 `library_full`. Should each have a quota?
