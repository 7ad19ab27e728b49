# Notes

## Open questions
- **What should happen where keys refer to each other?** The spec forbids loops in the short key, but
  doesn't say which answer gives way. If key A says "see B" and B says "see A", cutting one of the
  two for everybody would give some readers the wrong species. So an answer is removed only for
  readers who have already been through that key, and a question may then appear under two numbers.
- **Which question "best" separates two species?** We take one that has an answer for each and no
  answer that could still be either. Of several, it's the one that's fewest answers from question 1,
  and then the one with the lowest number.
- **Are species lists public?** Students have no accounts, so anyone may read keys, lists and short
  keys. A reserve that keeps a poached species secret has to leave it off its list.

## Rules that must always hold
1. Every species on my reserve's list that the original keys reach is in the short key, and each
   other species on the list is reported as unreachable. No species from elsewhere is in it.
2. If the original keys name my specimen as a local species, the same answers give it the same name
   in the short key.
3. Every question that I'm asked has at least two answers that lead to local species, and they don't
   all lead to the same place.
4. Questions and answers read exactly as the specialist wrote them.
5. Questions are numbered from 1 without gaps, and no answer takes me back to an earlier point.
6. The question that I'm given for two species really does tell them apart.
7. Only a key's specialist can change the key, and only a reserve's rangers can change its list,
   apart from the admin.
