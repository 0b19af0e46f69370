# Notes

## Open questions about the spec
- **What is "closeness"?** It's taken to be the sum of a tree's link weights and hub tolls, lowest first. The longest path in the tree would be another reading.
- **How small is a "small" tree?** No size is refused. Large trees just come late.
- **When is a leaf "needed"?** Only when it has a keyword that no other record in the tree has.
- **Does grouping change the order?** It's taken not to, since a group can't be known to be complete until the search ends. Each answer names its group, and the groups so far can be listed.
- **Do links have a direction?** A search follows them both ways, and patterns ignore direction.
- **Are two links between the same records one tree or two?** They're taken as different links, so they make different answers and both count toward a hub. Someone who adds each reference both ways gets the same four records 8 times. The alternative is to keep only the lightest link of each pair.
- **How many keywords are "a few"?** Up to 64 are accepted, and the ranking is exact, so ten in separate records can take seconds even in a tiny graph. The alternative is a ranking that's only roughly in order.
- **Must a budget be a hard limit on time?** It's taken not to be. Starting a search is outside it, and a call can overrun by one piece of work that can't pause. On a million records, each of those was measured at up to 30 ms.

## Rules that must always hold
1. Every answer is a tree of links that I added, and its records have all my keywords between them.
2. No answer has a leaf that I could drop without losing a keyword.
3. I never get the same tree twice, whichever record it's drawn from.
4. Closer answers come first, and passing through a hub costs extra. An answer's cost is just its links' weights and its inner hubs' tolls.
5. "No more answers" means that I've had them all. Running out of budget is reported as that, and loses nothing.
6. Two answers are in one group exactly when they have the same pattern of record types.
7. A budget limits the time that `next` takes, give or take one piece of work that can't pause, whatever the graph and the keywords.

## Other rules
- A link from a record to itself is accepted. It's in no answer, and doesn't count toward making a hub.
- Answers of equal cost come in no promised order, but the same graph and keywords always give the same order.
- Case is ignored letter for letter. Common letters whose capital is two, such as ß, match those too, but rare ones such as ᾳ don't.
