# Reviews
The three bugs below have since been fixed, and so have the slow count of skipped answers and the panic on a budget. The other points stand, as the owner chose.

## 2027-01-09, at f9924b6
I found two bugs, both of time and memory. I found no wrong, missing or repeated answer, and no panic inside the package.

### Bugs
Both were seen in a project that adds the package, built by `stet build`, with the usual hub charge and a budget of 1,000,000 for each call. The steps repeat exactly. The times are rough.

**1. A search of the shop stalls for minutes between two answers of the same cost, and lowering the ceiling doesn't rescue it.**

The input is `shop()` from test/plain_shop.stet, and the keywords `supplier224`, `city65` and `sort0`. It has 701 answers that cost 20 or less, and the 496th and 497th both cost 20.

| Search | What it did |
|-|-|
| A ceiling of 20 from the start | Gave all 701 and ended, in 12,687,541 steps, 0.6 s and 105 MB. |
| No settings | Gave 496 answers in 4,771,490 steps. The 497th came at step 665,640,500, after 93 s and 9 GB. |
| A cap of 1 | Gave 27 answers in 4,463,656 steps. The 28th came at step 665,640,500, after 132 s and 9 GB. |
| No settings for 100,000,000 steps, and then `lower_ceiling(20)` | Took 1,061,766,968 more steps, 140 s and 15 GB to give the other 205 and end. |

The next answer should come in about a second, as it does with a ceiling of 20, 21 or 22. This is the ticket's own shop and kind of search, with three keywords, short answers and only hundreds of them, so NOTES.md's warning about slow searches doesn't cover it. The ticket also says that a new ceiling takes effect at once, and keeps the work that's been done. In the last row, starting again would have taken 84 times fewer steps than carrying on. Lowering it straight after the 496th answer does work, and ends at step 12,687,541.

It's common. Of 30 random searches for a supplier, a city and a sort, 19 went more than 30 million steps without an answer before their 600th. For `supplier258`, `city50` and `sort0`, the 470th answer takes 495 million steps, 70 s and 7 GB.

**2. In a hierarchy, it takes minutes and gigabytes to say that the only answer is the only one.**

The input has records 0 to n - 1, each of one type and with the token `n{id}`. Each but the first has a link of weight 1 to record `(id - 1) / b`. There are no settings.

| n | b | Keywords | The answer | `:no_more_answers` |
|-|-|-|-|-|
| 100,000 | 4 | `n30000 n50000 n70000 n90000` | Step 1,706,224, in 0.2 s | Step 451,780,608, after 81 s and 4 GB |
| 1,000,000 | 10 | `n300000 n500000 n700000` | Step 235,406 | Step 642,776,819, after 110 s and 7 GB |

The end should come within seconds. The graph has no cycle and each keyword is in one record, so there's just one answer, of a few dozen records at most. Folders, parts lists and staff charts have this shape, and a caller who asks for ten answers goes on into the wait. NOTES.md's warning doesn't cover this either. In the first row, a ceiling of the answer's cost plus 2 ends it at step 2,507,378, but its cost plus 30 still takes 44 s and 4 GB.

### For the owner to decide
README.md or NOTES.md names each of these, but they could hurt a user.
- **Counting what a cap skips takes time that grows with the square of the count.** Take 20,000 separate linked pairs, each of an "a" and a "b", with a cap of 1 and a ceiling of 1. The search gives one answer, and takes 2.4 billion steps and 66 s to count the other 19,999. In a shop whose orders have one of three statuses, a status and a metal took 84 s in the same way.
- **A bad `HubCharge` or budget stops the caller's program,** where a bad setting is refused with an error. I saw that with `free_links: 0`, `toll: -1` and a budget of -1. A budget of `Int.max_value()`, which a caller may pass to mean "no limit", does it too.
- **Two records that refer to each other give the same records twice,** if both links are added. The spec has references become links, so a caller may well add both.

### What I tried
- 192,000 random graphs of up to 12 records and 8 keywords, each searched six times, against a brute-force model of my own. They had tied keywords, records and types left out, caps, ceilings, parallel links, weights up to 1,000,000,000, budgets from 1, and ceilings lowered at random steps. The answers, costs, order, groups, skipped counts and refusals all agreed.
- 1,700 graphs of 20 to 2,000 records, each searched again with its records, links and keywords shuffled, its weights scaled and its ceiling lowered partway. The answers agreed.
- Shops with rare and common keywords, many ties, other tolls and types left out, comparing steps as one argument changed. The largest and smallest ceilings, and the largest cap and budget.
- Case and accents in a dozen scripts, and 789 accented letters against their plain ones. Only й, Й, ϓ and ϔ stay apart, which seems fair.

### What's called proved
README.md said that a search is proved to end only when it has run out of work. In a scratch copy, I made a search drop its ranking each time its region grew, and stop widening on any change of ceiling. `stet prove` still passed. So that's only tested, and README.md now says so.

## 2027-01-09, a second review, at 4272f70
I looked where the review above didn't, and found one bug, of time and memory. I found no wrong, missing or repeated answer, and no panic. The code hasn't changed since that review, so its two bugs stand too.

### Bug
**In the shop, it takes a minute to say that a customer's own details have only one answer.**

The input is `shop()` from test/plain_shop.stet. For each keyword below, add one record that has that word as its type and its token, with one link of weight 1 to record 6400, which is `customer800`. I saw this in a project that adds the package, built by `stet build`, with the usual hub charge and a budget of 1,000,000 for each call. The steps repeat exactly. The times are rough.

| Keywords | Ceiling | The answer | `:no_more_answers` |
|-|-|-|-|
| `street phone` | None | Cost 6, at step 185 | Step 9,176,026, after 3 s |
| `street phone email` | None | Cost 7, at step 603 | Step 52,857,722, after 11 s and 0.4 GB |
| `street phone email card` | None | Cost 8, at step 2,077, in under 1 ms | Step 211,099,235, after 64 s and 1.4 GB |
| The same | 40 | The same | Step 166,463,524, after 67 s and 1 GB |
| The same | 20 | The same | Step 120,992, after 14 ms |

The end should come within seconds. Each keyword is in one record, whose only link is to that customer, so the star around the customer is the only answer, and the rest of the shop can't be in one. Typing a few of one person's details is an ordinary search. It has few keywords and one answer of five records, so NOTES.md's warning about slow searches doesn't cover it. The README's first example asks for ten answers with a budget of 1,000,000, so here it would say "there may be more".

This looks like bug 2 above, but that graph has no cycles and a long answer, while this one has many cycles and a short answer. So try a cure on both.

### For the owner to decide
- **Short plain searches still take 3% to 9% more instructions than before there were settings,** though rule 13 says that they're no slower. I counted by callgrind against 044ff7c, on the shop, leaving out the building of it. The first 20 answers for `sort1` take 3% more, those for `sort1 metal2` or `product900` take 7% more, and `product900 sort1 metal1 nothing`, which ends as it starts, takes 9% more. Each is about a million instructions at most, so few users would notice. Longer searches take fewer than before, and slow/plain_speed.sh passes.
- **Matching ignores more than case and accents,** though README.md says that it keeps digits and punctuation. Digits of several other scripts become 0 to 9, dashes become `-`, and curly quotes become straight ones. Some letters that their alphabets keep apart are merged too, such as Ukrainian ґ with г and ї with і. That's mostly helpful, but such a keyword can match a different word.

### What I tried
- 41,880 random graphs of up to 8 records, with 9 to 64 keywords that overlap at random, and with punctuation in the names of types, against a brute-force model of my own. The answers, costs, order and groups all agreed.
- 40 searches for two keywords in shops of 115,000 records, some with weights up to 1,000 or a type left out, against my own listing of the paths. For up to 200 answers each, those that cost less than the last were just the right ones.
- 1,600 random searches of those shops for their first 10 or 20 answers, with two or three keywords, other tolls and types left out. None took 10 million steps. Of 200 more with a cap, 36 reached my limit of 40 million, as the note on caps above would suggest.
- 192 searches lowered straight after their first answer, against the same ceiling from the start. Where both ended, they gave as many answers. Lowering took at most 2.3 times the steps.
- Grids of up to 90,000 records, and names of several words. With random weights, three keywords far apart on the largest grid took 37 s and 4 GB for ten answers of over 700 records, which NOTES.md warns of.
- Single calls with a budget of 1,000, in searches of up to 211 million steps. The longest took 46 ms.
- Copying a search partway, changing the graph between searches, `stet run`, `stet test`, `stet release` and `stet prove deps` in a project that adds the package, and the demo with bad options. All worked.
- Folding each character below U+20000 twice, alone and with marks. The second time changes nothing, so a stored token always works as a keyword.
