# Notes

## Open questions about the spec
- **May a ceiling be lowered below the cost of an answer that has been given?** It's taken not to be, and that change is refused. The answers so far have to keep their positions, so the search would hold one that costs more than its ceiling, against rule 8. A caller who wants nothing dearer than the last answer can lower it to that answer's cost.
- **Must the count of skipped answers be a field of `Group`?** It's taken not to be. A new field would stop a program from building if it takes a `Group` apart, and old programs have to build unchanged. So each group's count is in `search.skipped_counts()`, at the group's position.

## Rules that must always hold
1. Every answer is a tree of links that I added, and its records have all my keywords between them. It has each tied keyword in a record of that type.
2. No answer has a leaf that I could drop without losing a keyword. A leaf is needed only when it has a keyword that no other record in the tree has.
3. I never get the same tree twice, whichever record it's drawn from.
4. Closer answers come first, exactly, and passing through a hub costs extra. An answer's cost is just its links' weights and its inner hubs' tolls.
5. "No more answers" means that I've had all that my settings allow. Running out of budget is reported as that, and loses nothing.
6. Two answers are in one group exactly when they have the same pattern of record types.
7. A budget limits the time that `next` takes, give or take one piece of work that can't pause, whatever the graph, the keywords and the settings. Starting a search is outside it. Any whole number is a budget, and a negative one counts as 0.
8. No answer contains a record that I left out, or costs more than my present ceiling, and no group has more answers than my cap.
9. Leaving out, the ceiling and the cap only take answers away. Every other answer to the same keywords still comes, once, cheapest first, at the same cost, however small my budgets are and whenever I lower the ceiling.
10. A group's count of skipped answers is of different answers that fit my other settings, including my present ceiling. Once the search has ended, it's all of them.
11. A keyword is reported as unmatched exactly when no record that's left in has it.
12. Bad settings and bad changes of ceiling are refused with an error that says why, and never with a panic. A change that's refused leaves the search just as it was.
13. A program that uses no ties or settings builds as it did before there were any, gets the same answers, and is no slower. So `Group`, `Answer`, `Outcome` and `QueryError` gain no field or case for them.
14. Lowering the ceiling uses no steps, and keeps the work that's been done. The answers and groups so far keep their positions, and a search that has ended stays ended.
15. A program that never changes a ceiling builds as it did before one could be changed, gets the same answers, and is no slower. So `SettingsError` gains no case for it.

## Other rules
- No tree is refused for its size. Large trees just come late.
- Grouping doesn't change the order of the answers.
- Patterns ignore the direction of links.
- Two links between the same records stay two. They make different answers, and both count toward a hub.
- A link from a record to itself is accepted. It's in no answer, and doesn't count toward making a hub.
- The limits are 64 keywords, and 1,000,000,000 for a weight or a toll. A ceiling and a cap have no upper limit.
- Ordinary searches need no ceiling to be prompt. Paging through the answers for a few keywords, and learning that one record's details or a few records of a hierarchy have no more, each take under 10 s and 1 GB. README.md lists the searches that are still slow.
- Counting what a cap skips takes time in proportion to the count, apart from a case that README.md lists as slow.
- Answers of equal cost come in no promised order, but the same graph, keywords and settings always give the same order. Other settings, lowering the ceiling or another version of the package may give another, and the steps used may differ too.
- Case is ignored letter for letter. Common letters whose capital is two, such as ß, match those too, but rare ones such as ᾳ don't.
- A tie to the empty type is a tie like any other, and isn't the same as no tie.
- A single record is an answer whose pattern is its type, so the cap applies to those too.
