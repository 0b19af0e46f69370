# Notes

## Rules that must always hold
1. Every answer is a tree of links that I added, and its records have all my keywords between them. It has each tied keyword in a record of that type.
2. No answer has a leaf that I could drop without losing a keyword. A leaf is needed only when it has a keyword that no other record in the tree has.
3. I never get the same tree twice, whichever record it's drawn from.
4. Closer answers come first, exactly, whatever their groups, and passing through a hub costs extra. An answer's cost is just its links' weights and its inner hubs' tolls.
5. Two answers are in one group exactly when they have the same pattern of record types.
6. No answer contains a record that I left out, or costs more than my present ceiling, and no group has more answers than my cap.
7. Those settings only take answers away. Every other answer to the same keywords comes, at the same cost, before I'm told "no more answers", however small my budgets are and whenever I lower the ceiling. Running out of budget is reported as that.
8. A budget limits the time that `next` takes, give or take one piece of work that can't pause, whatever the graph, the keywords and the settings. Starting a search is outside it. Any whole number is a budget, and a negative one counts as 0.
9. A group's count of skipped answers is of different answers that fit my other settings, including my present ceiling. Once the search has ended, it's all of them.
10. A keyword is reported as unmatched exactly when no record that's left in has it.
11. Lowering the ceiling uses no steps, and keeps the work that's been done. The answers and groups so far keep their positions, so the ceiling can't go below the cost of an answer that I've had. A search that has ended stays ended.
12. Bad settings and bad changes of ceiling are refused with an error that says why, and never with a panic. A change that's refused leaves the search just as it was.
13. My programs build unchanged. So `Group`, `Answer`, `Outcome`, `QueryError` and `SettingsError` gain no field or case. That's why a group's count of skipped answers is in `search.skipped_counts()`, at the group's position, and isn't a field of `Group`.

## Other rules
- No tree is refused for its size. Large trees just come late.
- Patterns ignore the direction of links.
- A single record is an answer whose pattern is its type, so the cap applies to those too.
- Each of two links between the same records counts toward making a hub.
- A link from a record to itself is accepted. It's in no answer, and doesn't count toward making a hub.
- A ceiling and a cap have no upper limit.
- A tie to the empty type is a tie like any other, and isn't the same as no tie.
- Case is ignored letter for letter. Common letters whose capital is two, such as ß, match those too, but rare ones such as ᾳ don't.
- Answers of equal cost come in no promised order, but the same graph, keywords and settings always give the same order. Other settings, lowering the ceiling or another version of the package may give another, and the steps used may differ too.
- Ordinary searches need no ceiling to be prompt. Paging through the answers for a few keywords, and learning that one record's details or a few records of a hierarchy have no more, each take under 10 s and 1 GB. Counting what a cap skips takes time in proportion to the count. The exceptions are the slow searches that README.md lists.
