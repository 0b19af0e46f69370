# keylinks

Keyword search over linked records. Someone types a supplier, a city and a product, and no single record mentions all three. This package answers with small trees of connected records that together do, closest first, and charges extra for routes through hubs.

Add it to a Stet project with `stet add path/to/this/folder local/keylinks`.

```stet
import local/keylinks { Graph, Search }

fn main() {
  var graph = Graph()
  acme = graph.add_record("supplier", ["Acme"])
  oslo = graph.add_record("city", ["Oslo"])
  bolt = graph.add_record("product", ["hex", "bolt"])
  order = graph.add_record("order", [])
  for record in [acme, oslo, bolt] { graph.add_link(order, record) }
  graph.add_link(acme, bolt, weight: 2)

  var search = Search(graph, ["acme", "oslo", "bolt"])
  for _ in 0..10 {
    match search.next(budget: 1_000_000) {
      :answer(answer) => Console.print("cost {answer.cost}: links {answer.links}")
      :out_of_budget => {
        Console.print("out of budget, so there may be more")
        break
      }
      :no_more_answers => break
    }
  }

  for group in search.groups() { Console.print("{group.pattern}: answers {group.answers}") }
}
```
```text
cost 3: links [0, 1, 2]
cost 4: links [0, 3, 1]
cost 4: links [3, 2, 1]
order(city, product, supplier): answers [0]
supplier(product, order(city)): answers [1]
product(supplier, order(city)): answers [2]
```

demo/main.stet is a longer example to start from. Build it with `stet build demo/main.stet -o tmp/demo`, and try `tmp/demo birk eye`.

## Narrowing a search
`Search.narrowed` takes keywords that may be tied to a type, and settings. All of these are optional, work in any combination, and leave the graph as it is.

```stet
import local/keylinks { Graph, Keyword, Search, Settings }

fn main() {
  var graph = Graph()
  acme = graph.add_record("supplier", ["Acme"])
  oslo = graph.add_record("city", ["Oslo"])
  graph.add_link(acme, graph.add_record("supplier", ["Oslo"]))
  routes = ["order", "order", "order", "order", "carrier"].map(kind => graph.add_record(kind, []))
  for route in routes {
    for record in [acme, oslo] { graph.add_link(route, record) }
  }

  keywords = [Keyword { word: "acme" }, Keyword { word: "oslo", kind: "city" }]
  settings = Settings {
    left_out_kinds: ["carrier"],
    left_out_records: [routes[0]],
    ceiling: 5,
    cap: 1,
  }

  var search = Search.narrowed(graph, keywords, settings)
  while search.next(budget: 1_000_000) is :answer(_) {}
  if search.next(budget: 0) is :out_of_budget { Console.print("there may be more") }

  for keyword in search.unmatched() { Console.print("no record has {keyword}") }
  for number, group in search.groups() {
    skipped = search.skipped_counts()[number]
    Console.print("{group.pattern}: answers {group.answers}, and {skipped} more like this")
  }
}
```
```text
order(city, supplier): answers [0], and 2 more like this
```

| Setting | What it does |
|-|-|
| A keyword's `kind` | Only a record of exactly that type can have the keyword. One word with different ties, or tied and untied, makes different keywords, which each count toward the 64. A colon in a word means nothing special. |
| `left_out_kinds`, `left_out_records` | No answer has a record of these types or with these ids, and the search doesn't go beyond one. Tolls still count all of a hub's links. Repeats are fine, and so is a type that no record has. |
| `ceiling` | Only answers that cost no more than this are given, and then the search ends without working through the dearer ones. 0 allows only single records. |
| `cap` | Only this many of the cheapest answers of each pattern are given. The rest are skipped, and counted if they fit the other settings. |

`:no_more_answers` means that you've had all that the settings allow, and the counts of skipped answers are then complete. Skipping an answer takes as much budget as giving it, so a cap by itself doesn't end a search any sooner. Add a ceiling for that.

An unknown record id, a negative ceiling or a cap below 1 fails with a `SettingsError` that says why.

The demo has them all, as in `tmp/demo acme --tied oslo=city --without-type carrier --without-record 10 --ceiling 4 --cap 1`.

## Lowering the ceiling
A good ceiling depends on the best answer. So you can see an answer first, and then ask for nothing much dearer.

```stet
import local/keylinks { Graph, Search }

fn main() {
  var graph = Graph()
  acme = graph.add_record("supplier", ["Acme"])
  oslo = graph.add_record("city", ["Oslo"])
  for weight in [4, 5, 6, 20] { graph.add_link(acme, oslo, weight) }

  var search = Search(graph, ["acme", "oslo"])
  if search.next(budget: 1_000_000) is :answer(best) { search.lower_ceiling(best.cost + 2) }
  while search.next(budget: 1_000_000) is :answer(_) {}
  if search.next(budget: 0) is :out_of_budget { Console.print("there may be more") }
  Console.print("costs {search.answers().map(answer => answer.cost)}")

  for ceiling in [20, 5] {
    search.lower_ceiling(ceiling) catch e { Console.print("refused: {e}") }
  }
}
```
```text
costs [4, 5, 6]
refused: a ceiling of 6 can't be raised to 20
refused: a ceiling can't be lowered to 5, since an answer that costs 6 has been given
```

That works on any search, between any two calls, and as often as you like. It uses no steps, and the search keeps its work. The answers and groups so far keep their positions, and a search that has ended stays ended. Skipped answers that are over the new ceiling leave `skipped_counts()` at once.

The new ceiling may equal the present one. These fail with a `CeilingError`, and leave the search as it was:

| Error | The new ceiling is |
|-|-|
| `:negative(asked)` | Below 0. |
| `:above_present(asked, present)` | Above the present one. |
| `:below_given_answer(asked, cost)` | Below the cost of an answer that you've had, which can't be taken back. |

## The calls
| Call | What it does |
|-|-|
| `graph.add_record(kind, tokens)` | Adds a record, and returns its id. Ids count up from 0, so they can index a list of your own. |
| `graph.add_link(source, target, weight)` | Adds a link, which is followed both ways, and returns its id. The weight is a distance from 1 (the default) to 1,000,000,000. It fails for a bad weight or an unknown record. If two records refer to each other, add one link, since a second makes each answer through them come twice. |
| `graph.records()`, `graph.links()` | What was added, by id. |
| `Search(graph, keywords, hubs)` | Starts a search for 1 to 64 keywords, and fails otherwise. `hubs` is optional. |
| `Search.narrowed(graph, keywords, settings, hubs)` | The same, for a list of `Keyword`. `settings` is optional too. |
| `search.next(budget)` | Returns `:answer(answer)`, `:out_of_budget` or `:no_more_answers`. After `:out_of_budget`, another call carries on where it stopped. |
| `search.lower_ceiling(ceiling)` | Gives a search a new ceiling, or fails and changes nothing. |
| `search.answers()`, `search.groups()` | The answers so far, and their groups. |
| `search.skipped_counts()` | How many different answers each group has skipped so far because of the cap, at the group's position. |
| `search.unmatched()` | The keywords that no record that's left in has, each with its tie. `unmatched_keywords()` has just their words. |
| `search.steps` | How much budget it has used. |

**Keywords** match whole tokens, whatever their case and accents, and whether a letter is written as one character or in parts. Splitting text into tokens is up to you.

**An answer** has `records`, `links`, a `cost` and a `group`. Its cost is the sum of its links' weights and its hubs' tolls. Two answers share a group if they have the same shape, with the same kinds of record in the same places.

**A hub** is a record with more than 4 links. Its toll is 1 for up to 8 links, 2 for up to 16, and so on. It's paid once, and not at all by a leaf. If your weights are larger, scale it to suit, by passing something like `HubCharge { free_links: 10, toll: 50 }`. A toll of 0 turns it off. `free_links` has to be at least 1, and `toll` from 0 to 1,000,000,000, or your code panics as it builds the `HubCharge`.

**The budget** counts steps, each about the work of following one link. Any Int will do. A negative one counts as 0, and `Int.max_value()` is as good as no limit. Some work can't pause, such as finishing a long answer, or comparing the many branches that meet at one record when there are many keywords. That's done at once, and the steps after it pay for it, even in a later call. So a call can overrun by one such piece of work, and may spend its whole budget on paying for the last. Starting a search reads its settings and all the keywords' matches, outside any budget. Lowering the ceiling is outside it too, and takes the time to drop what's no longer needed. A search's memory grows with the steps that it has used, until you drop it. After a million steps, it also takes a few words for each record of the graph.

**A search keeps the graph as it was,** and can be stored for a later page of results. They share their memory, but changing the graph while a search holds it makes a copy.

## Speed
The ranking is exact, so the work grows exponentially with the number of keywords. It's meant for a few. These are from bench/main.stet, on 1.2 million records and 3.2 million links, which take a second to add. The whole run peaks at 1.3 GB.

| Keywords | First answer | Ten answers | A hundred answers |
|-|-|-|-|
| 2 | 4 ms (25,000 steps) | 20 ms | 60 ms |
| 3 | 0.1 s (540,000 steps) | 0.6 s | 1.7 s |
| 4, far apart | 3 s (10 million steps) | 8 s | 13 s |

The shop below is that of test/plain_shop.stet, which has 115,600 records.

| Search | Steps | Time |
|-|-|-|
| The first 700 answers for a supplier, a city and a sort in the shop | 1.5 million | 0.2 s |
| Counting 20,825 answers that a cap skips there. Twice as many take about twice as long | 800,000 | 0.1 s |
| Learning that four details of one customer have no second answer | 3.7 million | 0.6 s |
| Learning the same of three records in a hierarchy of a million | 5.3 million | 0.7 s |

**These are still slow,** so keep to a budget unless you know your graph.

| Search | Example | Steps | Time and memory |
|-|-|-|-|
| Four or more keywords that are far apart in a large graph with many cycles | The last row of the first table | | |
| | Ten answers for 6 customers of the shop | 16 million | 7 s, 0.3 GB |
| | Ten answers for 7 customers | 89 million | 48 s, 0.8 GB |
| The same, when it's only the next answer that's far | Six answers for four details of one customer, with a second card linked to another customer by a weight of 20 | 42 million | 13 s, 0.4 GB |
| Many answers for five or more keywords | A hundred answers for five details, with a second card linked to another customer | 39 million | 9 s, 0.5 GB |
| Ten or more keywords that can meet in many ways, even in a small graph | The first answer for 10 keywords, each in its own record around one center | 1.7 million | 0.1 s |
| | The end of that search, or the first answer for 12 | Over 60 million | |
| Answers of thousands of records with three or more keywords, where the work can grow with the square of their length | Ten answers in a tree of 200,000 records that's thousands deep, for four keywords that are each in several | 87 million | 15 s, 0.3 GB |
| Thousands of answers through a hub that cost far more than its best one, where each tries the hub's other links again | Counting 2,000 by links of weight 100, when the hub has 2,000 other links and one answer by a link of weight 1. Twice as many of both take four times as long | 58 million | 3 s |
| Hundreds of thousands of answers, given or skipped | Counting 262,000 for a status and a city in the shop | 13 million | 4 s, 0.6 GB |

## How it works
src/expansions.stet expands from every keyword's matches until the searches meet. The records where they meet make up a small region, which keeps the branches that met at each (regions.stet). Its answers are divided into families (families.stet), and ranked by finding the best of each (rankings.stet). That's a search for one path (paths.stet), which the branches steer (moves.stet), and which a probe from its far end corrects where they mislead (probes.stet). The region is widened as more answers are asked for (rounds.stet). A search that runs long also surveys the graph for dead ends, and then keeps out of them (surveys.stet). Each answer is checked, dropped if it's a repeat, and grouped or skipped (results.stet). An expansion never enters a record that's left out (settings.stet), and the region and the ranking both stop at the ceiling. If that's lowered to a cost that the ranking has passed already, the ranking is dropped. Work that can't pause is charged to the budget by meters.stet.

## What's proved, checked and tested
Two gaps apply to all of the proofs. It's only tested that a search finds every answer of two or more records, in its turn, before it says `:no_more_answers`. That goes for any settings, and after lowering the ceiling. And nothing is proved about time or memory.

**Proved**
- **Links.** A link is refused exactly when a record is unknown or the weight is out of range, and then the graph is unchanged.
- **Starting a search.** It's refused exactly when it has no keywords, more than 64 different ones, or an unknown record, a negative ceiling or a cap below 1 in its settings. Which error it gives is only tested. Otherwise it uses the graph, keywords, settings and `hubs` that you gave it.
- **Keywords.** Each token and keyword is kept once, in a folded form, and a keyword keeps its tie. That folding drops just case and accents is only tested. `unmatched()` has just the keywords that no record that's left in has.
- **Indexes.** The lists of each record's links and each token's records agree with what you added. The matching records that a search sets aside as it starts are in no answer that your settings allow.
- **Tolls.** A hub's toll is `toll` for each time that `free_links` has to be doubled to reach its number of links. So more links never make it less, and passing through a hub adds at least `toll` to an answer's cost.
- **Repeats.** A search never gives two answers with the same records and links, in whatever order they're listed. Each answer that it finds is given or skipped, unless it has been already.
- **The ceiling and the cap.** No answer costs more than the present ceiling, and no group has more answers than the cap. An answer is skipped only if it fits your other settings, and its group is full of answers that cost no more. Each skipped answer is counted once, and is never given.
- **Lowering the ceiling.** A change is refused exactly when it's negative, above the present ceiling or below the cost of an answer that has been given, and then the search is unchanged. Which error it gives is only tested. An accepted change sets the ceiling, and takes just the skipped answers that are over it out of the counts. The other settings, the steps, the answers and the groups stay as they were, and a search that has ended stays ended.
- **The end.** Before `:no_more_answers`, every record that's left in and has all the keywords by itself has been given or skipped. For one keyword, that's every answer. After the end, `next` says nothing else.
- **Groups.** `groups()` lists each answer once, in the group that its `group` names and under the text of its pattern. No group is empty, no two have the same text, and they're in the order of their first answers. That two answers get the same text just when they have the same shape is only tested, and the cap relies on that too.
- **The budget.** `next` counts no more steps than its budget, or none if that's negative, and says `:out_of_budget` only when it has used them all. After work that couldn't pause, it does no more until later steps have paid for it. That all its work is counted is only tested.
- **Panics.** Building a graph, starting a search, `lower_ceiling`, `groups()`, `skipped_counts()`, `unmatched()` and `unmatched_keywords()` never panic. The package's code in `next` can panic only in the ways listed below, or if a counter passes 2^56. None of this covers running out of memory, or the panic in your own code if a `HubCharge` is out of range.

**Checked on every answer**, whether it's given or skipped
- It's a tree of the graph's links that has every keyword, and each leaf has a keyword that none of its other records has. A tied keyword counts only in a record of its type.
- None of its records is left out.
- Its cost is the sum of its links' weights and the tolls of its inner hubs, counted from the links that you added.
- Its cost is no less than that of the last answer given, or of the last that's counted as skipped.

It's proved that the checks mean just that, and that no answer skips them.

**Where `next` could still panic**, which would stop your program. Each would be a bug in this package, apart from the last, and it isn't proved that they can't happen.
- An answer fails one of those checks.
- The links that the search has followed aren't a tree that has every keyword.
- It reaches a record, a link or a branch that's outside its graph or its region.
- A cost doesn't fit in an Int, which would take more than a billion links.

**Only tested**
- That no answer of two or more records is missed or passed over for a dearer one. Searches are compared with two models that use none of the package's code:

  | Graphs | Keywords | What's compared |
  |-|-|-|
  | Up to 9 records | 1 to 5 | Every answer, with a model that tries every subset of the links |
  | 150 records, with a few cycles | 2 or 3 | Every answer, with a model that builds them path by path |
  | 100 records, with about 50 cycles | 2 to 4 | The first 40 answers |
  | 12 records | 6 to 8 | The first 20 answers |
  | Up to 9 records | 64, in up to 5 sets that go together | The first 5 answers |

  They're also compared with the known answers for a grid, and for a star of 8 keywords. On 300 records with about 300 cycles, the first 30 costs are the same when the records, links and keywords are given in reverse.
- That the settings take away no other answer of two or more records, so that the counts of skipped answers end up complete. Searches with random ties and settings are compared with the same models, on up to 9 records, and on 60 with a few cycles or with about 30, both with one large budget and with a budget of 1.
- That a search doesn't go beyond a record that's left out, or work through what's over the ceiling. A clique of 30 records and an order book of 115,000 each end within 1,000,000 steps.
- That lowering the ceiling loses no answer within it. Searches are lowered at random points, up to four times, and compared with the same models, on up to 9 records and on 60. They're also lowered after each of their first few thousand steps, on the clique and on 30 graphs of 40 records, and compared with a search that had that ceiling from the start.
- That a lowered search keeps its work. One search of a shop, lowered after its first answer, takes no more steps than with that ceiling from the start. Another, lowered at ten points between its 496th answer and its 701st, ends within 15 million steps. On a small graph, a search that has gone past its new ceiling ends within 10 steps.
- That ordinary searches don't stall. These each take under 15 million steps: 600 answers for a random supplier, city and sort of the shop, and the whole search for two to five details of a random customer, or for two to five random records of a hierarchy. Counting the answers that a cap skips takes at most 300 steps for each, and four times as many take at most six times the steps, whether they're apart or share a hub.
- That keeping out of dead ends loses no answer. Graphs of up to 60 records are too small to start a survey by themselves, so one is started at a random step, and the answers are compared with the model's.
- That two answers have the same pattern text exactly when they have the same shape. That's compared with a model and with known counts of trees, and tried with punctuation in the names of types.
- That small budgets give the same answers as one large one, even with a pause at every step, or with other tasks searching the same graph.
- That a budget limits time. A step is charged for the branches that it compares, and on stars of up to 64 keywords, answers of 5,000 records, records of 100,000 tokens, tokens and types of 100 KB, 100,000 types left out, and answers that are skipped, a step takes at most 5 times as long as in an ordinary search, on average.
- That folding drops case and accents, and keeps spaces, digits and punctuation. Every character is tried in both cases, and both whole and in parts.
- That searches end and reach none of those panics, including on a chain of 100,000 links and beside a large clique, and that a hub of 300,000 links still yields answers.
- That a project which adds the package can run the examples above, and passes `stet prove`. That proves some of the package's claims again, which takes a few seconds the first time.
- That a program which uses no ties or settings builds as it did before there were any, and that two plain searches of a shop take no more steps than they did. slow/plain_speed.sh, which is run by hand, checks that they take no more instructions in a project that adds the package.
