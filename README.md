# keylinks

This Stet package searches linked records by keyword. Someone types a supplier, a city and a product, and no single record mentions all three. The package answers with small trees of connected records that together do. The closest come first, and a route through a hub, which is a record with many links, costs extra.

## Running a search
Add the package to your project with `stet add path/to/this/folder local/keylinks`. Then put your records and links in a `Graph`, start a `Search`, and call `next` for each answer. You can save this as src/main.stet, and run it with `stet run`.

```stet
import local/keylinks { Graph, Search }

fn main() {
  var graph = Graph()
  acme = graph.add_record("supplier", ["Acme"])
  oslo = graph.add_record("city", ["Oslo"])
  bolt = graph.add_record("product", ["hex", "bolt"])
  order = graph.add_record("order", [])
  for record in [acme, oslo, bolt] { graph.add_link(order, record) }
  graph.add_link(acme, bolt, weight: 2)

  var search = Search(graph, ["acme", "oslo", "bolt"])
  for _ in 0..10 {
    match search.next(budget: 1_000_000) {
      :answer(answer) => Console.print("cost {answer.cost}: links {answer.links}")
      :out_of_budget => {
        Console.print("out of budget, so there may be more")
        break
      }
      :no_more_answers => break
    }
  }

  for group in search.groups() { Console.print("{group.pattern}: answers {group.answers}") }
}
```
```text
cost 3: links [0, 1, 2]
cost 4: links [0, 3, 1]
cost 4: links [3, 2, 1]
order(city, product, supplier): answers [0]
supplier(product, order(city)): answers [1]
product(supplier, order(city)): answers [2]
```

Each call of `next` has a budget of work, and ends in one of three ways.

| Outcome | What it means |
|-|-|
| `:answer(answer)` | This is the cheapest answer that you haven't had yet. |
| `:out_of_budget` | There may or may not be more answers. Another call carries on where this one stopped. |
| `:no_more_answers` | You've had them all. |

There's a longer example in demo/main.stet. Build it with `stet build demo/main.stet -o tmp/demo`, and try `tmp/demo birk eye`.

### Records and links
`graph.add_record(kind, tokens)` adds a record of the type `kind`, and returns its id. Splitting text into tokens is up to you. Ids count up from 0, so they can index a list of your own, as well as `graph.records()` and `graph.links()`.

`graph.add_link(source, target, weight)` adds a link, and returns its id. The weight is a distance from 1, which is the default, to 1,000,000,000. The call fails for a bad weight or an unknown record. A search follows a link both ways, so if two records refer to each other, add just one. A second link makes each answer through them come twice, once with each link.

A search keeps the graph as it was when the search began, so you can store it for a later page of results. The two share their memory, but changing the graph while a search holds it makes a copy.

### Keywords
A search takes from 1 to 64 different keywords, and fails otherwise. A keyword matches a whole token, and these differences between them are ignored.

| What's ignored | For example, these match |
|-|-|
| Case and accents | "Malmö" and "MALMO" |
| Whether a letter is written as one character or in parts | "é" and "e" followed by a combining accent |
| The script of a digit, for many scripts | "٣" and "3" |
| The kind of dash | "a–b", with an en dash, and "a-b" |
| Whether a quote is curly or straight | "o’neil" and "o'neil" |
| Some differences between letters | "ґрати" and "грати", or "їх" and "іх" |

So a keyword can match a word that its own language keeps apart. Not all similar letters are merged, and "й" doesn't match "и". Spaces and punctuation aren't dropped either, so "a-b" doesn't match "ab".

If no record has one of the keywords, there are no answers. `search.unmatched_keywords()` lists any such words.

### Answers and groups
An answer has the ids of its `records` and `links`, its `cost` and the number of its `group`. Its cost is the sum of its links' weights and its hubs' tolls. Two answers share a group if they have the same shape, with the same types of record in the same places. `search.answers()` returns the answers so far, and `search.groups()` returns their groups.

A hub is a record with more than 4 links. Its toll is 1 for up to 8 links, 2 for up to 16, and so on. An answer pays it once, and doesn't pay it if the hub is a leaf. If your weights are larger, scale the toll to suit, as in `Search(graph, keywords, HubCharge { free_links: 10, toll: 50 })`. A toll of 0 turns it off. `free_links` has to be at least 1, and `toll` from 0 to 1,000,000,000, or your code panics as it builds the `HubCharge`.

### The budget
A budget counts steps, each of which is about the work of following one link. `search.steps` says how many a search has used. Any Int will do as a budget. A negative one counts as 0, and `Int.max_value()` is as good as no limit.

Some work can't pause, such as finishing a long answer. It's done at once, and the steps after it pay for it, even in a later call. So a call can overrun by one such piece of work, and may spend its whole budget on paying for the last.

Two jobs are outside any budget. Starting a search reads its settings and all the keywords' matches, and lowering its ceiling drops what's no longer needed. A search's memory grows with the steps that it has used, until you drop it.

## Narrowing a search
`Search.narrowed(graph, keywords, settings, hubs)` takes keywords that may be tied to a type, and settings that take answers away. The ties, the settings and `hubs` are all optional. They work in any combination, and leave the graph as it is.

```stet
import local/keylinks { Graph, Keyword, Search, Settings }

fn main() {
  var graph = Graph()
  acme = graph.add_record("supplier", ["Acme"])
  oslo = graph.add_record("city", ["Oslo"])
  graph.add_link(acme, graph.add_record("supplier", ["Oslo"]))
  routes = ["order", "order", "order", "order", "carrier"].map(kind => graph.add_record(kind, []))
  for route in routes {
    for record in [acme, oslo] { graph.add_link(route, record) }
  }

  keywords = [Keyword { word: "acme" }, Keyword { word: "oslo", kind: "city" }]
  settings = Settings {
    left_out_kinds: ["carrier"],
    left_out_records: [routes[0]],
    ceiling: 5,
    cap: 1,
  }

  var search = Search.narrowed(graph, keywords, settings)
  while search.next(budget: 1_000_000) is :answer(_) {}
  if search.next(budget: 0) is :out_of_budget { Console.print("there may be more") }

  for keyword in search.unmatched() { Console.print("no record has {keyword}") }
  for number, group in search.groups() {
    skipped = search.skipped_counts()[number]
    Console.print("{group.pattern}: answers {group.answers}, and {skipped} more like this")
  }
}
```
```text
order(city, supplier): answers [0], and 2 more like this
```

| Setting | What it does |
|-|-|
| A keyword's `kind` | Only a record of exactly that type can have the keyword. One word with different ties, or tied and untied, makes different keywords, which each count toward the 64. A colon in a word means nothing special. |
| `left_out_kinds`, `left_out_records` | No answer has a record of these types or with these ids, and the search doesn't go beyond one. Tolls still count all of a hub's links. Repeats are fine, and so is a type that no record has. |
| `ceiling` | Only answers that cost no more than this are given, and then the search ends without working through the dearer ones. 0 allows only single records. |
| `cap` | Only this many of the cheapest answers of each pattern are given. The rest are skipped, and counted if they fit the other settings. |

`:no_more_answers` means that you've had all that the settings allow, and the counts of skipped answers are then complete. Skipping an answer takes as much budget as giving it, so a cap by itself doesn't end a search any sooner. Add a ceiling for that.

`search.skipped_counts()` says how many different answers each group has skipped so far, at the group's position. `search.unmatched()` lists the keywords that no record that's left in has, each with its tie. An unknown record id, a negative ceiling or a cap below 1 fails with a `SettingsError` that says why.

The demo has all of these, as in `tmp/demo acme --tied oslo=city --without-type carrier --without-record 10 --ceiling 4 --cap 1`.

## Lowering the ceiling
A good ceiling depends on the best answer. So you can see an answer first, and then ask for nothing much dearer.

```stet
import local/keylinks { Graph, Search }

fn main() {
  var graph = Graph()
  acme = graph.add_record("supplier", ["Acme"])
  oslo = graph.add_record("city", ["Oslo"])
  for weight in [4, 5, 6, 20] { graph.add_link(acme, oslo, weight) }

  var search = Search(graph, ["acme", "oslo"])
  if search.next(budget: 1_000_000) is :answer(best) { search.lower_ceiling(best.cost + 2) }
  while search.next(budget: 1_000_000) is :answer(_) {}
  if search.next(budget: 0) is :out_of_budget { Console.print("there may be more") }
  Console.print("costs {search.answers().map(answer => answer.cost)}")

  for ceiling in [20, 5] {
    search.lower_ceiling(ceiling) catch e { Console.print("refused: {e}") }
  }
}
```
```text
costs [4, 5, 6]
refused: a ceiling of 6 can't be raised to 20
refused: a ceiling can't be lowered to 5, since an answer that costs 6 has been given
```

That works on any search, between any two calls, and as often as you like. It uses no steps, and the search keeps its work. The answers and groups so far keep their positions, and a search that has ended stays ended. Skipped answers that are over the new ceiling leave `skipped_counts()` at once.

The new ceiling may equal the present one. A change fails with a `CeilingError` in these cases, and leaves the search as it was.

| Error | What it means |
|-|-|
| `:negative(asked)` | The new ceiling is below 0. |
| `:above_present(asked, present)` | It's above the present one. |
| `:below_given_answer(asked, cost)` | It's below the cost of an answer that you've had, which can't be taken back. |

## Speed
The ranking is exact, so the work grows exponentially with the number of keywords, and the package is meant for a few. These times are from the benchmark in bench/main.stet, on 1.2 million records and 3.2 million links. Those take a second to add, and the whole run peaks at 1.3 GB.

| Keywords | First answer | Ten answers | A hundred answers |
|-|-|-|-|
| 2 | 4 ms (25,000 steps) | 20 ms | 60 ms |
| 3 | 0.1 s (540,000 steps) | 0.6 s | 1.7 s |
| 4, far apart | 3 s (10 million steps) | 8 s | 13 s |

The shop in these next searches is that of test/plain_shop.stet, which has 115,600 records.

| Search | Steps | Time |
|-|-|-|
| The first 700 answers for a supplier, a city and a sort in the shop | 1.5 million | 0.2 s |
| Counting 20,825 answers that a cap skips there. Twice as many take about twice as long | 800,000 | 0.1 s |
| Learning that four details of one customer have no second answer | 3.7 million | 0.6 s |
| Learning the same of three records in a hierarchy of a million | 5.3 million | 0.7 s |

**A long search pays for a survey.** After a million steps, a search also surveys the graph for dead ends, where no answer can go, so that it can keep out of them and end promptly. Until the survey is done, it takes one step in four, and it needs a few words of memory for each record of the graph. In a shop, searches of about 2 million steps were measured at about 20% to 50% slower than before there was a survey, or up to 0.13 s.

**These searches are still slow,** so keep to a budget unless you know your graph.

| Search | Example | Steps | Time and memory |
|-|-|-|-|
| Four or more keywords that are far apart in a large graph with many cycles | Ten answers for 4 keywords in the benchmark | 23 million | 8 s |
| | Ten answers for 6 customers of the shop | 16 million | 7 s, 0.3 GB |
| | Ten answers for 7 customers | 89 million | 48 s, 0.8 GB |
| The same, when it's only the next answer that's far | Six answers for four details of one customer, with a second card linked to another customer by a weight of 20 | 42 million | 13 s, 0.4 GB |
| Many answers for five or more keywords | A hundred answers for five details, with a second card linked to another customer | 39 million | 9 s, 0.5 GB |
| Ten or more keywords that can meet in many ways, even in a small graph | The first answer for 10 keywords, each in its own record around one center | 1.7 million | 0.1 s |
| | The end of that search, or the first answer for 12 | Over 60 million | |
| Answers of thousands of records with three or more keywords, where the work can grow with the square of their length | Ten answers in a tree of 200,000 records that's thousands deep, for four keywords that are each in several | 87 million | 15 s, 0.3 GB |
| Thousands of answers through a hub that cost far more than its best one, where each tries the hub's other links again | Counting 2,000 by links of weight 100, when the hub has 2,000 other links and one answer by a link of weight 1. Twice as many of both take four times as long | 58 million | 3 s |
| Hundreds of thousands of answers, given or skipped | Counting 262,000 for a status and a city in the shop | 13 million | 4 s, 0.6 GB |

## What's proved, checked and tested
Two gaps apply to all of the proofs. It's only tested that a search finds every answer of two or more records, in its turn, before it says `:no_more_answers`. That goes for any settings, and after lowering the ceiling. And nothing is proved about time or memory.

### Proved
- **Links.** A link is refused exactly when a record is unknown or the weight is out of range, and then the graph is unchanged.
- **Starting a search.** It's refused exactly when it has no keywords, more than 64 different ones, or an unknown record, a negative ceiling or a cap below 1 in its settings. Which error it gives is only tested. Otherwise it uses the graph, keywords, settings and `hubs` that you gave it.
- **Keywords.** Each token and keyword is kept once, in a folded form, and a keyword keeps its tie. Which spellings that treats as the same is only tested. `unmatched()` has just the keywords that no record that's left in has.
- **Indexes.** The lists of each record's links and each token's records agree with what you added. The matching records that a search sets aside as it starts are in no answer that your settings allow.
- **Tolls.** A hub's toll is `toll` for each time that `free_links` has to be doubled to reach its number of links. So more links never make it less, and passing through a hub adds at least `toll` to an answer's cost.
- **Repeats.** A search never gives two answers with the same records and links, in whatever order they're listed. Each answer that it finds is given or skipped, unless it has been already.
- **The ceiling and the cap.** No answer costs more than the present ceiling, and no group has more answers than the cap. An answer is skipped only if it fits your other settings, and its group is full of answers that cost no more. Each skipped answer is counted once, and is never given.
- **Lowering the ceiling.** A change is refused exactly when it's negative, above the present ceiling or below the cost of an answer that has been given, and then the search is unchanged. Which error it gives is only tested. An accepted change sets the ceiling, and takes just the skipped answers that are over it out of the counts. The other settings, the steps, the answers and the groups stay as they were, and a search that has ended stays ended.
- **The end.** Before `:no_more_answers`, every record that's left in and has all the keywords by itself has been given or skipped. For one keyword, that's every answer. After the end, `next` says nothing else.
- **Groups.** `groups()` lists each answer once, in the group that its `group` names and under the text of its pattern. No group is empty, no two have the same text, and they're in the order of their first answers. That two answers get the same text just when they have the same shape is only tested, and the cap relies on that too.
- **The budget.** `next` counts no more steps than its budget, or none if that's negative, and says `:out_of_budget` only when it has used them all. After work that couldn't pause, it does no more until later steps have paid for it. That all its work is counted is only tested.
- **Panics.** Building a graph, starting a search, `lower_ceiling`, `groups()`, `skipped_counts()`, `unmatched()` and `unmatched_keywords()` never panic. The package's code in `next` can panic only in the ways listed below, or if a counter passes 2^56. None of this covers running out of memory, or the panic in your own code if a `HubCharge` is out of range.

### Checked on every answer
These checks run on each answer, whether it's given or skipped. It's proved that they mean just this, and that no answer escapes them.
- It's a tree of the graph's links that has every keyword, and each leaf has a keyword that none of its other records has. A tied keyword counts only in a record of its type.
- None of its records is left out.
- Its cost is the sum of its links' weights and the tolls of its inner hubs, counted from the links that you added.
- Its cost is no less than that of the last answer given, or of the last that's counted as skipped.

### Where `next` could still panic
A panic would stop your program. Each of these would be a bug in this package, apart from the last, and it isn't proved that they can't happen.
- An answer fails one of those checks.
- The links that the search has followed aren't a tree that has every keyword.
- The search reaches a record or a link that's outside the graph, or outside the part of it that's being ranked.
- A cost doesn't fit in an Int, which would take more than a billion links.

### Only tested
- **No answer is missed, or passed over for a dearer one.** Random searches are compared with two models that use none of the package's code, on graphs of up to 150 records. Those cover ties, settings, skipped counts, lowering the ceiling and keeping out of dead ends.
- **Small budgets lose nothing.** They give the same answers as one large budget, even with a pause at every step, or with other tasks searching the same graph.
- **Groups follow shapes.** Two answers have the same pattern text exactly when they have the same shape.
- **Keywords match as described above.** Every character is tried in both cases, and both whole and in parts. Digits, dashes, quotes and merged letters are tried on a few examples.
- **Searches end promptly, and don't panic.** Scripts limit the steps of ordinary searches and of counting skipped answers, in graphs of up to a million records. They also try long chains, cliques and large hubs.
- **Settings save work.** A search doesn't go beyond a record that's left out, or work through what's over the ceiling. Lowering the ceiling keeps the work that's been done.
- **A budget limits time.** On graphs that are made to slow a step down, one takes at most 5 times as long as in an ordinary search, on average.
- **Other projects can use the package.** One that adds it runs the examples above, and passes `stet prove`. That proves some of the package's claims again, which can take half a minute the first time. A program that was written before there were ties or settings still builds.

## Working on the package
A search expands from every keyword's matches until the expansions meet (src/expansions.stet). The records where they meet make up a small region (regions.stet). The region's answers are divided into families (families.stet), and ranked by searching for the best of each (rankings.stet and paths.stet). The search takes turns at widening the region, ranking it and surveying the graph (rounds.stet). Each answer is then checked, dropped if it's a repeat, and grouped or skipped (results.stet). Each file begins by saying what it does.

Check a change with `stet prove --thorough` and `stet test --thorough --scripts`. The speed rests on inlining, so also run slow/plain_speed.sh and the benchmark before and after. That script checks that plain searches take no more instructions than before there were settings. For the benchmark, run `stet build bench/main.stet -o tmp/bench` and then `tmp/bench 1000000`. NOTES.md has the rules that a change has to keep.
