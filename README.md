# keylinks

Keyword search over linked records. Someone types a supplier, a city and a product, and no single record mentions all three. This package answers with small trees of connected records that together do, closest first, and charges extra for routes through hubs.

Add it to a Stet project with `stet add path/to/this/folder local/keylinks`.

```stet
import local/keylinks { Graph, Search }

fn main() {
  var graph = Graph()
  acme = graph.add_record("supplier", ["Acme"])
  oslo = graph.add_record("city", ["Oslo"])
  bolt = graph.add_record("product", ["hex", "bolt"])
  order = graph.add_record("order", [])
  for record in [acme, oslo, bolt] { graph.add_link(order, record) }
  graph.add_link(acme, bolt, weight: 2)

  var search = Search(graph, ["acme", "oslo", "bolt"])
  for _ in 0..10 {
    match search.next(budget: 1_000_000) {
      :answer(answer) => Console.print("cost {answer.cost}: links {answer.links}")
      :out_of_budget => {
        Console.print("out of budget, so there may be more")
        break
      }
      :no_more_answers => break
    }
  }

  for group in search.groups() { Console.print("{group.pattern}: answers {group.answers}") }
}
```
```text
cost 3: links [0, 1, 2]
cost 4: links [0, 3, 1]
cost 4: links [3, 2, 1]
order(city, product, supplier): answers [0]
supplier(product, order(city)): answers [1]
product(supplier, order(city)): answers [2]
```

demo/main.stet is a longer example to start from. Build it with `stet build demo/main.stet -o tmp/demo`, and try `tmp/demo birk eye`.

## The calls
| Call | What it does |
|-|-|
| `graph.add_record(kind, tokens)` | Adds a record, and returns its id. Ids count up from 0, so they can index a list of your own. |
| `graph.add_link(source, target, weight)` | Adds a link, which is followed both ways, and returns its id. The weight is a distance from 1 (the default) to 1,000,000,000. It fails for a bad weight or an unknown record. |
| `graph.records()`, `graph.links()` | What was added, by id. |
| `Search(graph, keywords, hubs)` | Starts a search for 1 to 64 keywords, and fails otherwise. `hubs` is optional. |
| `search.next(budget)` | Returns `:answer(answer)`, `:out_of_budget` or `:no_more_answers`. After `:out_of_budget`, another call carries on where it stopped. |
| `search.answers()`, `search.groups()` | The answers so far, and their groups. |
| `search.unmatched_keywords()` | The keywords that no record has. |
| `search.steps` | How much budget it has used. |

**Keywords** match whole tokens, whatever their case and accents. Splitting text into tokens is up to you.

**An answer** has `records`, `links`, a `cost` and a `group`. Its cost is the sum of its links' weights and its hubs' tolls. Two answers share a group if they have the same shape, with the same kinds of record in the same places.

**A hub** is a record with more than 4 links. Its toll is 1 for up to 8 links, 2 for up to 16, and so on. It's paid once, and not at all by a leaf. If your weights are larger, scale it to suit, by passing something like `HubCharge { free_links: 10, toll: 50 }`. A toll of 0 turns it off.

**The budget** counts steps, each about the work of following one link. Steps take longer with many keywords, and the one that finishes an answer takes time for each of its records. Starting a search reads all the keywords' matches, outside any budget. A search's memory grows with the steps that it has used, until you drop it.

**A search keeps the graph as it was,** and can be stored for a later page of results. They share their memory, but changing the graph while a search holds it makes a copy.

## Speed
The ranking is exact, so the work grows exponentially with the number of keywords. It's meant for a few. These are from bench/main.stet, on 1.2 million records and 3.2 million links, which take a second to add. The whole run peaks at 1.4 GB.

| Keywords | First answer | Ten answers | A hundred answers |
|-|-|-|-|
| 2 | 5 ms (27,000 steps) | 20 ms | 80 ms |
| 3 | 0.1 s (540,000 steps) | 0.5 s | 1.5 s |
| 4, far apart | 3 s (8.8 million steps) | 7 s | 13 s |

## How it works
src/expansions.stet expands from every keyword's matches until the searches meet. The records where they meet make up a small region (regions.stet). Its answers are divided into families (families.stet), and ranked by finding the best of each (rankings.stet). The region is widened as more answers are asked for (rounds.stet). Each answer is then checked, dropped if it's a repeat, and grouped (results.stet).

## What's proved, checked and tested
**Proved**
- A search never gives two answers with the same records and links, in whatever order they're listed.
- `next` counts no more steps than its budget, and says `:out_of_budget` only when it has used them all. Once it has said `:no_more_answers`, it says nothing else.
- The toll for a number of links is 0 up to `free_links` and at least `toll` beyond, and more links never make it less.
- A link is refused exactly when a record is unknown or the weight is out of range, and then the graph is unchanged.

**Checked on every answer**
- It's a tree of the graph's links that has every keyword, and each leaf has a keyword that none of its other records has.
- Its cost is no less than that of the answer before it.

It's proved that the check means just that, and that no answer skips it. An answer that failed would be a bug in this package, and would panic.

**Only tested**
- That `:no_more_answers` comes only after every answer, that no cheaper answer is passed over, and that costs and groups are right. These are compared with a brute-force model on small random graphs, and with known counts of trees and of paths across a grid.
- That small budgets give the same answers as one large one.
- That case and accents are ignored.
- That searches end and don't panic, including on a chain of 100,000 links and beside a large clique, and that a hub of 300,000 links still yields answers.
