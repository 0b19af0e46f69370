// Times searches of a made-up wholesaler. The argument is its number of orders.
import keylinks { Graph, Search }
import random

const budget = 50_000_000

// Low numbers are much likelier, which makes a few records into hubs.
fn popular(edit rng: random.Rng, records: [Size]) -> Size {
  records[rng.below(1 + rng.below(1 + rng.below(records.size)))]
}

// Each record has a token of its own, such as "city7", and one that 1% share, such as "citytag7".
fn add_records(edit graph: Graph, kind: Str, count: Size) -> List<Size> {
  List.filled_by(count, n => graph.add_record(kind, ["{kind}{n}", "{kind}tag{n % 100}"]))
}

fn wholesaler(order_count: Size) -> Graph {
  var graph = Graph(), rng = random.new(1)
  cities = add_records(edit graph, "city", 200)
  suppliers = add_records(edit graph, "supplier", order_count / 200)
  products = add_records(edit graph, "product", order_count / 10)
  customers = add_records(edit graph, "customer", order_count / 10)
  for record in suppliers + customers { graph.add_link(record, popular(edit rng, cities), 2) }
  for product in products { graph.add_link(product, popular(edit rng, suppliers)) }
  for order in add_records(edit graph, "order", order_count) {
    graph.add_link(order, popular(edit rng, customers))
    for _ in 0..2 { graph.add_link(order, popular(edit rng, products)) }
  }

  graph.add_record("note", ["unlinked"])
  graph
}

fn time_search(graph: Graph, keywords: Str) {
  Console.print(keywords)
  start = Clock.monotonic()
  var search = Search(graph, keywords.words().list())
  for count in 1..=100 {
    outcome = search.next(budget)
    spent = "{search.steps.with_commas()} steps, {(Clock.monotonic() - start).ms()} ms"
    :answer(answer) = outcome else {
      Console.print("  {outcome}: {spent}")
      return
    }

    if count is 1 | 10 | 100 {
      Console.print("  answer {count}, cost {answer.cost}: {spent}")
    }
  }
}

// With fewer orders than this, some of the records that are searched for wouldn't exist.
fn orders_asked_for() -> Size? {
  if Env.args() is [arg] and arg.to_int() is some(count) and count >= 10_000 {
    Size.of(count)
  } else {
    none
  }
}

fn main() -> u8 {
  count = orders_asked_for() else {
    Log.line("give a number of orders, of at least 10000")
    return 2
  }

  start = Clock.monotonic()
  graph = wholesaler(count)
  elapsed = (Clock.monotonic() - start).ms()
  Console.print("{graph.records().size} records and {graph.links().size} links in {elapsed} ms")
  for keywords in [
    "supplier40 product900",
    "supplier40 city90 product900",
    "supplier0 city0 producttag7",
    "suppliertag3 customertag5 ordertag7",
    "supplier40 city90 product900 customer800",
    "supplier40 suppliertag40 city90 product901 producttag1",
    "supplier40 city90 unlinked",
  ] {
    time_search(graph, keywords)
  }

  0
}
