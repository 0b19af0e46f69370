// Plain searches of a shop of 115,000 records, which take no more steps than they did before there
// were any settings. slow/plain_speed.sh builds this against that version too, so it uses nothing
// newer.
import keylinks { Graph, Search }
import random

// Low numbers are much likelier, which makes the early records into large hubs.
fn popular(edit rng: random.Rng, records: [Size]) -> Size {
  records[rng.below(1 + rng.below(1 + rng.below(records.size)))]
}

fn add_records(edit graph: Graph, kind: Str, count: Size) -> List<Size> {
  List.filled_by(count, n => graph.add_record(kind, ["{kind}{n}"]))
}

pub fn shop() -> Graph {
  var graph = Graph(), rng = random.new(1)
  cities = add_records(edit graph, "city", 100)
  suppliers = add_records(edit graph, "supplier", 500)
  products = List.filled_by(5_000, n => {
    graph.add_record("product", ["product{n}", "sort{rng.below(4)}", "metal{rng.below(3)}"])
  })

  customers = add_records(edit graph, "customer", 10_000)
  for record in suppliers + customers { graph.add_link(record, popular(edit rng, cities)) }
  for product in products { graph.add_link(product, popular(edit rng, suppliers)) }
  for order in add_records(edit graph, "order", 100_000) {
    graph.add_link(order, popular(edit rng, customers))
    for _ in 0..=rng.below(3) { graph.add_link(order, popular(edit rng, products)) }
  }

  graph
}

fn main() {
  graph = shop()
  for (keywords, steps) in [
    ("supplier40 city30 sort1", 896_474),
    ("supplier40 city30 sort1 metal2", 2_456_321),
  ] {
    var search = Search(graph, keywords.words().list())
    while search.answers().size < 20 and search.next(10_000_000) is :answer(_) {}

    // Answers of equal cost may come in any order, so the last of these may tie with others.
    last = search.answers().last()?.cost else 0
    for (cost, links) in search.answers().map(each => (each.cost, each.links.sorted())).sorted() {
      Console.print(if cost < last { "cost {cost}: links {links}" } else { "cost {cost}" })
    }

    if search.answers().size != 20 or search.steps > steps {
      panic("{keywords} gave {search.answers().size} answers in {search.steps} steps")
    }
  }
}
