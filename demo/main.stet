// Searches a small wholesaler's records for the keywords on the command line.
import keylinks { Answer, Graph, Search }

const answers_wanted = 5
const budget = 1_000_000

fn wholesaler() -> Graph {
  var graph = Graph()
  acme = graph.add_record("supplier", ["Acme"])
  birk = graph.add_record("supplier", ["Birk"])
  malmo = graph.add_record("city", ["Malmö"])
  oslo = graph.add_record("city", ["Oslo"])
  hex_bolt = graph.add_record("product", ["hex", "bolt"])
  eye_bolt = graph.add_record("product", ["eye", "bolt"])
  rope = graph.add_record("product", ["rope"])

  // Every order goes by the one carrier, so a route through it says little. It's a hub.
  carrier = graph.add_record("carrier", ["Postal"])
  orders = [
    [acme, oslo, hex_bolt],
    [acme, oslo, eye_bolt],
    [acme, malmo, rope],
    [birk, malmo, hex_bolt],
    [birk, oslo, rope],
  ]

  for index, references in orders {
    order = graph.add_record("order", ["{101 + index}"])
    for record in references { graph.add_link(order, record) }
    graph.add_link(order, carrier)
  }

  // A line in a catalog is a weaker tie than an order.
  graph.add_link(acme, hex_bolt, weight: 2)
  graph
}

fn describe(graph: Graph, answer: Answer) -> Text {
  names = answer.records.map(id => {
    record = graph.records()[id]
    "{record.kind} {record.tokens.join(" ")}"
  })

  "cost {answer.cost}: {names.join(", ")}"
}

// Gathers the best few answers, and returns why it stopped.
fn gather(edit search: Search) -> Str {
  for _ in 0..answers_wanted {
    match search.next(budget) {
      :answer(_) => {}
      :out_of_budget => return "The budget ran out, so there may be more."
      :no_more_answers => return "There are no more answers."
    }
  }

  "There may be more."
}

fn report(graph: Graph, keywords: [Str]) -> List<Text> {
  var search = Search(graph, keywords)
  ending = Text(gather(edit search))
  var lines = search.unmatched_keywords().map(keyword => "No record has \"{keyword}\".")
  for group in search.groups() {
    lines.push(group.pattern)
    for position in group.answers {
      lines.push("  {describe(graph, search.answers()[position])}")
    }
  }

  lines + [ending]
}

fn main() {
  var keywords = Env.args().map(arg => arg.utf8_lossy())
  if keywords.is_empty() { keywords = ["acme", "oslo", "bolt"] }
  for line in report(wholesaler(), keywords) { Console.print(line) }
}
