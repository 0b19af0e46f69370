// Searches a small wholesaler's records for the keywords on the command line.
import cli
import keylinks { Answer, Graph, Keyword, Search, Settings }

const answers_wanted = 5
const budget = 1_000_000

// Searches a small wholesaler's records.
data Options {
  words: List<Text>,
  tied: List<Tied>,           // a keyword that's tied to a type, as in oslo=city
  without_type: List<Text>,   // a type of record to leave out
  without_record: List<Int>,  // the id of a record to leave out
  ceiling: Int?,              // the most that an answer may cost
  cap: Int?,                  // the most answers to show of each pattern
}

Options is cli.Cli { words as "KEYWORD" }

type Tied = Text where it.contains("="), "needs a word and a type, as in oslo=city"

fn wholesaler() -> Graph {
  var graph = Graph()
  acme = graph.add_record("supplier", ["Acme"])
  birk = graph.add_record("supplier", ["Birk"])
  malmo = graph.add_record("city", ["Malmö"])
  oslo = graph.add_record("city", ["Oslo"])
  hex_bolt = graph.add_record("product", ["hex", "bolt"])
  eye_bolt = graph.add_record("product", ["eye", "bolt"])
  rope = graph.add_record("product", ["rope"])

  // Every order goes by the one carrier, so a route through it says little. It's a hub.
  carrier = graph.add_record("carrier", ["Postal"])
  orders = [
    [acme, oslo, hex_bolt],
    [acme, oslo, eye_bolt],
    [acme, malmo, rope],
    [birk, malmo, hex_bolt],
    [birk, oslo, rope],
  ]

  for index, references in orders {
    order = graph.add_record("order", ["{101 + index}"])
    for record in references { graph.add_link(order, record) }
    graph.add_link(order, carrier)
  }

  // A line in a catalog is a weaker tie than an order.
  graph.add_link(acme, hex_bolt, weight: 2)

  // This supplier has the name of a city, so it takes a tie to tell them apart.
  graph.add_link(graph.add_record("supplier", ["Oslo"]), rope, weight: 2)
  graph
}

fn describe(graph: Graph, answer: Answer) -> Text {
  names = answer.records.map(id => {
    record = graph.records()[id]
    "{record.kind} {record.tokens.join(" ")}"
  })

  "cost {answer.cost}: {names.join(", ")}"
}

// Gathers the best few answers, and returns why it stopped.
fn gather(edit search: Search) -> Str {
  for _ in 0..answers_wanted {
    match search.next(budget) {
      :answer(_) => {}
      :out_of_budget => return "The budget ran out, so there may be more."
      :no_more_answers => return "There are no more answers."
    }
  }

  "There may be more."
}

fn report(graph: Graph, keywords: [Keyword], settings: Settings = Settings {}) -> List<Text> {
  var search = Search.narrowed(graph, keywords, settings)
  ending = Text(gather(edit search))
  var lines = search.unmatched().map(keyword => "No record has {keyword}.")
  for number, group in search.groups() {
    lines.push(group.pattern)
    for position in group.answers {
      lines.push("  {describe(graph, search.answers()[position])}")
    }

    skipped = search.skipped_counts()[number]
    if skipped > 0 { lines.push("  and {skipped} more like this") }
  }

  lines + [ending]
}

fn Options.keywords(self) -> List<Keyword> {
  if @words.is_empty() and @tied.is_empty() {
    return ["acme", "oslo", "bolt"].map(word => Keyword { word })
  }

  tied = @tied.map(text => {
    (word, kind) = text.cut_last('=')
    Keyword { word, kind }
  })

  @words.map(word => Keyword { word }) + tied
}

fn Options.settings(self) -> Settings {
  Settings {
    left_out_kinds: @without_type,
    left_out_records: @without_record,
    ceiling: @ceiling,
    cap: @cap,
  }
}

fn main() -> u8 {
  options = cli.read<Options>("demo") catch e { return cli.report(e) }
  for line in report(wholesaler(), options.keywords(), options.settings()) { Console.print(line) }
  0
}
