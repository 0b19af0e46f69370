// A program that uses no ties or settings. It names every field and case that it could before there
// were any, so it stops building if one is added.
import keylinks { Answer, Graph, Group, HubCharge, QueryError, Search }

fn start(graph: Graph, words: [Str]) -> Search fails QueryError {
  Search(graph, words, HubCharge { free_links: 4, toll: 1 })
}

fn report(graph: Graph, words: [Str]) -> List<Text> {
  var search = start(graph, words) catch e {
    return match e {
      :no_keywords => ["no keywords"]
      :too_many_keywords(count) => ["{count} keywords"]
    }
  }

  var lines: List<Text> = search.unmatched_keywords()
  lines.push(match search.next(1_000) {
    :answer(Answer { records, links, cost, group }) => "{records} {links} {cost} {group}"
    :out_of_budget => "out of budget"
    :no_more_answers => "no more"
  })

  for group in search.groups() {
    Group { pattern, answers } = group
    lines.push("{pattern} {answers}")
  }

  lines
}

fn main() {
  var graph = Graph()
  graph.add_link(graph.add_record("supplier", ["Acme"]), graph.add_record("city", ["Oslo"]))
  lines = report(graph, ["acme", "oslo"]) + report(graph, ["Zebra"]) + report(graph, [])
  if lines != ["[0, 1] [0] 1 0", "supplier(city) [0]", "zebra", "no more", "no keywords"] {
    panic("the report has changed: {lines}")
  }
}
