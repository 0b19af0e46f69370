// Graphs for the other tests, and ways to go between the models' types and the package's.

import ./graphs { Graph, LinkId, RecordId }
import ./keywords { Keyword }
import ./meters { Meter }
import ./model { Case, Expected }
import ./queries { HubCharge, Query }
import ./regions { Region }
import ./surveys { Survey }

// Each text has one record's tokens, and each link is a source, a target and a weight.
pub fn graph_of(records: [Str], links: [(Int, Int, Int)]) -> Graph {
  var graph = Graph()
  for tokens in records { graph.add_record("thing", tokens.words().list()) }
  for (source, target, weight) in links { graph.add_link(source, target, weight) }
  graph
}

pub fn graph_for(case: Case) -> Graph {
  var graph = Graph()
  for record, kind in case.kinds { graph.add_record(kind, case.tokens[record]) }
  for (source, target, weight) in case.links { graph.add_link(source, target, weight) }
  graph
}

pub fn hubs_for(case: Case) -> HubCharge {
  HubCharge { free_links: case.free_links, toll: case.toll }
}

pub fn keywords_for(case: Case) -> List<Keyword> {
  List.filled_by(case.keywords.size, number => {
    Keyword { word: case.keywords[number], kind: case.ties.get(number) }
  })
}

pub fn query_for(case: Case) -> Query { Query(graph_for(case), keywords_for(case), hubs_for(case)) }

pub fn as_expected(cost: Int, records: [RecordId], links: [LinkId]) -> Expected {
  Expected { cost, records: records.sorted(), links: links.sorted() }
}

// A region that has been widened as far as it can be.
pub fn whole_region(query: Query) -> Region {
  survey = Survey(query)
  var region = Region(query), meter = Meter()
  while not region.is_complete { region.step(query, survey, edit meter) }
  region
}
