// Checks that a budget limits time: on graphs made to slow a step down, steps still take about as
// long as those of an ordinary search. Times are only compared with each other, so the speed of the
// machine doesn't matter.
import keylinks { Graph, Keyword, Search, Settings }
import random

// How many times as long as an ordinary step one may take, on average.
const max_slowdown = 5

data Sample {
  graph: Graph,
  keywords: List<Text>,
  tie: Text? = none,
  settings: Settings = Settings {},
  budget: Int = 1_000_000,
}

fn ordinary() -> Sample {
  var graph = Graph(), rng = random.new(1)
  for record in 0..100_000 {
    graph.add_record("thing", ["{record}"])
    for _ in 0..2 {
      graph.add_link(record, rng.below(record + 1), 1 + rng.below(9))
    }
  }

  Sample { graph, keywords: ["50000", "60000", "70000", "80000"] }
}

// The center gets a label for every subset of the keywords.
fn star(leaf_count: Size) -> Sample {
  var graph = Graph()
  center = graph.add_record("center", [])
  keywords = List.filled_by(leaf_count, leaf => "{leaf}")
  for keyword in keywords { graph.add_link(center, graph.add_record("leaf", [keyword])) }
  Sample { graph, keywords }
}

// The answers are long, and differ only near one end, so each takes few steps to find.
fn broom() -> Sample {
  var graph = Graph()
  var last = graph.add_record("end", ["a"])
  for position in 0..5_000 {
    next = graph.add_record("middle", [])
    graph.add_link(last, next)
    if position >= 4_980 { graph.add_link(last, next) }
    last = next
  }

  graph.add_link(last, graph.add_record("end", ["b"]))
  Sample { graph, keywords: ["a", "b"] }
}

// A path that has got to the middle record has 100,000 links that lead back.
fn parallel_links() -> Sample {
  var graph = Graph()
  for tokens in ["a", "", "b"] { graph.add_record("thing", [tokens]) }
  for _ in 0..100_000 { graph.add_link(0, 1) }
  for _ in 0..1_000 { graph.add_link(1, 2) }
  Sample { graph, keywords: ["a", "b"] }
}

// Every answer has the same large record, whose keyword is the last of its tokens.
fn large_record(token_count: Size, kind_size: Size) -> Sample {
  var graph = Graph()
  var tokens = List.filled_by(token_count, n => "{n}")
  tokens.push("a")
  var last = graph.add_record("x".repeat(kind_size), tokens)
  for _ in 0..20 {
    next = graph.add_record("middle", [])
    for _ in 0..2 { graph.add_link(last, next) }
    last = next
  }

  graph.add_link(last, graph.add_record("end", ["b"]))
  Sample { graph, keywords: ["a", "b"] }
}

// Each answer is one record that has all 64 keywords.
fn lone_records() -> Sample {
  var graph = Graph()
  keywords = List.filled_by(64, n => "{n}")
  tokens = keywords.map(keyword => keyword[..])
  for _ in 0..10_000 { graph.add_record("thing", tokens) }
  Sample { graph, keywords }
}

// Every answer goes through a record whose tokens differ from the keywords only at the very end.
// Each leaf has one keyword of its own, and they all share the rest.
fn lookalikes(
  token_count: Size,
  token_size: Size,
  keyword_count: Size,
  leaf_count: Size,
) -> Sample {
  var graph = Graph()
  keywords = List.filled_by(keyword_count, n => "{n}".pad_start(token_size, 'x'))
  tokens = List.filled_by(token_count, n => "{keyword_count + n}".pad_start(token_size, 'x'))
  center = graph.add_record("center", tokens)
  for own in keywords[..leaf_count] {
    held = keywords[leaf_count..] + [own]
    leaf = graph.add_record("leaf", held)
    for _ in 0..50 { graph.add_link(center, leaf) }
  }

  Sample { graph, keywords }
}

// Each link leads to a record whose type has to be looked up among those that are left out.
fn left_out_types(kind_count: Size, kind_size: Size) -> Sample {
  var graph = Graph()
  kinds = List.filled_by(kind_count + 1, n => "{n}".pad_start(kind_size, 'x'))
  for token in ["a", "b"] { graph.add_record("end", [token]) }
  for kind in kinds.last_items(2) {
    middle = graph.add_record(kind, [])
    for _ in 0..100_000 { graph.add_link(0, middle) }
    graph.add_link(middle, 1)
  }

  Sample { graph, keywords: ["a", "b"], settings: Settings { left_out_kinds: kinds[..kind_count] } }
}

// Every answer has 64 keywords that are tied to a type with a long name.
fn long_ties() -> Sample {
  var graph = Graph()
  kind = "x".repeat(100_000)
  keywords = List.filled_by(64, n => "{n}")
  tokens = keywords.map(keyword => keyword[..])
  for _ in 0..500 { graph.add_record(kind, tokens) }
  Sample { graph, keywords, tie: kind }
}

fn capped(take sample: Sample) -> Sample { Sample { ..sample, settings: Settings { cap: 1 } } }

// The best of a few runs, since a busy machine can only make one slower.
fn nanoseconds_a_step(sample: Sample) -> Int {
  keywords = sample.keywords.map(word => Keyword { word, kind: sample.tie })
  var best = Int.max_value()
  for _ in 0..3 {
    var search = Search.narrowed(sample.graph, keywords, sample.settings)
    start = Clock.monotonic()
    while search.next(sample.budget - search.steps) is :answer(_) {}
    best = min(best, (Clock.monotonic() - start).micros() * 1_000 / search.steps)
  }

  best
}

fn check_speed(name: Str, sample: Sample, usual: Int) {
  time = nanoseconds_a_step(sample)
  Console.print("{name}: {time} ns a step")
  if time > max_slowdown * usual { panic("the steps are too slow") }
}

fn main() {
  usual = nanoseconds_a_step(ordinary())
  Console.print("an ordinary search: {usual} ns a step")
  for (name, sample) in [
    ("a search that surveys its graph", Sample { ..ordinary(), budget: 2_000_000 }),
    ("a star of 10 keywords", star(10)),
    ("a star of 14 keywords", star(14)),
    ("a star of 64 keywords", star(64)),
    ("long answers", broom()),
    ("parallel links", parallel_links()),
    ("many tokens", large_record(token_count: 100_000, kind_size: 1)),
    ("a long type name", large_record(token_count: 0, kind_size: 100_000)),
    ("lone records", lone_records()),
    ("many types left out", left_out_types(kind_count: 100_000, kind_size: 8)),
    ("long types left out", left_out_types(kind_count: 100, kind_size: 100_000)),
    ("long ties", long_ties()),
    ("skipping long answers", capped(broom())),
    ("skipping lone records", capped(lone_records())),
  ] {
    check_speed(name, sample, usual)
  }

  for (count, size) in [(50_000, 8), (50_000, 100), (5_000, 1_000), (50, 100_000), (0, 100_000)] {
    for (keywords, leaves) in [(2, 2), (64, 2), (64, 4)] {
      name = "{count} tokens of {size} bytes, and {keywords} keywords in {leaves} leaves"
      check_speed(name, lookalikes(count, size, keywords, leaves), usual)
    }
  }
}
