import ./keywords { untied }
import ./model { random_case }
import ./samples { graph_of, query_for }

fn Expansion.next_meeting(edit self, query: Query) -> Meeting? {
  survey = Survey(query)
  var meter = Meter()
  loop {
    match @step(query, survey, edit meter) {
      :searching => {}
      :met(meeting) => return meeting
      :exhausted => return none
    }
  }
}

test "two searches meet halfway" {
  chain = graph_of(["a", "", "", "", "b"], [(0, 1, 1), (1, 2, 1), (2, 3, 1), (3, 4, 1)])
  var expansion = Expansion()
  meeting = try expansion.next_meeting(Query(chain, untied(["a", "b"])))
  expect meeting.record == 2 and meeting.cost == 4
}

test "the first meeting is that of a cheapest answer" (seed: Int) {
  case = random_case(seed)
  answers = case.answers().filter(answer => not answer.links.is_empty())
  var expansion = Expansion()
  first = expansion.next_meeting(query_for(case))
  expect first?.cost == answers.map(answer => answer.cost).min()
  if first is some(meeting) {
    var links = expansion.links_of(meeting.first)
    if meeting.second is some(second) { links.append(expansion.links_of(second)) }
    links.sort()
    expect answers.any(answer => answer.links == links and answer.cost == meeting.cost)
  }
}

test "an answer below the horizon has had a meeting at each of its records" (seed: Int) {
  case = random_case(seed)
  query = query_for(case)
  answers = case.answers().filter(answer => not answer.links.is_empty())
  var expansion = Expansion(), met = Set<RecordId>()
  while expansion.next_meeting(query) is some(meeting) {
    expect answers.all(
      answer => answer.cost >= expansion.horizon or met.has_all(Set.of(answer.records))
    )
    met.add(meeting.record)
  }

  expect answers.all(answer => met.has_all(Set.of(answer.records)))
}

test "a step that adds a label is charged for reading its record's others twice" {
  keywords = List.filled_by(8, number => "{number}")
  star =
    graph_of(["", "0", "1", "2", "3", "4", "5", "6", "7"], List.filled_by(8, i => (0, i + 1, 1)))
  query = Query(star, untied(keywords))
  survey = Survey(query)
  var expansion = Expansion(), most_read = 0
  loop {
    var meter = Meter()
    count_before = expansion.labels.size
    if expansion.step(query, survey, edit meter) is not :searching { break }
    added = expansion.labels.get(count_before) else continue

    // A start isn't on its record's list, so it's never read.
    others = expansion.labels.count(
      label => label.record == added.record and label.origin is not :start
    ) - 1
    if added.origin is not :start and added.keywords != query.all {
      expect meter.reads >= 2 * others
    }

    most_read = max(most_read, meter.reads)
  }

  expect most_read > 100
}
