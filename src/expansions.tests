import ./model { random_case }
import ./samples { graph_of, query_for }

fn Expansion.next_meeting(edit self, query: Query) -> Meeting? {
  var meter = Meter()
  loop {
    match @step(query, edit meter) {
      :searching => {}
      :met(meeting) => return meeting
      :exhausted => return none
    }
  }
}

test "two searches meet halfway" {
  chain = graph_of(["a", "", "", "", "b"], [(0, 1, 1), (1, 2, 1), (2, 3, 1), (3, 4, 1)])
  var expansion = Expansion()
  meeting = try expansion.next_meeting(Query(chain, ["a", "b"]))
  expect meeting.record == 2 and meeting.cost == 4
}

test "the first meeting is that of a cheapest answer" (seed: Int) {
  case = random_case(seed)
  answers = case.answers().filter(answer => not answer.links.is_empty())
  var expansion = Expansion()
  first = expansion.next_meeting(query_for(case))
  expect first?.cost == answers.map(answer => answer.cost).min()
  if first is some(meeting) {
    links = expansion.links_to(meeting).sorted()
    expect answers.any(answer => answer.links == links and answer.cost == meeting.cost)
  }
}

test "an answer below the horizon has had a meeting at each of its records" (seed: Int) {
  case = random_case(seed)
  query = query_for(case)
  answers = case.answers().filter(answer => not answer.links.is_empty())
  var expansion = Expansion(), met = Set<RecordId>()
  while expansion.next_meeting(query) is some(meeting) {
    expect answers.all(
      answer => answer.cost >= expansion.horizon or met.has_all(Set.of(answer.records))
    )
    met.add(meeting.record)
  }

  expect answers.all(answer => met.has_all(Set.of(answer.records)))
}
