// Narrows searches of an order book of 115,000 records, each of which has to end in few steps.
import keylinks { Graph, Keyword, Search, Settings }
import random
import ./searches { check, ended, lowered, paged }

const max_steps = 1_000_000

const customer_count = 10_000
const product_count = 5_000
const order_count = 100_000

// The first customer has 33 orders of the first product, and 50 of others.
const direct_orders = 33

// Customers and products have the same tokens, so only a tie tells them apart.
fn order_book() -> Graph {
  var graph = Graph(), rng = random.new(1)
  customers = List.filled_by(customer_count, n => graph.add_record("customer", ["{n}"]))
  products = List.filled_by(product_count, n => graph.add_record("product", ["{n}"]))
  for number in 0..order_count {
    order = graph.add_record("order", [])
    customer = if number < direct_orders + 50 { 0 } else { 1 + rng.below(customer_count - 1) }
    product = if number < direct_orders { 0 } else { 1 + rng.below(product_count - 1) }
    graph.add_link(order, customers[customer])
    graph.add_link(order, products[product])

    // Some other customers' orders have the first product as well.
    if customer != 0 and number % 50 == 0 { graph.add_link(order, products[0]) }
  }

  graph
}

// If there's a `later_ceiling`, the search is given that after its first answer.
fn timed_search(graph: Graph, name: Str, settings: Settings, later_ceiling: Int? = none) -> Search {
  start = Clock.monotonic()
  keywords = [Keyword { word: "0", kind: "customer" }, Keyword { word: "0", kind: "product" }]
  var search = Search.narrowed(graph, keywords, settings)
  if later_ceiling is some(ceiling) { search = lowered(paged(search, 1, max_steps), ceiling) }
  search = ended(search, max_steps)
  Console.print(
    "{name}: {search.answers().size} answers, {search.skipped_counts()} skipped, {search.steps} steps, {(Clock.monotonic() - start).ms()} ms"
  )
  search
}

fn main() {
  graph = order_book()
  direct = timed_search(graph, "a low ceiling", Settings { ceiling: 2 })
  check(direct.answers().size == direct_orders, "just the orders of that product")

  wider = timed_search(graph, "a higher ceiling", Settings { ceiling: 8 })
  capped = timed_search(graph, "and a cap", Settings { ceiling: 8, cap: 5 })
  check(capped.groups().size == 2, "a far-fetched pattern too")
  for number, group in capped.groups() {
    count = wider.groups()[number].answers.size
    check(group.answers.size == 5, "a full group")
    check(capped.skipped_counts()[number] == count - 5, "the rest to be skipped")
  }

  later = timed_search(graph, "that ceiling given later", Settings { cap: 5 }, later_ceiling: 8)
  check(later.skipped_counts() == capped.skipped_counts(), "the same counts")
  check(later.steps <= capped.steps, "no work to be repeated")

  first_order = customer_count + product_count
  others = List.filled_by(order_count - 10, n => first_order + 10 + n)
  few = timed_search(graph, "all but 10 orders left out", Settings { left_out_records: others })
  check(few.answers().size == 10, "the orders that are left in")

  none_left = timed_search(graph, "every order left out", Settings { left_out_kinds: ["order"] })
  check(none_left.answers().is_empty(), "no answer")
}
