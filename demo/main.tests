test "a supplier, a city and a product meet in orders" {
  lines = report(wholesaler(), ["acme", "oslo", "bolt"])
  expect lines[0] == "order(city, product, supplier)"

  // These two tie, so either may be first.
  expect lines[1..3].sorted() == [
    "  cost 3: supplier acme, order 101, city oslo, product hex bolt",
    "  cost 3: supplier acme, order 102, city oslo, product eye bolt",
  ]
}

test "an unknown keyword is named" {
  expect report(wholesaler(), ["acme", "zebra"])
    == ["No record has \"zebra\".", "There are no more answers."]
}
