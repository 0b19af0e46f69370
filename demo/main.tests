test "a supplier, a city and a product meet in orders" {
  expect report(wholesaler(), ["acme", "oslo", "bolt"])[..3] == [
    "order(city, product, supplier)",
    "  cost 3: supplier acme, order 101, city oslo, product hex bolt",
    "  cost 3: supplier acme, order 102, city oslo, product eye bolt",
  ]
}

test "an unknown keyword is named" {
  expect report(wholesaler(), ["acme", "zebra"])
    == ["No record has \"zebra\".", "There are no more answers."]
}
