fn printed(command_line: Str) -> List<Text> {
  options = cli.parse<Options>("demo", command_line.words().list())
  report(wholesaler(), options.keywords(), options.settings())
}

test "a supplier, a city and a product meet in orders" {
  lines = printed("acme oslo bolt")
  expect lines[0] == "order(city, product, supplier)"

  // These two tie, so either may be first.
  expect lines[1..3].sorted() == [
    "  cost 3: supplier acme, order 101, city oslo, product hex bolt",
    "  cost 3: supplier acme, order 102, city oslo, product eye bolt",
  ]
}

test "an unknown keyword is named" {
  expect printed("acme zebra") == ["No record has \"zebra\".", "There are no more answers."]
}

test "a tie tells a supplier from a city of the same name" {
  expect printed("rope --tied oslo=supplier --ceiling 2")
    == ["supplier(product)", "  cost 2: product rope, supplier oslo", "There are no more answers."]
  expect printed("rope --tied oslo=carrier")[0] == `No record has "oslo" tied to "carrier".`
}

test "types and records can be left out" {
  expect printed("acme postal --without-type carrier")[0] == `No record has "postal".`
  expect printed("acme oslo --without-record 8 --ceiling 2") == [
    "order(city, supplier)",
    "  cost 2: supplier acme, order 102, city oslo",
    "There are no more answers.",
  ]
}

test "a capped group says how many more it has" {
  expect printed("acme postal --ceiling 2 --cap 1")[2..]
    == ["  and 2 more like this", "There are no more answers."]
}
