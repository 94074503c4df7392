fn named(name: Str) -> Carton { Carton { ..standard_cartons[1], name } }

test "a new carton goes in by its size, under a name of its own" {
  var stock = Stock.standard()
  stock.add(named("Twin"))
  expect stock.cartons[..4].map(each => each.name) == ["Mini", "Shoebox", "Twin", "Small cube"]
  expect stock.add(named("Jumbo")) fails Refusal.name_taken
}

test "the catalog holds two dozen cartons" {
  var stock = Stock.empty()
  for number in 0..24 { stock.add(named("{number}")) }
  expect stock.add(named("one more")) fails Refusal.too_many
  stock.remove("7")
  stock.add(named("one more"))
}
