import ./fixtures { box }

const can = box(75, 75, 110)
const bar = box(160, 80, 10)

fn cans_and_bars(cans: Quantity, bars: Quantity) -> Order {
  Order { lines: [Line { item: can, quantity: cans }, Line { item: bar, quantity: bars }] }
}

test "an item that's added twice stays on one line" {
  var order = cans_and_bars(1, 1)
  order.add(Line { item: can, quantity: 2 })
  expect order == cans_and_bars(3, 1)
  expect order.items() == [can, can, can, bar]
}

test "two different items can't have one name" {
  var order = cans_and_bars(1, 1)
  impostor = Line { item: Item { ..bar, name: can.name }, quantity: 1 }
  expect order.add(impostor) fails Refusal.name_taken
  expect order.revise(bar.name, impostor) fails Refusal.name_taken
  order.revise(can.name, impostor)
  expect order.lines[0] == impostor
}

test "an order holds sixty items and no more" {
  var order = cans_and_bars(58, 1)
  order.add(Line { item: bar, quantity: 1 })
  expect order.add(Line { item: bar, quantity: 1 }) fails Refusal.too_many
  expect order.revise(bar.name, Line { item: bar, quantity: 3 }) fails Refusal.too_many
  order.revise(bar.name, Line { item: bar, quantity: 2 })
  expect order == cans_and_bars(58, 2)
}

test "a line that has been removed can't be revised" {
  var order = cans_and_bars(1, 1)
  order.remove(can.name)
  expect order.revise(can.name, Line { item: can, quantity: 1 }) fails Refusal.no_such_line
  expect order.items() == [bar]
}
