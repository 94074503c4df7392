import ./fixtures { box }

const room = Dimensions(300, 200, 100)

test "an item that's too long is named, and one that fits exactly isn't" {
  expect find_obstacle([box(100, 300, 200)], room, 0) is none
  expect find_obstacle([box(5, 5, 5), box(10, 10, 301)], room, 0) == :too_long(box(10, 10, 301))
}

test "a bottle is too tall only if lying down would have helped" {
  bottle = box(50, 50, 250, is_upright: true)
  expect find_obstacle([bottle], room, 0) == :too_tall(bottle)
  expect find_obstacle([box(50, 50, 250)], room, 0) is none
  mop = box(50, 50, 900, is_upright: true)
  expect find_obstacle([mop], room, 0) == :too_long(mop)
}

test "one cubic millimeter too many is too much" {
  cubes = List.filled(6, box(100, 100, 100))
  expect find_obstacle(cubes, room, 0) is none
  expect find_obstacle(cubes + [box(1, 1, 1)], room, 0) == :too_much
}

test "two items clash if they can't be beside or above each other" {
  (cake, pie) = (box(160, 160, 60), box(150, 150, 50))
  expect find_obstacle([cake, box(5, 5, 5), pie], room, 0) == :clash(cake, pie)
  expect find_obstacle([cake, cake], room, 0) == :clash(cake, cake)
  expect find_obstacle([cake], room, 0) is none
  expect find_obstacle([cake, box(140, 150, 50)], room, 0) is none
  expect find_obstacle([cake, box(150, 150, 40)], room, 0) is none
}

test "an empty order has no obstacle" { expect find_obstacle([], room, 0) is none }

test "a fragile item is cramped once its padding doesn't go in, however it's turned" {
  eggs = box(100, 150, 60, is_fragile: true)
  expect find_obstacle([eggs], room, 50) is none
  cake = box(180, 180, 100, is_fragile: true)
  expect find_obstacle([cake], room, 10) is none
  expect find_obstacle([box(5, 5, 5), cake], room, 11) == :cramped(cake)
  expect find_obstacle([box(300, 200, 100)], room, 50) is none
}

test "two items are crowded if they lack the padding at the walls or between them" {
  (tin, vase) = (box(140, 140, 100), box(140, 140, 100, is_fragile: true))
  expect find_obstacle([vase, tin], room, 10) is none
  expect find_obstacle([vase, tin], room, 11) == :crowded(vase, tin)
  expect find_obstacle([vase, vase], room, 6) is none
  expect find_obstacle([vase, vase], room, 7) == :crowded(vase, vase)

  // One above the other, they need nothing between them.
  expect find_obstacle([box(300, 200, 50), box(140, 140, 50, is_fragile: true)], room, 30) is none
}

test "the padding isn't blamed for a carton that's too small without it" {
  (cake, pole) = (box(180, 180, 100, is_fragile: true), box(10, 10, 301))
  expect find_obstacle([cake, pole], room, 11) == :too_long(pole)
  expect find_obstacle([cake, cake], room, 11) == :too_much
}
