import ./fixtures { box }

const room = Dimensions(300, 200, 100)

test "an item that's too long is named, and one that fits exactly isn't" {
  expect find_obstacle([box(100, 300, 200)], room) is none
  expect find_obstacle([box(5, 5, 5), box(10, 10, 301)], room) == :too_long(box(10, 10, 301))
}

test "a bottle is too tall only if lying down would have helped" {
  bottle = box(50, 50, 250, is_upright: true)
  expect find_obstacle([bottle], room) == :too_tall(bottle)
  expect find_obstacle([box(50, 50, 250)], room) is none
  mop = box(50, 50, 900, is_upright: true)
  expect find_obstacle([mop], room) == :too_long(mop)
}

test "one cubic millimeter too many is too much" {
  cubes = List.filled(6, box(100, 100, 100))
  expect find_obstacle(cubes, room) is none
  expect find_obstacle(cubes + [box(1, 1, 1)], room) == :too_much
}

test "two items clash if they can't be beside or above each other" {
  (cake, pie) = (box(160, 160, 60), box(150, 150, 50))
  expect find_obstacle([cake, box(5, 5, 5), pie], room) == :clash(cake, pie)
  expect find_obstacle([cake, cake], room) == :clash(cake, cake)
  expect find_obstacle([cake], room) is none
  expect find_obstacle([cake, box(140, 150, 50)], room) is none
  expect find_obstacle([cake, box(150, 150, 40)], room) is none
}

test "an empty order has no obstacle" { expect find_obstacle([], room) is none }
