import ./fixtures { at, box, tips_over }

const room = Dimensions(200, 100, 100)
const brick = box(100, 50, 40)

fn is_accepted(items: [Item], blocks: [Block], padding: Padding = 0) -> Bool {
  Packing.checked(items, room, padding, blocks) is not none
}

test "items may touch each other and the walls, but not pass through them" {
  expect is_accepted([brick, brick], [at(0, 50, 0, brick), at(100, 50, 0, brick)])
  expect not is_accepted([brick, brick], [at(0, 50, 0, brick), at(99, 50, 0, brick)])
  expect not is_accepted([brick], [at(101, 0, 0, brick)])
  expect not is_accepted([brick], [at(0, 51, 0, brick)])
  tower = [at(0, 0, 0, brick), at(0, 0, 40, brick), at(0, 0, 80, brick)]
  expect not is_accepted([brick, brick, brick], tower)
}

test "each item is placed once, at its own size" {
  expect not is_accepted([brick, brick], [at(0, 0, 0, brick)])
  expect not is_accepted([brick], [at(0, 0, 0, brick), at(100, 0, 0, brick)])
  expect not is_accepted([brick], [at(0, 0, 0, box(100, 50, 39))])
}

test "an upright item may be turned round, but not tipped over" {
  bottle = box(30, 40, 90, is_upright: true)
  expect is_accepted([bottle], [at(0, 0, 0, box(40, 30, 90))])
  expect not is_accepted([bottle], [at(0, 0, 0, box(90, 40, 30))])
  expect is_accepted([box(30, 40, 90)], [at(0, 0, 0, box(90, 40, 30))])
}

test "three quarters of an item's base has to be held up" {
  expect is_accepted([brick, brick], [at(0, 0, 0, brick), at(25, 0, 40, brick)])
  expect not is_accepted([brick, brick], [at(0, 0, 0, brick), at(26, 0, 40, brick)])
  expect not is_accepted([brick, brick], [at(0, 0, 0, brick), at(0, 0, 41, brick)])
}

test "a support that's narrower than the item counts only for its own top" {
  rail = box(100, 37, 40)
  expect not is_accepted([rail, brick], [at(0, 5, 0, rail), at(0, 0, 40, brick)])
  post = box(74, 50, 40)
  expect not is_accepted([post, brick], [at(13, 0, 0, post), at(0, 0, 40, brick)])
  wider = box(75, 50, 40)
  expect is_accepted([wider, brick], [at(13, 0, 0, wider), at(0, 0, 40, brick)])
}

test "an item may bridge two others, if they're level" {
  lower = box(100, 50, 39)
  bridge = at(50, 0, 40, brick)
  expect is_accepted([brick, brick, brick], [at(0, 0, 0, brick), at(100, 0, 0, brick), bridge])
  expect not is_accepted([brick, lower, brick], [at(0, 0, 0, brick), at(100, 0, 0, lower), bridge])
}

test "a stack that would tip over isn't accepted, though each item is on the one below" {
  (post, board, weight) = (box(75, 50, 40), box(100, 50, 10), box(20, 50, 20, grams: 2000))
  items = [post, board, weight]
  on_overhang = [at(0, 0, 0, post), at(0, 0, 40, board), at(80, 0, 50, weight)]
  expect tips_over(items, on_overhang) and not is_accepted(items, on_overhang)
  over_post = [at(0, 0, 0, post), at(0, 0, 40, board), at(64, 0, 50, weight)]
  expect not tips_over(items, over_post) and is_accepted(items, over_post)
}

test "not even an edge may rest on a fragile item" {
  eggs = box(100, 50, 40, is_fragile: true)
  floor = [at(0, 0, 0, brick), at(100, 0, 0, eggs)]
  expect is_accepted([brick, eggs, brick], floor + [at(0, 0, 40, brick)])
  expect not is_accepted([brick, eggs, brick], floor + [at(1, 0, 40, brick)])
  expect is_accepted([brick, eggs], [at(0, 0, 0, brick), at(0, 0, 40, eggs)])
}

test "nothing may hang over a fragile item, however wide the gap" {
  eggs = box(100, 50, each(39, 1), is_fragile: true)
  floor = [at(0, 0, 0, brick), at(100, 0, 0, eggs)]
  expect is_accepted([brick, eggs, brick], floor + [at(0, 0, 40, brick)])
  expect not is_accepted([brick, eggs, brick], floor + [at(1, 0, 40, brick)])
}

const egg = box(40, 30, 20, is_fragile: true)

test "a fragile item keeps the padding from each wall, but not from the floor or the lid" {
  for (x, y) in [(10, 10), (150, 60)] { expect is_accepted([egg], [at(x, y, 0, egg)], padding: 10) }

  for (x, y) in [(9, 10), (10, 9), (151, 60), (150, 61)] {
    expect not is_accepted([egg], [at(x, y, 0, egg)], padding: 10)
  }

  vase = box(40, 30, 100, is_fragile: true)
  expect is_accepted([vase], [at(10, 10, 0, vase)], padding: 10)
}

test "it keeps the padding from its neighbor, along the length or the width, fragile or not" {
  other = box(20, 20, 20, is_fragile: each(false, true))
  (x, y, is_clear) = each(
    (130, 40, true),
    (129, 40, false),
    (50, 40, true),
    (51, 40, false),
    (80, 70, true),
    (80, 69, false),
    (80, 10, true),
    (80, 11, false),
    (130, 69, true),
    (129, 69, false),
  )
  padded = box(40, 20, 20, is_fragile: true)
  (its, others) = (at(80, 40, 0, padded), at(x, y, 0, other))
  expect is_accepted([padded, other], [its, others], padding: 10) == is_clear
  expect is_accepted([other, padded], [others, its], padding: 10) == is_clear
}

test "only what's level with some part of it has to keep away" {
  (height, is_clear) = each((40, true), (41, false))
  neighbor = box(50, 50, height)
  below = [at(0, 0, 0, brick), at(100, 0, 0, neighbor), at(60, 10, 40, egg)]
  expect is_accepted([brick, neighbor, egg], below, padding: 10) == is_clear

  // The upper brick reaches out over the padding.
  jar = box(40, 30, height, is_fragile: true)
  above = [at(0, 0, 0, brick), at(10, 0, 40, brick), at(110, 10, 0, jar)]
  expect is_accepted([brick, brick, jar], above, padding: 10) == is_clear
}

test "other items may touch the walls and each other, whatever the padding" {
  expect is_accepted([brick, brick], [at(0, 50, 0, brick), at(100, 50, 0, brick)], padding: 50)
}

type Small = Int where 1 <= it <= 4

test "the area of contact is the number of squares that touch" (
  x: Small,
  y: Small,
  l: Small,
  w: Small,
) {
  (under, over) = (at(3, 2, 0, box(3, 2, 5)), at(x, y, 5, box(l, w, 1)))
  var squares = 0
  for column in x..x + l {
    for row in y..y + w {
      if 3 <= column < 6 and 2 <= row < 4 { squares += 1 }
    }
  }

  expect over.contact_area(under) == squares
}
