import ./fixtures { Sketch, box, tips_over }
import ./geometry { Side }
import ./item { Grams }
import ./puzzles { puzzle }
import ./samples

fn is_packed(items: [Item], room: Dimensions, padding: Padding = 0) -> Bool {
  find_packing(items, room, padding, 0, planned_tries) is not none
}

test "equal items fill a carton to the last millimeter" {
  expect is_packed(List.filled(24, box(100, 50, 40)), Dimensions(200, 150, 160))
  expect is_packed(List.filled(12, box(70, 70, 110, is_upright: true)), Dimensions(210, 140, 220))
}

test "an item is turned if that's the only way in" {
  found =
    find_packing([box(50, 100, 300)], Dimensions(300, 50, 100), 0, 0, 1) else panic("no packing")
  expect found.blocks == [Block { x: 0, y: 0, z: 0, size: Dimensions(300, 50, 100) }]
}

test "where there's room, things lie flat on the floor" {
  items = samples.Sample.top_up.order().items()
  found =
    find_packing(items, Dimensions(600, 400, 400), 0, 0, planned_tries) else panic("no packing")
  expect found.blocks.map(block => block.top()) == [35, 10, 10, 10, 70, 40, 40]
}

test "eggs go on top, even though they're heavier and listed first" {
  eggs = box(100, 100, 50, grams: 700, is_upright: true, is_fragile: true)
  found = find_packing([eggs, box(100, 100, 30)], Dimensions(100, 100, 80), 0, 0, 1)
    else panic("no packing")
  expect found.blocks.map(block => block.z) == [30, 0]
}

test "two fragile items that could only be stacked aren't packed" {
  eggs = box(100, 100, 50, is_upright: true, is_fragile: true)
  expect find_packing([eggs, eggs], Dimensions(100, 100, 100), 0, 0, 200) is none
}

test "a heavy item isn't put on the overhang of a light one" {
  items = [
    box(180, 90, 50, grams: 50, is_upright: true),
    box(160, 110, 30, grams: 50, is_upright: true),
    box(60, 130, 30, grams: 800, is_upright: true),
    box(190, 30, 10, grams: 1000, is_upright: true),
  ]
  mini = Dimensions(200, 150, 100)
  found = find_packing(items, mini, 0, 0, planned_tries + 500) else panic("no packing")
  expect not tips_over(items, found.blocks)
}

test "a try starts again with the item that found no place" {
  // The heavy bar goes in first, and then the tray has nothing level to lie on.
  items = [box(100, 20, 20, grams: 900), box(100, 100, 20, is_upright: true)]
  room = Dimensions(100, 100, 40)
  expect follow(planned(items, 0), items, room, 0).size == 1
  found = find_packing(items, room, 0, 0, 1) else panic("no packing")
  expect found.blocks.map(block => block.z) == [20, 0]
}

test "shuffled tries find a packing that the planned ones miss" {
  items = samples.Sample.top_up.order().items()
  room = Dimensions(200, 150, 100)
  expect not is_packed(items, room)
  expect find_packing(items, room, 0, planned_tries, 1000) is not none
}

type TryNumber = Int where 0 <= it <= 60

// A proposal that broke a rule would be thrown away, and the carton would be lost unnoticed.
test "whatever a try proposes passes the check" (sketches: List<Sketch>, number: TryNumber) {
  expect_sound_proposal(sketches.map(sketch => sketch.item()), Dimensions(90, 70, 140), number)
}

test "proposals pass the check for items and cartons of any size" (
  items: List<Item>,
  room: Dimensions,
  number: TryNumber,
) {
  expect_sound_proposal(items.filter(each => each.size.fits_in(room)), room, number)
}

test "proposals pass the check in full cartons, and at the limits of size" {
  number = each(0..40)
  for seed in 0..5 {
    known = puzzle(seed, 20, 60)
    expect_sound_proposal(known.items, known.room, number)
  }

  largest = Dimensions(2000, 2000, 2000)
  extremes = [box(2000, 1999, 1999), box(1, 1, 2000, is_fragile: true), box(1, 1, 1)]
  expect make_try(extremes, largest, 0, number) is not none
  expect_sound_proposal(extremes, largest, number)
  expect_sound_proposal(List.filled(60, box(1, 1, 1)), Dimensions(3, 4, 5), number)
}

test "proposals pass the check with any padding" (
  sketches: List<Sketch>,
  padding: Padding,
  number: TryNumber,
) {
  items = sketches.map(sketch => sketch.item())
  expect_sound_proposal(items, Dimensions(190, 170, 140), number, padding: padding)
}

test "padded proposals pass the check for groceries, and at the limits of size" {
  (padding, number) = (each(1, 20, 50), each(0..40))
  for seed in 0..10 {
    items = samples.surprise(seed).items()
    expect_sound_proposal(items, Dimensions(600, 400, 400), number, padding: padding)
  }

  extremes = [
    box(2000, 2000, 1000, is_upright: true),
    box(1900, 1900, 1000, is_upright: true, is_fragile: true),
  ]

  // The first of these reaches from wall to wall, so only an inset try misses.
  found = make_try(extremes, Dimensions(2000, 2000, 2000), padding, number)
  expect (found is none) == (number % 4 == 3)
}

test "fragile items share the padding between them, to the last millimeter" {
  jars = List.filled(6, box(50, 50, 100, is_upright: true, is_fragile: true))
  expect is_packed(jars, Dimensions(190, 130, 100), padding: 10)
  expect not is_packed(jars, Dimensions(189, 130, 100), padding: 10)
}

test "an item is moved off the walls, if only then can it hold up a fragile one" {
  (tin, jar) =
    (box(75, 75, 90, is_upright: true), box(75, 75, 90, is_upright: true, is_fragile: true))
  expect is_packed([tin, jar], Dimensions(115, 115, 180), padding: 20)
}

test "with nothing fragile, padding moves nothing" (
  sketches: List<Sketch>,
  padding: Padding,
  number: TryNumber,
) {
  items = sketches.map(sketch => Item { ..sketch.item(), is_fragile: false })
  room = Dimensions(90, 70, 140)
  expect make_try(items, room, padding, number)?.blocks == make_try(items, room, 0, number)?.blocks
}

// Overhangs are common among flat items in a small carton, and so are heavy ones on light ones.
test "no try builds a stack that tips over" {
  for seed in 0..600 {
    var rng = random.new(seed)
    var items = List<Item>()
    for _ in 0..6 {
      (length, width) = (Side(10 * rng.between(3, 19)), Side(10 * rng.between(3, 14)))
      grams = Grams(if rng.chance(0.5) { 50 } else { 1000 })
      items.push(box(length, width, Side(10 * rng.between(1, 4)), grams: grams, is_upright: true))
    }

    for number in 0..40 {
      expect_sound_proposal(items, Dimensions(200, 150, 100), number)
    }
  }
}

fn expect_sound_proposal(items: [Item], room: Dimensions, number: Size, padding: Padding = 0) {
  if propose(items, room, padding, number) is some(blocks) {
    expect Packing.checked(items, room, padding, blocks) is not none
    expect not tips_over(items, blocks)
    for i, under in blocks {
      if items[i].is_fragile {
        expect not blocks.any(over => over.z > under.z and over.crosses(under))
      }
    }
  }
}

test "the planned tries are five different packing orders, each in every style" {
  items = [
    box(60, 60, 60, grams: 5000, is_fragile: true),
    box(20, 20, 20, grams: 900),                     // The heaviest that isn't fragile.
    box(100, 100, 90, grams: 400),                   // The bulkiest.
    box(10, 150, 150, grams: 300),                   // The widest, once it lies flat.
    box(30, 30, 120, grams: 200, is_upright: true),  // The tallest, since it can't lie flat.
    box(15, 300, 15, grams: 100),                    // The longest.
  ]
  orders: List<List<Int>> = [
    [1, 2, 3, 4, 5, 0],
    [2, 3, 4, 5, 1, 0],
    [3, 2, 5, 4, 1, 0],
    [4, 2, 1, 5, 3, 0],
    [5, 3, 4, 2, 1, 0],
  ]
  plans = List.filled_by(planned_tries, number => planned(items, number))
  expect plans.map(plan => (plan.steps.map(step => Int(step.index)), plan.style))
    == orders.flat_map(order => Style.all.map(style => (order, style)))
}

// Of 100 orders that are known to fit, how many are packed within this many tries.
fn solved(count: Size, slack: Size, tries: Size) -> Int {
  List
    .filled_by(100, seed => puzzle(seed, count, slack))
    .count(known => find_packing(known.items, known.room, 0, 0, tries) is not none)
}

// Each floor is a little under what was measured, which README.md gives. Raise it if the search
// gets better.
test "the planned tries find most of the packings that are known to exist, unless they're tight" {
  expect solved(4, 0, planned_tries) >= 94
  expect solved(6, 0, planned_tries) >= 55
  expect solved(6, 30, planned_tries) >= 80
  expect solved(8, 30, planned_tries) >= 46
  expect solved(12, 30, planned_tries) >= 17
  expect solved(20, 60, planned_tries) >= 97
}

test "a harder search finds many of the tight packings that are known to exist" {
  expect solved(6, 0, planned_tries + 500) >= 97
  expect solved(8, 30, planned_tries + 500) >= 92
  expect solved(12, 30, planned_tries + 500) >= 50
}

// A priority or a style that had become a copy of another would never be the only one to work.
test "each priority, and each style, packs some order that the others all miss" {
  var lone_priorities = Set<Int>(), lone_styles = Set<Int>()
  for seed in 0..200 {
    known = puzzle(seed, 8, 30)
    hits = List
      .filled_by(planned_tries, number => number)
      .filter(number => make_try(known.items, known.room, 0, number) is not none)
    first = hits.first() else continue
    styles = Style.all.size
    if hits.all(hit => hit / styles == first / styles) { lone_priorities.add(first / styles) }
    if hits.all(hit => hit % styles == first % styles) { lone_styles.add(first % styles) }
  }

  expect lone_priorities.size == Priority.all.size and lone_styles.size == Style.all.size
}
