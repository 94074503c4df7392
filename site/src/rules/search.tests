import ./fixtures { Sketch, box }
import ./samples

fn is_packed(items: [Item], room: Dimensions) -> Bool {
  find_packing(items, room, 0, planned_tries) is not none
}

test "equal items fill a carton to the last millimeter" {
  expect is_packed(List.filled(24, box(100, 50, 40)), Dimensions(200, 150, 160))
  expect is_packed(List.filled(12, box(70, 70, 110, is_upright: true)), Dimensions(210, 140, 220))
}

test "an item is turned if that's the only way in" {
  found = find_packing([box(50, 100, 300)], Dimensions(300, 50, 100), 0, 1) else panic("no packing")
  expect found.blocks == [Block { x: 0, y: 0, z: 0, size: Dimensions(300, 50, 100) }]
}

test "where there's room, things lie flat on the floor" {
  items = samples.Sample.top_up.order().items()
  found = find_packing(items, Dimensions(600, 400, 400), 0, planned_tries) else panic("no packing")
  expect found.blocks.map(block => block.top()) == [35, 10, 10, 10, 70, 40, 40]
}

test "eggs go on top, even though they're heavier and listed first" {
  eggs = box(100, 100, 50, grams: 700, is_upright: true, is_fragile: true)
  found =
    find_packing([eggs, box(100, 100, 30)], Dimensions(100, 100, 80), 0, 1) else panic("no packing")
  expect found.blocks.map(block => block.z) == [30, 0]
}

test "two fragile items that could only be stacked aren't packed" {
  eggs = box(100, 100, 50, is_upright: true, is_fragile: true)
  expect find_packing([eggs, eggs], Dimensions(100, 100, 100), 0, 200) is none
}

test "a try starts again with the item that found no place" {
  // The heavy bar goes in first, and then the tray has nothing level to lie on.
  items = [box(100, 20, 20, grams: 900), box(100, 100, 20, is_upright: true)]
  room = Dimensions(100, 100, 40)
  expect follow(planned(items, 0), items, room).size == 1
  found = find_packing(items, room, 0, 1) else panic("no packing")
  expect found.blocks.map(block => block.z) == [20, 0]
}

test "shuffled tries find a packing that the planned ones miss" {
  items = samples.Sample.top_up.order().items()
  room = Dimensions(200, 150, 100)
  expect not is_packed(items, room)
  expect find_packing(items, room, planned_tries, 1000) is not none
}

type TryNumber = Int where 0 <= it <= 60

// A proposal that broke a rule would be thrown away, and the carton would be lost unnoticed.
test "whatever a try proposes passes the check" (sketches: List<Sketch>, number: TryNumber) {
  items = sketches.map(sketch => sketch.item())
  room = Dimensions(90, 70, 140)
  if propose(items, room, number) is some(blocks) {
    expect Packing.checked(items, room, blocks) is not none
    for i, under in blocks {
      if items[i].is_fragile {
        expect not blocks.any(over => over.z > under.z and over.crosses(under))
      }
    }
  }
}
