import ./fixtures { Sketch, box }

test "fragile items may cover all the floor that's clear of the walls, and no more" {
  jars = List.filled(6, box(50, 50, 100, is_upright: true, is_fragile: true))
  expect not lacks_floor(jars + [box(150, 100, 10)], Dimensions(150, 100, 300), 0)
  expect lacks_floor(jars, Dimensions(149, 100, 300), 0)
  expect lacks_floor(jars, Dimensions(169, 120, 300), 10)
}

test "no try is skipped that would have worked" (sketches: List<Sketch>, padding: Padding) {
  (items, room) = (sketches.map(sketch => sketch.item()), Dimensions(70, 60, 140))
  scaled = Padding(padding / 5)
  if lacks_floor(items, room, scaled) {
    expect search.find_packing(items, room, scaled, 0, search.planned_tries) is none
  }
}
