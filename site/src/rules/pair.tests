import ./fixtures { at, box }

test "an item lies flat under a fragile one, though it could stand on its edge" {
  (cake, flakes) = (box(60, 60, 30, is_upright: true, is_fragile: true), box(80, 50, 45))
  found = pack_pair([cake, flakes], Dimensions(100, 100, 100), 20) else panic("no packing")
  expect found.blocks == [at(20, 20, 45, cake), at(10, 25, 0, flakes)]
}

test "the largest and the smallest items are packed, or not, without a panic" {
  (huge, tiny) = (box(2000, 2000, 1999), box(1, 1, 1, is_fragile: true))
  largest = Dimensions(2000, 2000, 2000)
  expect pack_pair([huge, tiny], largest, 50) is not none
  expect pack_pair([huge, huge], largest, 50) is none
  expect pack_pair([tiny, huge], Dimensions(1, 1, 1), 50) is none
}
