import ./fixtures { at, box }

const brick = box(100, 50, 40)
const slab = box(100, 50, 15)

test "items at different heights share a layer if neither is over the other" {
  blocks = [
    at(0, 0, 40, brick),
    at(0, 0, 0, brick),
    at(100, 0, 0, slab),
    at(100, 0, 15, slab),
    at(100, 0, 30, slab),
  ]
  expect layers_of(blocks) == [[1, 2], [0, 3], [4]]
}

test "an item that overhangs another goes in after it, even without touching it" {
  blocks = [at(0, 0, 0, brick), at(20, 0, 40, brick), at(100, 0, 0, slab), at(100, 0, 15, slab)]
  expect layers_of(blocks) == [[0, 2], [3], [1]]
}

test "an empty carton has no layers" { expect layers_of([]).is_empty() }
