// The proofs that a carton is too small leave out slants. Only volume rules those out too.
test "a reason that's certain only for square packings says so" (reason: Obstacle) {
  expect describe(reason, [], 1, 5).contains("square to the walls") == (reason != :too_much)
}

test "too much volume is told in the page's usual figures, and never as two equal ones" (
  items: List<Item>,
  excess: u32,
) {
  needed = total_volume(items)
  capacity = needed - 1 - Int(excess) % 200_000
  if capacity < 1 { return }

  figures =
    describe(:too_much, items, capacity, 0).words().list().filter(word => word[0].is_digit())
  expect figures.map(figure => "{figure} L") == Set.of([needed, capacity].map(units.liters)).keys()
}
