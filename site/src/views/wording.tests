// The proofs that a carton is too small leave out slants. Only volume rules those out too.
test "a reason that's certain only for square packings says so" (reason: Obstacle) {
  expect describe(reason, [], 1).contains("square to the walls") == (reason != :too_much)
}
