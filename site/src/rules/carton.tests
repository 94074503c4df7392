test "the standard cartons have different names, and go from small to large" {
  volumes = standard_cartons.map(each => each.inside.volume())
  expect volumes == volumes.sorted()
  expect Set.of(standard_cartons.map(each => each.name)).size == volumes.size
}
