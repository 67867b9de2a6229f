test "coarsening moves each item to the nearest category that's kept" {
  seen = tally([("duck", 4), ("mallard", 2), ("teal", 1), ("kittiwake", 5)])
  expect "{seen.coarsen(["duck", "teal"])}" == "5 bird, 6 duck, 1 teal"
  expect "{seen.coarsen(["mallard"])}" == "10 bird, 2 mallard"
  expect "{seen.coarsen([])}" == "12 bird"
  expect seen.coarsen(birds().categories()) == seen
  expect seen.coarsen(["duck", "owl"]) fails UnknownCategory { name: "owl" }
}

test "the root and a repeat may be among the categories to keep" {
  expect "{field_count().coarsen(["duck", "bird", "duck"])}" == "3 bird, 6 duck"
}

test "coarsening to a depth leaves broader items where they are" {
  expect "{field_count().coarsen_to_depth(0)}" == "9 bird"
  expect "{field_count().coarsen_to_depth(1)}" == "3 bird, 6 duck"
  expect field_count().coarsen_to_depth(99) == field_count()
}

test "coarsening keeps the allowance" {
  expect "{ana().add(ben()).coarsen_to_depth(1)}" == "98 duck, 83 gull, and up to 10 more"
  expect "{ben().coarsen(["duck"])}" == "43 bird, 48 duck, and up to 5 more"

  teal = perhaps_more([("teal", 1)])
  expect "{teal.coarsen([])}" == "1 bird, and perhaps more"
  expect "{teal.coarsen_to_depth(1)}" == "1 duck, and perhaps more"
}

test "a negative depth is refused, and the caller goes on" {
  depth = each(-1, Int.min_value())
  expect field_count().coarsen_to_depth(depth) fails NegativeDepth(found) and found.depth == depth
}

test "a caller can check a depth beforehand" {
  expect Depth.of(-1) is none
  expect Depth.of(1) is some(depth)
    and "{field_count().coarsen_to_depth(depth)}" == "3 bird, 6 duck"
}

test "a depth can be as large as any Int, as a caller who wants no limit would pass" {
  depth = each(Size.largest() + 1, Int.max_value())
  expect field_count().coarsen_to_depth(depth) == field_count()
}
