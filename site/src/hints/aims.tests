fn set_of(bearings: [Bearing]) -> Aims {
  var aims = Aims()
  for aim in bearings { aims.add(aim) }
  aims
}

test "two sets compare as their lists do" (first: List<Bearing>, second: List<Bearing>) {
  expect set_of(first).overlaps(set_of(second)) == first.any(aim => second.has(aim))
  expect set_of(first).is_within(set_of(second)) == first.all(aim => second.has(aim))
  expect set_of(first).is_within(set_of(second + first)) and set_of(first).is_within(Aims.all())
}

expect set_of([10, 11, 12]).middle() == 11
expect set_of([357, 358, 359, 0, 1]).middle() == 359
