import ../rules/samples { at }
import ../shapes/beam

test "every suburb has a name of its own" {
  expect Set.of(List.filled_by(most, name_of)).size == most
}

test "a suburb turns up within a dozen tries, is fit to play, and is drawn truly" {
  set_time_limit(2m)
  var rng = random.new(each(0..8))
  var found: Draft? = none
  for _ in 0..12 {
    if found is none { found = survey(0, edit rng) }
  }

  district = found?.checked() else panic("no suburb turned up")
  planner.expect_playable(district)
  for lamp in 0..district.plan.lamps.size {
    wedge = district.plan.wedge_of(district.solution, lamp) else panic("every lamp is hung")
    beam.expect_drawn_truly(district.plan.buildings, wedge)
  }
}

// This try cuts a corner off a block, which opens a crack between it and the district's south edge.
test "no suburb is offered with a dark alley that's too narrow for a stone's middle" {
  set_time_limit(2m)
  var rng = random.new(271)
  offered = survey(0, edit rng)?.checked()
  expect offered is not some(district) or not district.plan.is_dark(district.solution, at(20, 200))
}
