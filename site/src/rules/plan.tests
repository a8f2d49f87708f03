import ./samples { at, courtyard, rig_of }

test "a building casts a shadow, until a lamp lights it from the other side" {
  plan = courtyard()
  one_lamp = rig_of(plan, [(0, 135)])
  expect plan.is_lit(one_lamp, at(70, 70)) and plan.is_lit(one_lamp, at(199, 1))
  expect plan.is_dark(one_lamp, at(130, 130)) and plan.is_dark(one_lamp, at(199, 150))
  expect plan.is_lit(rig_of(plan, [(0, 135), (1, 315)]), at(130, 130))
}

test "the inside of a building is neither lit nor a dark street" {
  plan = courtyard()
  rig = rig_of(plan, [(0, 135), (1, 315)])
  expect not plan.is_lit(rig, at(100, 100)) and not plan.is_dark(rig, at(100, 100))
}

test "each lamp throws its own spread from its own pole" {
  plan = courtyard()
  rig = rig_of(plan, [(2, 200), (0, 100)])
  expect plan.wedge_of(rig, 0) == Wedge { tip: at(200, 0), aim: 200, spread: 90 }
  expect plan.wedge_of(rig, 2) is none
}

test "a rig with a lamp or a pole too many doesn't fit" {
  plan = courtyard()
  expect plan.fits(rig_of(plan, [(2, 0)]))
  expect not plan.fits(rig_of(plan, [(3, 0)]))
  expect not plan.fits(Rig(4)) and not plan.fits(Rig(2))
}
