import ./samples { at, block, courtyard, rig_of }

test "a plan with a full lighting becomes a district, which other rigs can win too" {
  plan = courtyard()
  district = District.checked("Yard", plan, rig_of(plan, [(0, 135), (1, 315)])) else panic("unlit")
  expect district.is_won_by(rig_of(plan, [(1, 315), (0, 135), (2, 0)]))
  expect not district.is_won_by(rig_of(plan, [(0, 135), (1, 305)]))
}

test "a lighting that leaves a shadow is refused" {
  plan = courtyard()
  expect District.checked("Yard", plan, rig_of(plan, [(0, 135)])) is none
}

test "even one dark stone is refused" {
  plan = Plan { buildings: [block(2, 0, 200, 200), block(0, 2, 2, 200)], poles: [], lamps: [] }
  expect District.checked("Cupboard", plan, Rig(0)) is none
}

test "a lighting that needs a pole that isn't there, or two poles on one spot, is refused" {
  plan = courtyard()
  expect District.checked("Yard", plan, rig_of(plan, [(0, 135), (1, 315), (7, 0)])) is none
  doubled = Plan { ..plan, poles: plan.poles + [at(0, 0)] }
  expect District.checked("Yard", doubled, rig_of(plan, [(0, 135), (1, 315)])) is none
}
