import ./geometry
import ./samples { at, block, courtyard, rig_of }

test "a plan with a full lighting becomes a district, which other rigs can win too" {
  plan = courtyard()
  district = District.checked("Yard", plan, rig_of(plan, [(0, 135), (1, 315)])) else panic("unlit")
  expect district.is_won_by(rig_of(plan, [(1, 315), (0, 135), (2, 0)]))
  expect not district.is_won_by(rig_of(plan, [(0, 135), (1, 305)]))
}

test "a lighting that leaves a shadow is refused" {
  plan = courtyard()
  expect District.checked("Yard", plan, rig_of(plan, [(0, 135)])) is none
}

// A yard in the northwest corner, with one lamp that lights all of it, and buildings beyond.
fn yard(width: geometry.Coordinate, beyond: List<geometry.Building>) -> District? {
  plan = Plan { buildings: [block(0, 2, width, 200)] + beyond, poles: [at(0, 0)], lamps: [90] }
  District.checked("Yard", plan, rig_of(plan, [(0, 135)]))
}

test "even one dark stone is refused" {
  plan = Plan { buildings: [block(2, 0, 200, 200), block(0, 2, 2, 200)], poles: [], lamps: [] }
  expect District.checked("Cupboard", plan, Rig(0)) is none

  // This time the rest is sound, and there's a lightwell of one stone in the southeast corner.
  expect yard(4, [block(4, 0, 200, 198), block(4, 198, 200, 200)]) is not none
  expect yard(4, [block(4, 0, 200, 198), block(4, 198, 198, 200)]) is none
}

test "a plan that would be won with no lamp hung is refused" {
  expect yard(2, [block(2, 0, 200, 200)]) is none
  solid = Plan { buildings: [block(0, 0, 200, 200)], poles: [at(100, 100)], lamps: [90] }
  expect District.checked("Solid", solid, rig_of(solid, [(0, 0)])) is none
}

test "a pole that's in a building or on its wall is refused, even if the lighting doesn't use it" {
  (x, is_sound) = each((100, false), (80, false), (79, true))
  plan = Plan { ..courtyard(), poles: courtyard().poles + [at(x, 100)] }
  district = District.checked("Yard", plan, rig_of(plan, [(0, 135), (1, 315)]))
  expect (district is not none) == is_sound
}

test "a lighting that needs a pole that isn't there, or two poles on one spot, is refused" {
  plan = courtyard()
  expect District.checked("Yard", plan, rig_of(plan, [(0, 135), (1, 315), (7, 0)])) is none
  doubled = Plan { ..plan, poles: plan.poles + [at(0, 0)] }
  expect District.checked("Yard", doubled, rig_of(plan, [(0, 135), (1, 315)])) is none
}
