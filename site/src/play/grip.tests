import random
import ../city/atlas
import ../rules/plan { Plan }
import ../rules/samples { at, courtyard, rig_of }
import ../rules/wedge { Bearing }
import ../shapes/beam { Beam, is_inside }
import ../shapes/polygon { Polygon }
import ../testing/cases

// The first two lamps have a spread of 90 degrees, and the third has 30.
fn bench_with(mounts: [(Size, Bearing)]) -> Bench {
  plan = Plan { ..courtyard(), poles: [at(20, 20), at(180, 180), at(180, 20)] }
  Bench(plan, rig_of(plan, mounts))
}

fn mouse(x: F64, y: F64) -> Pointer {
  Pointer { id: 1, at: Vector { x, y }, reach: 6.0, frame: :whole }
}

fn drag(edit bench: Bench, from: (F64, F64), to: (F64, F64), frame: Frame = :whole) {
  var grip = Grip.in_district(bench, Pointer { ..mouse(from.0, from.1), frame }) else return
  bench.choose(grip.lamp)
  grip.move_to(bench, Vector { x: to.0, y: to.1 })
  grip.let_go(edit bench)
}

test "a drag from an empty pole hangs a lamp and aims it, as one step" {
  var bench = bench_with([])
  drag(edit bench, (21.0, 22.0), (20.0, 90.0))
  expect bench.rig == bench_with([(0, 180)]).rig
  bench.undo()
  expect bench.rig == Rig(3)
}

test "a beam turns with the pointer, wherever on it the press was" {
  var bench = bench_with([(0, 120)])
  drag(edit bench, (70.0, 20.0), (70.0, 70.0))
  expect bench.rig == bench_with([(0, 165)]).rig
}

test "a tap on another lamp's beam chooses that lamp, and turns nothing" {
  var bench = bench_with([(0, 90), (1, 270)])
  drag(edit bench, (30.0, 170.0), (30.0, 170.0))
  expect bench.chosen == 1 and not bench.can_undo()
}

test "a tap in the dark swings the chosen lamp just far enough to light it" {
  var bench = bench_with([(0, 90)])
  drag(edit bench, (20.0, 100.0), (20.0, 100.0))
  expect bench.rig == bench_with([(0, 136)]).rig and bench.plan.is_lit(bench.rig, at(20, 100))
}

// The beam's right edge is due east, and the spot is 0.4 degrees past that.
test "a tap on a sliver of dark at the beam's very edge lights it" {
  var bench = bench_with([(0, 45)])
  expect bench.plan.is_dark(bench.rig, at(161, 21))
  drag(edit bench, (161.0, 21.0), (161.0, 21.0))
  expect bench.plan.is_lit(bench.rig, at(161, 21))
}

test "a tap in the dark beside another lamp's beam still swings the chosen one" {
  var bench = bench_with([(1, 225), (0, 45)])
  drag(edit bench, (100.0, 20.4), (100.0, 20.4))
  expect bench.rig == bench_with([(1, 289), (0, 45)]).rig
}

// Half of the beam is 45 degrees, and a spot can be anywhere round its lamp, to a hundredth of one.
type Hundredths = Int where 0 <= it < 36_000

test "a tap leaves the lamp facing that spot, and turns it no more than it has to" (
  aim: Bearing,
  direction: Hundredths,
) {
  plan = Plan { buildings: [], poles: [at(100, 100)], lamps: [90] }
  var bench = Bench(plan, rig_of(plan, [(0, aim)]))

  // No spot is on a whole degree, where it could be exactly on the beam's edge.
  degrees = (F64(direction) + 0.5) / 100.0
  spot = Vector.of(at(100, 100)) + Vector.along(degrees) * 90.0
  drag(edit bench, (spot.x, spot.y), (spot.x, spot.y))

  after = bench.rig.mounts[0]?.aim else panic("the lamp is still up")
  if angle_between(aim, degrees) < 45.0 {
    expect after == aim
  } else {
    expect 43.0 < angle_between(after, degrees) < 45.0
    expect F64(turn_between(aim, after).abs()) < angle_between(aim, degrees) - 43.0
  }
}

fn angle_between(aim: Bearing, degrees: F64) -> F64 {
  Vector.along(F64(aim)).dot(Vector.along(degrees)).acos().to_degrees()
}

// The lamps whose drawn light is on a spot, or none if it's within a centimeter of an outline.
fn lamps_shown_on(beams: [Beam?], spot: Vector) -> List<Size>? {
  var lamps = List<Size>()
  for lamp, light in beams {
    if light is some(drawn) and try is_inside(drawn, spot) { lamps.push(lamp) }
  }

  lamps
}

type DistrictNumber = Int where 0 <= it < 12

// The presses are within a meter of the beams' outlines, which run along the walls, the shadows and
// the district's edge.
test "a press takes a lamp whose light is drawn on that very spot, and otherwise the chosen one" (
  number: DistrictNumber,
  seed: u32,
) {
  var rng = random.new(seed)
  plan = atlas.districts[number].plan
  var bench = Bench(plan, cases.muddled(atlas.districts[number], 4, edit rng))
  beams = List.filled_by(plan.lamps.size, lamp => {
    plan.wedge_of(bench.rig, lamp).map(wedge => beam.cast(plan.buildings, wedge))
  })

  for light in beams.filter_map(light => light) {
    for edge in Polygon { corners: [light.tip] + light.rim }.edges() {
      spot = edge.start
        + (edge.end - edge.start) * rng.float()
        + Vector.along(360.0 * rng.float()) * rng.float()
      bench.choose(rng.below(plan.lamps.size))
      pointer = mouse(spot.x, spot.y)
      if is_on_knob(bench, spot) or pole_under(bench, pointer) is not none { continue }

      shown = lamps_shown_on(beams, spot) else continue
      taken = Grip.in_district(bench, pointer)?.lamp else bench.chosen
      is_chosen = shown.is_empty() or shown.has(bench.chosen)
      expect (spot, if is_chosen { taken == bench.chosen } else { shown.has(taken) })
        == (spot, true)
    }
  }
}

test "with no lamp up, there's nothing in the street to take hold of" {
  expect Grip.in_district(bench_with([]), mouse(50.0, 50.0)) is none
}

test "a lamp that's carried to another's pole trades places, and each pole keeps its aim" {
  var bench = bench_with([(0, 90), (1, 270)])
  drag(edit bench, (20.0, 20.0), (178.0, 181.0))
  expect bench.rig == bench_with([(1, 270), (0, 90)]).rig
}

test "a lamp goes back to its pole if it's dropped in the street, and to the tray if it's outside" {
  var bench = bench_with([(0, 90)])
  drag(edit bench, (20.0, 20.0), (60.0, 60.0))
  expect bench.rig == bench_with([(0, 90)]).rig and not bench.can_undo()
  drag(edit bench, (20.0, 20.0), (230.0, 60.0))
  expect bench.rig == Rig(3)
}

test "passing over a pole on the way doesn't disturb its lamp" {
  var bench = bench_with([(0, 90)])
  var grip = Grip.in_tray(bench, 2, mouse(230.0, 50.0))
  grip.move_to(bench, Vector { x: 20.0, y: 20.0 })
  expect grip.rig.lamp_on(0) == 2
  grip.move_to(bench, Vector { x: 180.0, y: 20.0 })
  grip.let_go(edit bench)
  expect bench.rig.mounts.map(mount => mount?.pole) == [some(0), none, some(2)]
}

test "a finger on the knob swings the beam, even with an empty pole in reach" {
  plan = Plan { ..courtyard(), poles: [at(20, 20), at(44, 20)] }
  bench = Bench(plan, rig_of(plan, [(0, 90)]))
  finger = Pointer { id: 1, at: Vector { x: 36.0, y: 20.0 }, reach: 10.0, frame: :whole }
  expect Grip.in_district(bench, finger)?.rig == bench.rig
}

// This runs from 22.3 to 91.7 each way, so it just hides the pole at (20, 20).
const beside_pole = Frame.close(at(57, 57))

// This runs from -4 to 65.3 each way.
const round_pole = Frame.close(at(20, 20))

test "a pole that's just out of view can't be pressed, though it's in reach" {
  var bench = bench_with([])
  drag(edit bench, (23.0, 23.0), (23.0, 23.0), frame: beside_pole)
  expect bench.rig == Rig(3)
  drag(edit bench, (23.0, 23.0), (23.0, 23.0), frame: round_pole)
  expect bench.rig.lamp_on(0) == 0
}

// Where a lamp from the tray ends up, if it's let go at this spot.
fn pole_dropped_on(frame: Frame, x: F64, y: F64) -> Size? {
  var bench = bench_with([])
  var grip = Grip.in_tray(bench, 0, Pointer { ..mouse(230.0, 50.0), frame })
  grip.move_to(bench, Vector { x, y })
  grip.let_go(edit bench)
  bench.rig.mounts[0]?.pole
}

test "a lamp is dropped on a pole only if both the pole and the pointer are in view" {
  expect pole_dropped_on(beside_pole, 23.0, 23.0) is none
  expect pole_dropped_on(beside_pole, 180.0, 180.0) is none

  // This view begins at 18.3.
  expect pole_dropped_on(:close(at(53, 53)), 23.0, 23.0) == 0
  expect pole_dropped_on(:close(at(53, 53)), 17.0, 20.0) is none
}

test "a lamp that's carried out of a close view goes back, wherever it's let go" {
  var bench = bench_with([(0, 90)])
  to = each((70.0, 20.0), (180.0, 20.0), (230.0, 60.0), (-5.0, 20.0), (20.0, -30.0))
  drag(edit bench, (20.0, 20.0), to, frame: round_pole)
  expect bench.rig == bench_with([(0, 90)]).rig and not bench.can_undo()
}

test "a lamp that's let go in a close view, but off the district, is taken down" {
  var bench = bench_with([(0, 90)])
  drag(edit bench, (20.0, 20.0), (-2.0, 40.0), frame: round_pole)
  expect bench.rig == Rig(3)
}

test "a beam follows the pointer out of a close view, and stays there" {
  var bench = bench_with([(0, 90)])
  drag(edit bench, (60.0, 20.0), (20.0, 90.0), frame: round_pole)
  expect bench.rig == bench_with([(0, 180)]).rig
}
