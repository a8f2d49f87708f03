// A drag that's under way. It works on a rig of its own, which the bench gets only when the drag is
// let go, so a drag that's interrupted can simply be forgotten.
import ../rules/rig { Rig }
import ../rules/wedge { Wedge, bearing, turn_between }
import ../shapes/beam { is_facing }
import ../shapes/vector { Vector }
import ./bench { Bench }
import ./frame { Frame }

// The chosen lamp's knob is drawn this many meters in front of it.
pub const knob_distance = 16.0

// A press this many meters from the knob's middle takes it. That's nearly twice the knob as it's
// drawn, and still clear of a finger's reach round the lamp's own pole.
const knob_reach = 4.0

// A press this many meters from a pole is on it. A mouse's reach just covers the pole's button.
// A finger is less exact, and on a phone its reach makes a target about 36 pixels across.
pub const mouse_reach = 6.5
pub const finger_reach = 10.0

// `reach` is how near to a pole counts as on it, and `frame` is the picture that it's pointing
// into.
pub data Pointer { id: Int, at: Vector, reach: F64, frame: Frame }

// A swinging lamp keeps its aim `offset` degrees clockwise from the pointer.
type Hold = swinging(offset: Int) | carrying(is_from_tray: Bool)

pub type Grip {
  pub readonly pointer: Pointer,
  pub readonly lamp: Size,
  pub readonly rig: Rig,
  hold: Hold,
}

// A press on a lamp lifts it, one on an empty pole hangs a lamp there to be aimed, and one anywhere
// else takes hold of a beam. Returns none if there's no beam to take.
pub fn Grip.in_district(bench: Bench, pointer: Pointer) -> Grip? {
  if is_on_knob(bench, pointer.at) { return on_beam(bench, pointer, bench.chosen) }
  pole = pole_under(bench, pointer)
    else return on_beam(bench, pointer, lamp_shining_on(bench, pointer.at))
  if bench.rig.lamp_on(pole) is some(lamp) {
    return Grip { pointer, lamp, rig: bench.rig, hold: :carrying(false) }
  }

  lamp = bench.next_lamp()
  Grip { pointer, lamp, rig: bench.with_lamp_on(lamp, pole), hold: :swinging(0) }
}

pub fn Grip.in_tray(bench: Bench, lamp: Size, pointer: Pointer) -> Grip {
  Grip { pointer, lamp, rig: bench.rig, hold: :carrying(true) }
}

// A press outside the beam swings it just far enough to light that spot.
fn on_beam(bench: Bench, pointer: Pointer, lamp: Size) -> Grip? {
  wedge = try bench.plan.wedge_of(bench.rig, lamp)
  off_aim = turn_between((pointer.at - Vector.of(wedge.tip)).bearing(), wedge.aim)
  half = wedge.spread / 2
  offset = if is_facing(wedge, pointer.at) { off_aim } else { off_aim.clamp(1 - half, half - 1) }

  var grip = Grip { pointer, lamp, rig: bench.rig, hold: :swinging(offset) }
  grip.move_to(bench, pointer.at)
  grip
}

// The chosen lamp is the answer where it's one of several, and where there's none.
fn lamp_shining_on(bench: Bench, at: Vector) -> Size {
  spec is_dark = every lamp in 0..bench.plan.lamps.size { not shines_on(bench, lamp, at) }
  claim is_dark or shines_on(bench, result, at)
  claim if is_dark or shines_on(bench, bench.chosen, at) { result == bench.chosen }

  lamps = [bench.chosen] + List.filled_by(bench.plan.lamps.size, lamp => Size(lamp))
  lamps.first_where(lamp => shines_on(bench, lamp, at)) else bench.chosen
}

fn shines_on(bench: Bench, lamp: Size, at: Vector) -> Bool {
  wedge = bench.plan.wedge_of(bench.rig, lamp) else return false
  beam.reaches(bench.plan.buildings, wedge, at)
}

// The knob comes before a pole that's near it, which a finger's reach would otherwise take.
fn is_on_knob(bench: Bench, at: Vector) -> Bool {
  wedge = bench.plan.wedge_of(bench.rig, bench.chosen) else return false
  (knob_of(wedge) - at).length() <= knob_reach
}

pub fn knob_of(wedge: Wedge) -> Vector {
  Vector.of(wedge.tip) + Vector.along(F64(wedge.aim)) * knob_distance
}

// A pointer's reach doesn't cross the edge of a close view, in either direction.
fn pole_under(bench: Bench, pointer: Pointer) -> Size? {
  claim if result is some(pole) { not pointer.frame.hides(Vector.of(bench.plan.poles[pole])) }

  if pointer.frame.hides(pointer.at) { return none }
  bench.plan.poles.find_where(pole => {
    (Vector.of(pole) - pointer.at).length() <= pointer.reach
      and not pointer.frame.hides(Vector.of(pole))
  })
}

pub fn Grip.move_to(edit self, bench: Bench, at: Vector) {
  @pointer.at = at
  match @hold {
    :swinging(offset) => {
      tip = bench.plan.wedge_of(@rig, @lamp)?.tip else panic("a swinging lamp is on a pole")
      toward = at - Vector.of(tip)

      // This near to the pole, the least tremor would spin the lamp round.
      if toward.length() > @pointer.reach { @rig.swivel(@lamp, bearing(toward.bearing() + offset)) }
    }
    :carrying(is_from_tray) => {
      @rig = match pole_under(bench, @pointer) {
        some(pole) => bench.with_lamp_on(@lamp, pole)
        none if is_from_tray => bench.rig
        none => bench.without_lamp(@lamp)
      }
    }
  }
}

// Whether a lamp is being carried, and isn't over a pole.
pub fn Grip.is_in_the_air(self, bench: Bench) -> Bool {
  @hold is :carrying(_) and pole_under(bench, @pointer) is none
}

// A lamp that's dropped in the street, or outside a close view, goes back where it was. Any other
// that's carried right out of the district goes to the tray.
pub fn Grip.let_go(self, edit bench: Bench) {
  claim if @hold is :carrying(_) and @pointer.frame.hides(@pointer.at) {
    identical(bench, old bench)
  }

  goes_back =
    @is_in_the_air(bench) and (@pointer.at.is_in_district() or @pointer.frame.hides(@pointer.at))
  if not goes_back { bench.settle(@rig) }
}
