// A player's work on one district: the lamps as they stand, which is chosen, and what can be
// undone.
import extra/undo

import ../rules/plan { Plan }
import ../rules/rig { Mount, Rig }
import ../rules/wedge
import ../shapes/vector { Vector }

const middle = Vector { x: 100.0, y: 100.0 }

pub type Bench {
  pub readonly plan: Plan,
  pub readonly rig: Rig,
  pub readonly chosen: Size = 0,
  // The chosen lamp was picked in the tray, so it's the one that an empty pole gets next.
  is_picked: Bool = false,
  // The last change was a nudge of the chosen lamp, so another belongs to the same step of Undo.
  is_nudging: Bool = false,
  history: undo.History<Rig> = undo.History.new(),
}

// A saved rig is ignored if it isn't made of this plan's lamps and poles.
pub fn Bench.new(take plan: Plan, take saved: Rig? = none) -> Bench {
  claim result.plan.fits(result.rig)

  rig = if saved is some(found) and plan.fits(found) { found } else { Rig(plan.lamps.size) }
  Bench { plan, rig }
}

// Takes over the lamps that another tab has saved. What could be undone is forgotten, since Undo
// would erase that tab's work.
pub fn Bench.follow(edit self, rig: Rig) {
  claim @rig == (if @plan.fits(rig) { rig } else { old @rig })

  if not @plan.fits(rig) { return }
  @rig = rig
  @history.clear()
  @is_nudging = false
}

pub fn Bench.can_undo(self) -> Bool { @history.can_undo() }
pub fn Bench.can_redo(self) -> Bool { @history.can_redo() }

pub fn Bench.choose(edit self, lamp: Size, is_picked: Bool = false) {
  require lamp < @plan.lamps.size

  (@chosen, @is_picked, @is_nudging) = (lamp, is_picked, false)
}

// The lamp that an empty pole would get.
pub fn Bench.next_lamp(self) -> Size {
  if @is_picked or @rig.mounts[@chosen] is none { @chosen } else { @rig.first_spare() else @chosen }
}

// The rig as it would be with this lamp on this pole. A lamp takes over the aim of the one that it
// replaces, and otherwise starts out facing the middle of the district.
pub fn Bench.with_lamp_on(self, lamp: Size, pole: Size) -> Rig {
  replaced = @rig.lamp_on(pole).map(other => @rig.mounts[other]?.aim)
  aim = (replaced else none) else (middle - Vector.of(@plan.poles[pole])).bearing()
  var rig = @rig
  rig.hang(lamp, Mount { pole, aim })
  rig
}

pub fn Bench.without_lamp(self, lamp: Size) -> Rig {
  var rig = @rig
  rig.take_down(lamp)
  rig
}

// Makes a change as one step of Undo.
pub fn Bench.settle(edit self, take rig: Rig) {
  if rig == @rig { return }
  @history.record(replace(edit @rig, rig))
  (@is_picked, @is_nudging) = (false, false)
}

// Chooses the lamp that's on a pole, and hangs one there first if it's empty. The lamp that's
// chalked for the pole, once it's picked, may also displace another.
pub fn Bench.use_pole(edit self, pole: Size, chalked_lamp: Size? = none) {
  is_following = @is_picked and @chosen == chalked_lamp
  lamp = if is_following { @chosen } else { @rig.lamp_on(pole) else @next_lamp() }
  @settle(@with_lamp_on(lamp, pole))
  @choose(lamp)
}

pub fn Bench.nudge(edit self, degrees: Int) {
  mount = @rig.mounts[@chosen] else return
  aim = wedge.bearing(mount.aim + degrees)
  if not @is_nudging { @history.record(@rig) }
  @rig.swivel(@chosen, aim)
  (@is_picked, @is_nudging) = (false, true)
}

pub fn Bench.take_down(edit self) { @settle(@without_lamp(@chosen)) }

pub fn Bench.clear(edit self) {
  @settle(Rig(@plan.lamps.size))
  @choose(0)
}

pub fn Bench.undo(edit self) {
  @history.undo(edit @rig)
  @is_nudging = false
}

pub fn Bench.redo(edit self) {
  @history.redo(edit @rig)
  @is_nudging = false
}
