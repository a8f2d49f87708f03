// A bench, with the part of it that's in view, and the drag that may be under way on it. Only one
// pointer is heeded at a time.
import ../rules/darkness
import ../rules/rig { Rig }
import ../shapes/vector { Vector }
import ./bench { Bench }
import ./frame { Frame }
import ./grip { Grip, Pointer }

pub type Session {
  pub readonly bench: Bench,
  pub readonly frame: Frame = :whole,
  grip: Grip? = none,
}

pub fn Session.new(take bench: Bench) -> Session { Session { bench } }

// The lamps as they're to be drawn, which follows a drag.
pub fn Session.rig(self) -> Rig { @grip?.rig else @bench.rig }

pub fn Session.is_dragging(self) -> Bool { @grip is not none }

// The lamp that's being carried between poles, and where it is.
pub fn Session.in_the_air(self) -> (Size, Vector)? {
  grip = try @grip
  if grip.is_in_the_air(@bench) { (grip.lamp, grip.pointer.at) } else { none }
}

pub fn Session.press_district(edit self, pointer: Pointer) {
  if @is_dragging() { return }
  @grip = Grip.in_district(@bench, pointer)
  if @grip is some(grip) { @bench.choose(grip.lamp) }
}

pub fn Session.press_tray(edit self, lamp: Size, pointer: Pointer) {
  if @is_dragging() { return }
  @grip = Grip.in_tray(@bench, lamp, pointer)
  @bench.choose(lamp, is_picked: true)
}

pub fn Session.move(edit self, pointer: Pointer) {
  if edit @grip is some(grip) and grip.pointer.id == pointer.id { grip.move_to(@bench, pointer.at) }
}

pub fn Session.release(edit self, pointer_id: Int) {
  if @grip?.pointer.id != pointer_id { return }
  if @grip.take() is some(grip) { grip.let_go(edit @bench) }
}

// The browser has taken this pointer over, as it does a finger that starts to scroll.
pub fn Session.lose_pointer(edit self, pointer_id: Int) {
  if @grip?.pointer.id == pointer_id { @cancel() }
}

pub fn Session.cancel(edit self) { @grip = none }

// The patches are those of the lamps as they were last let go, since a drag is about to be given
// up. While those win there are none, and the view stays whole.
pub fn Session.toggle_close_view(edit self) {
  claim identical(@bench, old @bench)
  claim if old @frame is :whole {
    @frame == Frame.on_smallest(darkness.patches(@bench.plan, @bench.rig))
  } else {
    @frame is :whole
  }

  claim @frame == old @frame or not @is_dragging()

  if @frame is :close(_) { return @show_whole() }
  @show(Frame.on_smallest(darkness.patches(@bench.plan, @bench.rig)))
}

pub fn Session.show_whole(edit self) {
  claim identical(@bench, old @bench) and @frame is :whole
  claim if old @frame is :whole { identical(self, old self) } else { not @is_dragging() }

  @show(:whole)
}

// A drag can't outlast a change of view, which puts other ground under its pointer.
fn Session.show(edit self, frame: Frame) {
  if frame != @frame { (@frame, @grip) = (frame, none) }
}

// Any other change ends the drag first, which would otherwise overwrite it on being let go.
pub fn Session.interrupt(edit self) -> edit Bench {
  @grip = none
  @bench
}
