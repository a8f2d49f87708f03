// The sentences that describe a district's state.
import ../paint/colors
import ../play/hints { Hint }
import ../rules/rig { Rig }

// Poles are lettered from A, in reading order.
pub fn pole_name(pole: Size) -> Text { "{Char(u8(65 + pole % 26))}" }

pub fn lamp_place(rig: Rig, lamp: Size) -> Text {
  match rig.mounts[lamp] {
    some(mount) => "Pole {pole_name(mount.pole)}, facing {mount.aim}°"
    none => "In the tray"
  }
}

pub fn pole_holds(rig: Rig, pole: Size) -> Text {
  match rig.lamp_on(pole) {
    some(lamp) => "Holds lamp {lamp + 1}"
    none => "Empty"
  }
}

pub fn patches_left(count: Size) -> Text {
  if count == 0 { "No dark patches" } else { count.with_noun("dark patch", "dark patches") }
}

// What to try next, for someone who hasn't won yet.
pub fn advice(rig: Rig) -> Str {
  hung = rig.mounts.count(mount => mount is not none)
  if hung == 0 {
    "Tap a lettered pole to hang a lamp on it, or drag one there from the tray."
  } else if hung < rig.mounts.size {
    "Drag a beam to swing it. No lamp can light its own back, so hang the next where it can see it."
  } else {
    "Swing the beams until the blue rings are gone. If one won't go, drag a lamp to another pole."
  }
}

pub fn hint(given: Hint) -> Text {
  lamp = "{colors.of_lamp(given.lamp).name} {given.wedge.spread}° lamp"
  aim = if given.gives_aim { ", facing {given.wedge.aim}°" } else { "" }
  "One way to light it has the {lamp} on pole {pole_name(given.pole)}{aim}. It's marked in chalk."
}
