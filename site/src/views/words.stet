// The sentences that describe a district's state.
import ../rules/rig { Rig }

// Poles are lettered from A, in reading order.
pub fn pole_name(pole: Size) -> Text { "{Char(u8(65 + pole % 26))}" }

pub fn lamp_place(rig: Rig, lamp: Size) -> Text {
  match rig.mounts[lamp] {
    some(mount) => "Pole {pole_name(mount.pole)}, facing {mount.aim}°"
    none => "In the van"
  }
}

pub fn pole_holds(rig: Rig, pole: Size) -> Text {
  match rig.lamp_on(pole) {
    some(lamp) => "Holds lamp {lamp + 1}"
    none => "Empty"
  }
}

pub fn patches_left(count: Size) -> Text {
  if count == 0 { "No dark patches" } else { count.with_noun("dark patch", "dark patches") }
}
