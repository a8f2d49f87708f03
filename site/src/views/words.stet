// The sentences that describe a district's state.
import ../hints/guide { Guide, Step }
import ../paint/colors
import ../play/chalk
import ../rules/rig { Rig }

// Poles are lettered from A, in reading order.
pub fn pole_name(pole: Size) -> Text { "{Char(u8(65 + pole % 26))}" }

pub fn lamp_place(rig: Rig, lamp: Size) -> Text {
  match rig.mounts[lamp] {
    some(mount) => "Pole {pole_name(mount.pole)}, facing {mount.aim}°"
    none => "In the tray"
  }
}

pub fn pole_holds(rig: Rig, pole: Size) -> Text {
  match rig.lamp_on(pole) {
    some(lamp) => "Holds lamp {lamp + 1}"
    none => "Empty"
  }
}

pub fn patches_left(count: Size) -> Text {
  if count == 0 { "No dark patches" } else { count.with_noun("dark patch", "dark patches") }
}

// What to try next, for someone who hasn't won yet.
pub fn advice(rig: Rig) -> Str {
  hung = rig.mounts.count(mount => mount is not none)
  if hung == 0 {
    "Tap a lettered pole to hang a lamp on it, or drag one there from the tray."
  } else if hung < rig.mounts.size {
    "Drag a beam to swing it. No lamp can light its own back, so hang the next where it can see it."
  } else {
    "Swing the beams until the blue rings are gone. If one won't go, drag a lamp to another pole."
  }
}

// The latest step that's still to do, or else the verdict.
pub fn hint(so_far: Guide?) -> Text? {
  guide = try so_far
  if guide.chalked_steps.last() is some(step) { return instruction(guide, step) }
  if try guide.verdict { "These poles can win" } else { "No turning can win from these poles" }
}

fn instruction(guide: Guide, step: Step) -> Text {
  piece = chalk.for_lamp(guide, step.lamp, step.gives_aim)
  (lamp, pole) = (lamp_name(guide, step.lamp), "pole {pole_name(piece.pole)}")
  if step.gives_aim {
    return "Turn the {lamp} on {pole} to face {piece.wedge.aim}°, as chalked."
  }

  holder = guide.in_the_way_of(step.lamp) else return "Hang the {lamp} on {pole}, as chalked."
  other = lamp_name(guide, holder)
  if guide.trades_with(step.lamp) is none {
    return "Drag the {lamp} to {pole}, in place of the {other}."
  }

  "Drag the {lamp} onto the {other} on {pole}, so that they trade poles."
}

fn lamp_name(guide: Guide, lamp: Size) -> Text {
  "{colors.of_lamp(lamp).name} {guide.plan.lamps[lamp]}° lamp"
}
