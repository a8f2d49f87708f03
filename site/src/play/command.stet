// What a button or a key can do.
import widgets/shortcuts
import ./bench { Bench }

pub table Command | label: Str                  | keys: Str {
  turn_left       | "Turn counterclockwise"     | "left"
  turn_right      | "Turn clockwise"            | "right"
  swing_left      | "Turn 10° counterclockwise" | "shift+left"
  swing_right     | "Turn 10° clockwise"        | "shift+right"
  next_lamp       | "Choose the next lamp"      | "n"
  take_down       | "Take down"                 | "backspace"
  undo            | "Undo"                      | "mod+z"
  redo            | "Redo"                      | "mod+shift+z"
  clear           | "Take all down"             | ""
  look_closer     | "Look closer"               | "z"
}

pub const all_shortcuts: List<shortcuts.Command<Command>> =
  Command.all.map(it => { shortcuts.Command { id: it, label: it.label, keys: it.keys } })

// Look closer is also disabled by a win, which the bench doesn't judge.
pub fn Command.can_run(self, bench: Bench) -> Bool {
  match self {
    :turn_left | :turn_right | :swing_left | :swing_right | :take_down => {
      bench.rig.mounts[bench.chosen] is not none
    }
    :next_lamp | :look_closer => true
    :undo => bench.can_undo()
    :redo => bench.can_redo()
    :clear => bench.rig.mounts.any(mount => mount is not none)
  }
}

pub fn Command.run(self, edit bench: Bench) {
  match self {
    :turn_left => bench.nudge(-1)
    :turn_right => bench.nudge(1)
    :swing_left => bench.nudge(-10)
    :swing_right => bench.nudge(10)
    :next_lamp => bench.choose((bench.chosen + 1) % bench.plan.lamps.size, is_picked: true)
    :take_down => bench.take_down()
    :undo => bench.undo()
    :redo => bench.redo()
    :clear => bench.clear()
    :look_closer => panic("Look closer changes the view, so it's run on the session")
  }
}
