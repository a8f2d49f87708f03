// What a button or a key can do to the bench.
import widgets/shortcuts
import ./bench { Bench }

pub table Command | label: Str                  | keys: Str {
  turn_left       | "Turn counterclockwise"     | "left"
  turn_right      | "Turn clockwise"            | "right"
  swing_left      | "Turn 10° counterclockwise" | "shift+left"
  swing_right     | "Turn 10° clockwise"        | "shift+right"
  next_lamp       | "Choose the next lamp"      | "n"
  take_down       | "Take down"                 | "backspace"
  undo            | "Undo"                      | "mod+z"
  redo            | "Redo"                      | "mod+shift+z"
  clear           | "Take all down"             | ""
}

// Looking closer has a key too, but does nothing to the bench.
pub type Shortcut = run(Command) | look_closer

pub const all_shortcuts: List<shortcuts.Command<Shortcut>> = Command.all.map(it => {
  shortcuts.Command { id: Shortcut.run(it), label: it.label, keys: it.keys }
}) + [shortcuts.Command { id: Shortcut.look_closer, label: "Look closer", keys: "z" }]

pub fn Command.can_run(self, bench: Bench) -> Bool {
  match self {
    :turn_left | :turn_right | :swing_left | :swing_right | :take_down => {
      bench.rig.mounts[bench.chosen] is not none
    }
    :next_lamp => true
    :undo => bench.can_undo()
    :redo => bench.can_redo()
    :clear => bench.rig.mounts.any(mount => mount is not none)
  }
}

pub fn Command.run(self, edit bench: Bench) {
  match self {
    :turn_left => bench.nudge(-1)
    :turn_right => bench.nudge(1)
    :swing_left => bench.nudge(-10)
    :swing_right => bench.nudge(10)
    :next_lamp => bench.choose((bench.chosen + 1) % bench.plan.lamps.size, is_picked: true)
    :take_down => bench.take_down()
    :undo => bench.undo()
    :redo => bench.redo()
    :clear => bench.clear()
  }
}
