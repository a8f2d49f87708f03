// Reads the keys that are pressed while a district is played.
import widgets/shortcuts
import ../play/command { Command }

pub helper keyboard(on.escape, on.run: Command, on.look_closer) {
  var listener = shortcuts.Listener()

  pub fn press(event: KeyEvent) {
    if event.key == "Escape" { on.escape() }
    shortcut = @listener.press(event, command.all_shortcuts) else return
    match shortcut {
      :run(chosen) => on.run(chosen)
      :look_closer => if not event.repeat { on.look_closer() }
    }
  }
}
