// Reads the keys that are pressed while a district is played.
import widgets/shortcuts
import ../play/command { Command, all_shortcuts }

pub helper keyboard(on.escape, on.run: Command) {
  var listener = shortcuts.Listener()

  pub fn press(event: KeyEvent) {
    if event.key == "Escape" { on.escape() }
    pressed = @listener.press(event, all_shortcuts) else return

    // A key that's held goes on turning a lamp, but mustn't make the view flicker in and out.
    if pressed != :look_closer or not event.repeat { on.run(pressed) }
  }
}
