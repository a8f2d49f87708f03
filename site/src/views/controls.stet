// The buttons beside the district.
import icons { Icon }
import page
import ../play/bench { Bench }
import ../play/command { Command }
import ../rules/rig { Rig }
import ../sound
import ./words

// `rig` is the one that's drawn, which differs from the bench's during a drag.
pub view LampControls(bench: Bench, rig: Rig, on.run: Command) {
  <div class="lamp-controls" role="group" aria-label="The chosen lamp">
    <CommandButton command={:turn_left} bench={bench} on.run={on.run(value)}>
      <Icon name={icons.rotate_ccw}/>
    </CommandButton>
    <output>{words.lamp_place(rig, bench.chosen)}</output>
    <CommandButton command={:turn_right} bench={bench} on.run={on.run(value)}>
      <Icon name={icons.rotate_cw}/>
    </CommandButton>
    <CommandButton command={:take_down} bench={bench} on.run={on.run(value)}>
      <Icon name={icons.arrow_down_to_line}/>
    </CommandButton>
  </div>
}

// Where the buttons above are on the screen, if they're there.
pub fn lamp_controls_box() -> page.Rect? { page.rect(".lamp-controls") }

pub view Toolbar(bench: Bench, on.run: Command, children: view()) {
  <div class="toolbar">
    <CommandButton command={:undo} bench={bench} on.run={on.run(value)}>
      <Icon name={icons.undo_2}/>
    </CommandButton>
    <CommandButton command={:redo} bench={bench} on.run={on.run(value)}>
      <Icon name={icons.redo_2}/>
    </CommandButton>
    <CommandButton command={:clear} bench={bench} on.run={on.run(value)}>
      <Icon name={icons.eraser}/>
    </CommandButton>
    children()
  </div>
}

pub view HintButton(costs_star: Bool, ...button) {
  <button
    class="hint"
    aria-label="Hint"
    aria-description={if costs_star { some("Costs this district's star") } else { none }}
    ...
  >
    <Icon name={icons.lightbulb}/>
    <span>
      "Hint " if costs_star { <small>"costs the star"</small> }
    </span>
  </button>
}

pub view LookCloserButton(is_on: Bool, ...button) {
  command = Command.look_closer

  <button
    class="look-closer"
    aria-pressed={is_on}
    aria-keyshortcuts={command.keys.upper_ascii()}
    ...
  >
    <Icon name={if is_on { icons.zoom_out } else { icons.zoom_in }}/>{command.label}
  </button>
}

pub view SoundButton() {
  label = if sound.is_muted { "Turn sound on" } else { "Turn sound off" }

  <button class="ghost icon" aria-label={label} data-tip={label} on.click={sound.toggle()}>
    <Icon name={if sound.is_muted { icons.volume_x } else { icons.volume_2 }}/>
  </button>
}

view CommandButton(command: Command, bench: Bench, on.run: Command, children: view()) {
  <button
    class="ghost icon"
    aria-label={command.label}
    data-tip={command.label}
    disabled={not command.can_run(bench)}
    on.click={on.run(command)}
  >
    children()
  </button>
}
