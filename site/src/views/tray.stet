// The list of a district's lamps.
import ../paint/colors
import ../rules/rig { Rig }
import ../rules/wedge { Spread }
import ../shapes/vector { Vector }
import ./words

// `on.lift` is for a pointer's press, which may become a drag, and `on.pick` is for the keyboard.
pub view Tray(
  lamps: [Spread],
  rig: Rig,
  chosen: Size,
  on.lift: (Size, PointerEvent),
  on.pick: Size,
) {
  <div class="tray" role="group" aria-label="Lamps">
    for lamp, spread in lamps key lamp {
      <button
        class="plain lamp"
        class.spare={rig.mounts[lamp] is none}
        style.color={colors.of_lamp(lamp).hex}
        aria-label="Lamp {lamp + 1}, {spread}°"
        aria-description={words.lamp_place(rig, lamp)}
        aria-pressed={lamp == chosen}
        on.pointerdown={if event.button == 0 { on.lift((lamp, event)) }}
        // With a handler for moves too, the button keeps the pointer until it's let go, wherever
        // that is. The moves themselves bubble up to the screen, which follows the drag.
        on.pointermove={}
        on.click={if event.click_count == 0 { on.pick(lamp) }}
      >
        <WedgeIcon spread={spread}/>
        <strong>"{spread}°"</strong>
        <small>
          if rig.mounts[lamp] is some(mount) {
            "Pole {words.pole_name(mount.pole)}"
          } else {
            "Spare"
          }
        </small>
      </button>
    }
  </div>
}

pub view WedgeIcon(spread: Spread) {
  edge = Vector.along(F64(spread) / 2.0) * 28.0

  <svg viewBox="-22 -30 44 34" aria-hidden="true">
    <path d="M 0 0 L {-edge.x} {edge.y} A 28 28 0 0 1 {edge.x} {edge.y} Z" fill="currentColor"/>
    <circle r="3" fill="#fffaf0"/>
  </svg>
}
