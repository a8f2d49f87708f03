// The list of a district's lamps.
import ../paint/colors
import ../play/bench { Bench }
import ../rules/wedge { Spread }
import ../shapes/vector { Vector }
import ./words

pub view Van(bench: Bench, on.pick: Size) {
  <div class="van" role="group" aria-label="Lamps">
    for lamp, spread in bench.plan.lamps key lamp {
      <button
        class="plain lamp"
        class.spare={bench.rig.mounts[lamp] is none}
        style.color={colors.of_lamp(lamp).hex}
        aria-label={words.lamp_name(bench, lamp)}
        aria-description={words.lamp_place(bench, lamp)}
        aria-pressed={lamp == bench.chosen}
        on.click={on.pick(lamp)}
      >
        <WedgeIcon spread={spread}/>
        <strong>"{spread}°"</strong>
        <small>
          if bench.rig.mounts[lamp] is some(mount) {
            "Pole {words.pole_name(mount.pole)}"
          } else {
            "Spare"
          }
        </small>
      </button>
    }
  </div>
}

pub view WedgeIcon(spread: Spread) {
  edge = Vector.along(F64(spread) / 2.0) * 28.0

  <svg viewBox="-22 -30 44 34" aria-hidden="true">
    <path d="M 0 0 L {-edge.x} {edge.y} A 28 28 0 0 1 {edge.x} {edge.y} Z" fill="currentColor"/>
    <circle r="3" fill="#fffaf0"/>
  </svg>
}
