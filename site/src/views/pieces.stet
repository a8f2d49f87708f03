// The elements that lie over the district's picture.
import ../paint/colors
import ../play/frame { Frame }
import ../rules/plan { Plan }
import ../rules/rig { Rig }
import ../rules/wedge { Spread }
import ../shapes/vector { Vector }
import ./stage { Pinned }
import ./tray { WedgeIcon }
import ./words

// A pointer's presses are left to the stage, so these buttons only act for a keyboard.
pub view Poles(plan: Plan, rig: Rig, frame: Frame, on.use: Size) {
  <div class="poles" class.close={frame is :close(_)} style.--zoom={frame.zoom()}>
    for pole, point in plan.poles key pole {
      if frame.hides(Vector.of(point)) { continue }
      <Pinned at={Vector.of(point)} frame={frame}>
        <button
          class="plain pole"
          aria-label="Pole {words.pole_name(pole)}"
          aria-description={words.pole_holds(rig, pole)}
          on.click={if event.click_count == 0 { on.use(pole) }}
        >
          {words.pole_name(pole)}
        </button>
      </Pinned>
    }
  </div>
}

pub view CarriedLamp(lamp: Size, spread: Spread, at: Vector, frame: Frame) {
  <Pinned at={at} frame={frame}>
    <div class="carried" style.color={colors.of_lamp(lamp).hex}><WedgeIcon spread={spread}/></div>
  </Pinned>
}
