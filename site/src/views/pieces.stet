// The elements that lie over the district's picture.
import ../paint/colors
import ../play/edge_marks { EdgeMark }
import ../play/frame { Frame }
import ../rules/plan { Plan }
import ../rules/rig { Rig }
import ../rules/wedge { Spread }
import ../shapes/vector { Vector }
import ./stage { Pinned }
import ./tray { WedgeIcon }
import ./words

// A pointer's presses are left to the stage, so these buttons only act for a keyboard.
pub view Poles(plan: Plan, rig: Rig, frame: Frame, on.use: Size) {
  <div class="poles" class.close={frame is :close(_)} style.--zoom={frame.zoom()}>
    for pole, point in plan.poles key pole {
      if frame.hides(Vector.of(point)) { continue }
      <Pinned at={Vector.of(point)} frame={frame}>
        <button
          class="plain pole"
          aria-label="Pole {words.pole_name(pole)}"
          aria-description={words.pole_holds(rig, pole)}
          on.click={if event.click_count == 0 { on.use(pole) }}
        >
          {words.pole_name(pole)}
        </button>
      </Pinned>
    }
  </div>
}

// The edge marks themselves are on the canvas. A screen reader has the meter's count.
pub view PatchCounts(edge_marks: [EdgeMark], frame: Frame) {
  <div class="patch-counts" aria-hidden="true">
    for i, mark in edge_marks key i {
      if mark.rings.size == 1 { continue }
      <Pinned at={mark.at} frame={frame}><b class="patch-count">{mark.rings.size}</b></Pinned>
    }
  </div>
}

pub view CarriedLamp(lamp: Size, spread: Spread, at: Vector, frame: Frame) {
  <Pinned at={at} frame={frame}>
    <div class="carried" style.color={colors.of_lamp(lamp).hex}><WedgeIcon spread={spread}/></div>
  </Pinned>
}
