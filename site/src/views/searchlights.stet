// The beams that sweep over a waiting district on the map.
import browser
import ../paint/colors
import ../paint/lights
import ../paint/strokes { Pen }
import ../rules/geometry { side }
import ../rules/plan { Plan }
import ../rules/wedge { Wedge, bearing }
import ../shapes/polygon { Polygon }
import ../shapes/vector { Vector }

const pixels = 400

pub view Searchlights(plan: Plan) {
  <canvas
    key={plan}
    aria-hidden="true"
    width={pixels}
    height={pixels}
    on.mount={await sweep(element, plan)}
  ></canvas>
}

fn sweep(canvas: HTMLCanvasElement, plan: Plan) {
  pen = canvas.get_context("2d") else return
  pen.scale(pixels / side, pixels / side)
  draw(pen, plan, 0.0)
  if Window.matches_media("(prefers-reduced-motion: reduce)") { return }
  loop { draw(pen, plan, (await Window.next_frame()) / 1000.0) }
}

// The first and last poles each get a beam, and the two swing at different rates.
fn draw(pen: Pen, plan: Plan, seconds: F64) {
  pen.clear_rect(0, 0, side, side)
  for lamp, tip in [plan.poles[0], plan.poles[plan.poles.size - 1]] {
    inward = (Polygon.whole_district().middle() - Vector.of(tip)).degrees()
    swing = 32.0 * (seconds * (0.8 + 0.23 * F64(lamp))).sin()
    aim = bearing((inward + swing).round().to_int_clamped())
    lights.shine(pen, plan, Wedge { tip, aim, spread: 24 }, colors.of_lamp(lamp))
  }
}
