// The beams, the lamps that throw them, and the poles.
import browser
import ../play/grip { knob_distance, knob_of }
import ../rules/geometry { Point }
import ../rules/plan { Plan }
import ../rules/rig { Rig }
import ../rules/wedge { Wedge }
import ../shapes/beam
import ../shapes/polygon { Polygon }
import ../shapes/vector { Vector }
import ./colors { LampColor }
import ./strokes { Pen, circle, fill, lines, outline, stroke }

pub fn beams(pen: Pen, plan: Plan, rig: Rig) {
  for lamp in 0..plan.lamps.size {
    wedge = plan.wedge_of(rig, lamp) else continue
    shine(pen, plan, wedge, colors.of_lamp(lamp))
  }
}

// A beam fades a little with distance, but stays plainly lit to its very end.
pub fn shine(pen: Pen, plan: Plan, wedge: Wedge, color: LampColor) {
  light = beam.cast(plan.buildings, wedge)
  glow = pen.create_radial_gradient(light.tip.x, light.tip.y, 0, light.tip.x, light.tip.y, 190)
  glow.add_color_stop(0, "rgb(255 252 240)")
  glow.add_color_stop(0.07, color.faded(0.98))
  glow.add_color_stop(0.4, color.faded(0.74))
  glow.add_color_stop(1, color.faded(0.56))

  pen.save()
  outline(pen, Polygon.whole_district().corners)
  pen.clip()
  pen.global_composite_operation = :screen
  outline(pen, [light.tip] + light.rim)
  pen.fill_style = glow
  pen.fill()

  // A wall's glow keeps inside the beam, so that only ground that's lit looks lit.
  pen.clip()
  lines(pen, light.lit_walls)
  stroke(pen, color.faded(0.85), 1.5)
  pen.restore()
}

pub fn pole(pen: Pen, point: Point) {
  circle(pen, Vector.of(point), 3.9)
  fill(pen, "#0b0f1e")
  stroke(pen, "#aab6d8", 0.6)
}

// A lamp is a dark disk with a bright slice, which is as wide as its wedge. Its middle is left dark
// for the pole's letter.
pub fn lamp(pen: Pen, wedge: Wedge, color: LampColor) {
  tip = Vector.of(wedge.tip)
  circle(pen, tip, 4.2)
  fill(pen, "#0b0f1e")
  stroke(pen, color.hex, 0.8)

  pen.begin_path()
  pen.move_to(tip.x, tip.y)
  arc_across(pen, wedge, 4.6)
  fill(pen, "#fffaf0")
  circle(pen, tip, 3.0)
  fill(pen, "#0b0f1e")
}

// The chosen lamp has a halo, and a knob that shows that its beam can be swung.
pub fn handle(pen: Pen, wedge: Wedge, color: LampColor) {
  circle(pen, Vector.of(wedge.tip), 5.6)
  stroke(pen, "#fffaf0", 0.5)

  pen.begin_path()
  arc_across(pen, wedge, knob_distance)
  stroke(pen, "rgb(11 15 30 / 0.75)", 0.6)
  circle(pen, knob_of(wedge), 2.2)
  fill(pen, color.hex)
  stroke(pen, "#0b0f1e", 0.7)
}

// The canvas measures its angles from the east, and not from the north.
fn arc_across(pen: Pen, wedge: Wedge, radius: F64) {
  start = F64(wedge.left_edge() - 90).to_radians()
  pen.arc(wedge.tip.x, wedge.tip.y, radius, start, start + F64(wedge.spread).to_radians())
}
