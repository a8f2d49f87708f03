// The streets and the houses, which are the same whatever the lamps do.
import browser
import ../rules/geometry { Building, side }
import ../rules/paving { stone_size }
import ../shapes/polygon { Edge, Polygon }
import ../shapes/roofs { Roof }
import ../shapes/vector { Vector }
import ./strokes { Pen, fill, glow, lines, outline, stroke }

pub fn ground(pen: Pen) {
  pen.fill_style = "#05070f"
  pen.fill_rect(0, 0, side, side)
}

// The joints are dark, and are drawn over the light, so that they only show where it falls.
pub fn paving(pen: Pen) {
  var joints = List<Edge>()
  for at in 0..side by stone_size {
    joints.push(Edge { start: Vector { x: F64(at) }, end: Vector { x: F64(at), y: F64(side) } })
    joints.push(Edge { start: Vector { y: F64(at) }, end: Vector { x: F64(side), y: F64(at) } })
  }

  lines(pen, joints)
  stroke(pen, "rgb(5 7 15 / 0.16)", 0.22)
}

// Returns the skylights, so that they can be lit later.
pub fn houses(pen: Pen, buildings: [Building]) -> List<Edge> {
  var skylights = List<Edge>()
  pen.line_join = :round
  for building in buildings {
    outline(pen, Polygon.of(building).corners)
    fill(pen, "#1a2138")
    for roof in roofs.of(building) {
      draw_roof(pen, roof)
      skylights.extend(roof.skylights)
    }
  }

  skylights
}

fn draw_roof(pen: Pen, roof: Roof) {
  for slope in roof.slopes {
    lightness = 19.0 + 4.0 * roof.tint + 5.5 * slope.moonlight
    outline(pen, slope.outline.corners)
    fill(pen, "hsl({214.0 + 26.0 * roof.tint} 27% {lightness}%)")
  }

  outline(pen, roof.outline.corners)
  stroke(pen, "#0d1120", 0.35)
  lines(pen, roof.skylights)
  stroke(pen, "#10152a", 1.2)
}

// As `power` goes from 0 to 1, the streets flare up, and then settle to a warm glow.
pub fn street_glow(pen: Pen, power: F64) {
  pen.save()
  pen.global_composite_operation = :screen
  pen.fill_style = "rgb(255 176 80 / {0.3 * power + 1.8 * power * (1.0 - power)})"
  pen.fill_rect(0, 0, side, side)
  pen.restore()
}

// As `power` goes from 0 to 1, the windows come on in a wave that spreads from the middle.
pub fn windows(pen: Pen, skylights: [Edge], power: F64) {
  middle = Polygon.whole_district().middle()
  pen.save()
  lines(pen, skylights.filter(pane => (pane.start - middle).length() < 145.0 * power))
  glow(pen, "#ff9a2e", 3.0)

  // The second stroke doubles the glow.
  stroke(pen, "#ffb648", 1.5)
  stroke(pen, "#ffe9b0", 1.1)
  pen.restore()
}
