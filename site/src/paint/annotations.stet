// What's drawn over the district to help the player: dots, rings, edge marks and chalk.
import browser
import ../play/chalk { Chalk }
import ../play/edge_marks { EdgeMark }
import ../play/frame { margin }
import ../rules/darkness { Patch }
import ../rules/geometry
import ../rules/paving
import ../rules/plan { Plan }
import ../shapes/beam
import ../shapes/vector { Vector }
import ./colors
import ./strokes { Pen, circle, fill, outline, stroke }

// No lamp has this color, so a ring stands out against any beam.
const ring_color = "#6ff4ff"
const ring_edge = "rgb(3 8 20 / 0.7)"
const dot_size = 0.5

// Each stone of a patch gets a dot, which shows how far the patch reaches beyond its ring.
pub fn dots(pen: Pen, patches: [Patch]) {
  pen.fill_style = "rgb(111 244 255 / 0.36)"
  for patch in patches {
    for stone in patch.stones {
      corner = Vector.of(paving.middle_of(stone)) - dot_size / 2.0
      pen.fill_rect(corner.x, corner.y, dot_size, dot_size)
    }
  }
}

// A ring is flattened this many meters past the district's edge. That's a meter inside the whole
// picture, so all of its line shows, which reaches 0.85 meters to each side.
const ring_overhang = margin - 1.0

// The dark edges all come first, so that none cuts another ring.
pub fn rings(pen: Pen, patches: [Patch]) {
  (least, most) = (-ring_overhang, F64(geometry.side) + ring_overhang)
  for (color, width) in [(ring_edge, 1.7), (ring_color, 0.8)] {
    for patch in patches {
      outline(pen, List.filled_by(120, i => {
        spot = Vector.of(patch.ring.middle) + Vector.along(3.0 * F64(i)) * F64(patch.ring.radius)
        Vector { x: spot.x.clamp(least, most), y: spot.y.clamp(least, most) }
      }))

      stroke(pen, color, width)
    }
  }
}

// The straight sides run from the tip to where they just touch the disk.
pub fn edge_mark(pen: Pen, mark: EdgeMark) {
  tip = mark.at + Vector.along(mark.heading()) * edge_marks.tip
  (ahead, aside) =
    ((mark.heading() - 90.0).to_radians(), (edge_marks.radius / edge_marks.tip).acos())
  pen.begin_path()
  pen.move_to(tip.x, tip.y)
  pen.arc(mark.at.x, mark.at.y, edge_marks.radius, ahead + aside, ahead - aside)
  pen.close_path()
  stroke(pen, ring_edge, 0.6)
  fill(pen, ring_color)
}

// Chalk is in its lamp's color, and goes round the pole or along the edge of the light.
pub fn chalk(pen: Pen, plan: Plan, piece: Chalk) {
  if piece.gives_aim {
    light = beam.cast(plan.buildings, piece.wedge)
    outline(pen, [light.tip] + light.rim)
  } else {
    circle(pen, Vector.of(piece.wedge.tip), 7.2)
  }

  pen.save()
  pen.line_join = :round
  pen.set_line_dash([2.4, 2.1])
  stroke(pen, "rgb(3 8 20 / 0.8)", 1.6)
  stroke(pen, colors.of_lamp(piece.lamp).hex, 0.8)
  pen.restore()
}
