// What's drawn over the district to guide the player.
import browser
import ../rules/darkness { Patch }
import ../rules/paving
import ../shapes/vector { Vector }
import ./strokes { Pen, circle, stroke }

// No lamp has this color, so a ring stands out against any beam.
const ring_color = "#6ff4ff"
const dot_size = 0.5

// Each stone of a patch gets a dot, which shows how far the patch reaches beyond its ring.
pub fn dark_stones(pen: Pen, patches: [Patch]) {
  pen.fill_style = "rgb(111 244 255 / 0.36)"
  for patch in patches {
    for stone in patch.stones {
      corner = Vector.of(paving.middle_of(stone)) - dot_size / 2.0
      pen.fill_rect(corner.x, corner.y, dot_size, dot_size)
    }
  }
}

pub fn rings(pen: Pen, patches: [Patch]) {
  for patch in patches {
    circle(pen, Vector.of(patch.ring.middle), F64(patch.ring.radius))
    stroke(pen, "rgb(3 8 20 / 0.7)", 1.7)
    stroke(pen, ring_color, 0.8)
  }
}
