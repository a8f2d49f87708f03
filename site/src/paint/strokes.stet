// Small helpers for drawing on a canvas in meters.
import browser
import math { tau }
import ../shapes/polygon { Edge }
import ../shapes/vector { Vector }

pub type Pen = CanvasRenderingContext2D

pub fn outline(pen: Pen, corners: [Vector]) {
  pen.begin_path()
  for corner in corners { pen.line_to(corner.x, corner.y) }
  pen.close_path()
}

pub fn circle(pen: Pen, middle: Vector, radius: F64) {
  pen.begin_path()
  pen.arc(middle.x, middle.y, radius, 0, tau)
}

pub fn lines(pen: Pen, edges: [Edge]) {
  pen.begin_path()
  for edge in edges {
    pen.move_to(edge.start.x, edge.start.y)
    pen.line_to(edge.end.x, edge.end.y)
  }
}

pub fn fill(pen: Pen, color: Str) {
  pen.fill_style = color
  pen.fill()
}

pub fn stroke(pen: Pen, color: Str, width: F64) {
  pen.stroke_style = color
  pen.line_width = width
  pen.stroke()
}

// Gives whatever is drawn next a halo. The canvas measures that in pixels, whatever the pen's
// scale.
pub fn glow(pen: Pen, color: Str, meters: F64) {
  scale = pen.get_transform()
  pen.shadow_color = color
  pen.shadow_blur = meters * scale.a.hypot(scale.b)
}

// A canvas that isn't on the page, for the parts of a picture that seldom change.
pub fn blank_layer(width: Int, height: Int) -> Pen? {
  canvas = try document.create_element("canvas").as<HTMLCanvasElement>()
  canvas.width = width
  canvas.height = height
  canvas.get_context("2d")
}

// Copies a layer pixel for pixel, whatever the pen's scale.
pub fn stamp(pen: Pen, layer: Pen) {
  pen.save()
  pen.reset_transform()
  pen.draw_image(layer.canvas, 0, 0)
  pen.restore()
}
