// The picture of a district that's being played.
import browser
import ../play/chalk { Chalk }
import ../play/edge_marks { EdgeMark }
import ../play/frame { Frame, margin }
import ../rules/darkness { Patch }
import ../rules/plan { Plan }
import ../rules/rig { Rig }
import ../shapes/polygon { Edge, Polygon }
import ./annotations
import ./colors
import ./lights
import ./strokes { Pen, blank_layer, outline, stamp, stroke }
import ./scenery

// All that changes while a district is played. `power` rises from 0 to 1 once it's won.
pub data Scene {
  rig: Rig,
  chosen: Size,
  patches: List<Patch>,
  edge_marks: List<EdgeMark>,
  chalk: List<Chalk>,
  power: F64,
}

// The paving and the houses are drawn once for each view, and laid over the light in every picture.
pub type Overlay {
  pub readonly pixels: Int,
  pub readonly frame: Frame,
  layer: Pen,
  skylights: List<Edge>,
}

fn scale_to_meters(pen: Pen, frame: Frame) {
  (scale, corner) = (F64(pen.canvas.width) / frame.span(), frame.corner())
  pen.set_transform(scale, 0, 0, scale, -corner.x * scale, -corner.y * scale)
}

pub fn Overlay.of(plan: Plan, pixels: Int, frame: Frame) -> Overlay? {
  layer = try blank_layer(pixels, pixels)
  scale_to_meters(layer, frame)
  scenery.paving(layer)
  skylights = scenery.houses(layer, plan.buildings)
  outline(layer, Polygon.whole_district().corners)
  stroke(layer, "#39446e", 0.4)
  Overlay { pixels, frame, layer, skylights }
}

pub fn draw(pen: Pen, overlay: Overlay, plan: Plan, scene: Scene) {
  scale_to_meters(pen, overlay.frame)
  pen.clear_rect(-margin, -margin, Frame.whole.span(), Frame.whole.span())
  scenery.ground(pen)
  lights.beams(pen, plan, scene.rig)
  if scene.power > 0.0 { scenery.street_glow(pen, scene.power) }
  stamp(pen, overlay.layer)
  if scene.power > 0.0 { scenery.windows(pen, overlay.skylights, scene.power) }
  annotations.dots(pen, scene.patches)
  for piece in scene.chalk { annotations.chalk(pen, plan, piece) }

  for pole in plan.poles { lights.pole(pen, pole) }
  if plan.wedge_of(scene.rig, scene.chosen) is some(wedge) {
    lights.handle(pen, wedge, colors.of_lamp(scene.chosen))
  }

  for lamp in 0..plan.lamps.size {
    wedge = plan.wedge_of(scene.rig, lamp) else continue
    lights.lamp(pen, wedge, colors.of_lamp(lamp))
  }

  annotations.rings(pen, scene.patches)
  for mark in scene.edge_marks { annotations.edge_mark(pen, mark) }
}
