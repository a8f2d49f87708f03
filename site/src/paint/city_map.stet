// The picture of the whole city. Each lit district glows with the very lamps that won it.
import browser
import ../city/grid { are_side_by_side }
import ../city/lots { Lot }
import ../rules/geometry { side }
import ../shapes/polygon { Edge, Polygon }
import ../shapes/townscape
import ../shapes/vector { Vector }
import ./lights
import ./scenery
import ./strokes { Pen, circle, fill, glow, lines, outline, stroke }

// A lit district's power reaches the houses that are this many meters from its middle.
const power_reach = 185.0

pub fn draw(pen: Pen, all: [Lot]) {
  scale = F64(pen.canvas.width) / townscape.width
  pen.reset()
  pen.scale(scale, scale)

  glowing = all.filter(lot => lot.is_lit()).map(lot => townscape.middle_of(lot.number))
  outskirts(pen, lots.extent(all), glowing)
  river(pen)
  fade_edges(pen, townscape.height(lots.extent(all)))
  for lot in all { roads(pen, lot, all) }
  for lot in all {
    if lot.is_lit() { sky_glow(pen, lot) }
  }

  for lot in all { district(pen, lot) }
}

fn outskirts(pen: Pen, district_count: Size, glowing: [Vector]) {
  for index, block in townscape.blocks(district_count) {
    outline(pen, block.corners)
    fill(pen, "hsl({218 + index * 7 % 20} 28% {13 + index * 5 % 6}%)")

    spot = block.middle()
    if index % 3 > 0 and glowing.any(middle => (middle - spot).length() < power_reach) {
      circle(pen, spot, 1.1)
      fill(pen, "#ffd37a")
    }
  }
}

fn river(pen: Pen) {
  pen.begin_path()
  for x in -20..1100 by 10 {
    spot = townscape.river_at(F64(x))
    pen.line_to(spot.x, spot.y)
  }

  stroke(pen, "#242d4c", 47.0)
  stroke(pen, "#0c2140", 43.0)

  ripples = List.filled_by(90, i => {
    x = F64(i * 61 % 1040)
    drift = Vector { y: F64(i * 13 % 33 - 16) }
    Edge {
      start: townscape.river_at(x) + drift,
      end: townscape.river_at(x + F64(8 + i % 14)) + drift,
    }
  })

  lines(pen, ripples)
  stroke(pen, "rgb(130 180 255 / 0.22)", 0.9)
}

// The city has no edge, and just trails off into the night.
fn fade_edges(pen: Pen, height: F64) {
  pen.save()
  pen.global_composite_operation = :destination_in
  for (east, south) in [(townscape.width, 0.0), (0.0, height)] {
    veil = pen.create_linear_gradient(0, 0, east, south)
    rim = 55.0 / (east + south)
    for (at, color) in [(0.0, "#0000"), (rim, "#000"), (1.0 - rim, "#000"), (1.0, "#0000")] {
      veil.add_color_stop(at, color)
    }

    pen.fill_style = veil
    pen.fill_rect(0, 0, townscape.width, height)
  }

  pen.restore()
}

// A road joins each pair of neighbors, and its lights come on when either of them is lit.
fn roads(pen: Pen, lot: Lot, all: [Lot]) {
  for other in all {
    if other.number > lot.number or not are_side_by_side(lot.number, other.number) { continue }
    road = Edge { start: townscape.middle_of(lot.number), end: townscape.middle_of(other.number) }
    lines(pen, [road])
    stroke(pen, "#2a3354", 13.0)
    stroke(pen, "#0a0e1c", 10.0)
    street_lights(pen, lot.is_lit() or other.is_lit())
  }
}

// Strings lights along the pen's path.
fn street_lights(pen: Pen, are_on: Bool) {
  pen.save()
  pen.line_cap = :round
  pen.set_line_dash([0.01, 8.0])
  if are_on { stroke(pen, "rgb(255 170 60 / 0.25)", 7.0) }
  stroke(pen, if are_on { "#ffe3a0" } else { "#2f3859" }, 2.2)
  pen.restore()
}

// Saves the pen, and moves it so that it draws in one district's own meters.
fn enter(pen: Pen, lot: Lot) {
  middle = townscape.middle_of(lot.number)
  pen.save()
  pen.translate(middle.x, middle.y)
  pen.rotate(townscape.tilt_of(lot.number).to_radians())
  pen.translate(-side / 2, -side / 2)
}

fn sky_glow(pen: Pen, lot: Lot) {
  enter(pen, lot)
  glow(pen, "rgb(255 140 50 / 0.85)", 42.0)
  scenery.ground(pen)
  pen.restore()
}

fn district(pen: Pen, lot: Lot) {
  plan = lot.district.plan
  enter(pen, lot)
  pen.begin_path()
  pen.round_rect(-4, -4, side + 8, side + 8, 6)
  stroke(pen, if lot.is_lit() { "#3a2815" } else { "#0a0e1c" }, 9.0)
  street_lights(pen, lot.is_lit())

  scenery.ground(pen)
  if lot.supply is :lit(rig) {
    lights.beams(pen, plan, rig)
    scenery.street_glow(pen, 1.0)
  }

  skylights = scenery.houses(pen, plan.buildings)
  if lot.is_lit() { scenery.windows(pen, skylights, 1.0) }
  if lot.supply == :cut_off {
    outline(pen, Polygon.whole_district().corners)
    fill(pen, "rgb(12 17 38 / 0.3)")
  }

  pen.restore()
}
