// Reads the district's canvas back, and holds it to the rules.
import test_tabs { BrowserTab, css }
import ../city/atlas
import ../play/edge_marks
import ../rules/darkness
import ../rules/geometry { Point }
import ../rules/paving { middle_of }
import ../rules/samples { at }
import ../rules/wedge { bearing }
import ../shapes/vector { Vector }
import ../testing/cases { Case }
import ../testing/opening { Device, open_case }
import ../testing/picture { Picture, board, close_view, meters, wait_for_paint, whole_view }
import ../testing/player { hang, look_closer, meter }
import ./probes { Look, is_plainly, shadow_of }

with test_tabs

// A dot is half a meter wide, so this takes a screen with small pixels.
const sharp = Device { window: (900, 540), pixel_ratio: 3.0 }

fn look_at(picture: Picture, point: Point) -> Look {
  color = picture.color_at(Vector.of(point))
  brightest = max(color.r, max(color.g, color.b))
  if brightest > 120 { return :lit }
  if brightest < 22 { return :bare }
  if color.g - color.r > 40 { :dotted } else { :roof }
}

// Whether a point is clear of the poles, the lamps' knobs and the rings, which are drawn over it.
fn is_uncovered(plan: Plan, rig: Rig, patches: [Patch], point: Point) -> Bool {
  for pole, tip in plan.poles {
    distance = F64(tip.squared_distance(point)).sqrt()
    if distance < 7.0 or (rig.lamp_on(pole) is not none and (distance - 16.0).abs() < 3.5) {
      return false
    }
  }

  patches.all(patch => distance_from_ring(patch, Vector.of(point)) > 1.5)
}

fn distance_from_ring(patch: Patch, spot: Vector) -> F64 {
  ((spot - Vector.of(patch.ring.middle)).length() - F64(patch.ring.radius)).abs()
}

// A sliver's stones may be too near a beam's edge to read, so it only has to show one dot.
fn expect_dotted(picture: Picture, plan: Plan, rig: Rig, patches: [Patch]) {
  for patch in patches {
    points = patch.stones.map(middle_of).filter(point => is_uncovered(plan, rig, patches, point))
    plain = points.filter(point => is_plainly(plan, rig, point, :dotted))
    for point in [plain.first(), plain.last()].filter_map(point => point) {
      expect (point, look_at(picture, point)) == (point, Look.dotted)
    }

    expect points.any(point => look_at(picture, point) == :dotted)
  }
}

// This reads a scattering of stones, and one for each building and each beam.
fn expect_ground(picture: Picture, plan: Plan, rig: Rig, patches: [Patch]) {
  points = probes.scattered().filter(point => is_uncovered(plan, rig, patches, point))
  for look in [Look.lit, :dotted, :roof] {
    for i, point in points.filter(point => is_plainly(plan, rig, point, look)) {
      if i % 40 == 0 { expect (point, look_at(picture, point)) == (point, look) }
    }
  }

  for building in plan.buildings {
    expect look_at(picture, Polygon.of(building).middle().rounded()) == :roof
  }

  for lamp in 0..plan.lamps.size {
    point =
      probes.lit_only_by(plan, rig, lamp, points) else panic("lamp {lamp} lights nothing alone")
    expect (lamp, look_at(picture, point)) == (lamp, Look.lit)
  }
}

// Returns how many patches there are.
fn expect_true_picture(tab: BrowserTab, plan: Plan, rig: Rig) -> Size {
  wait_for_paint()
  (picture, patches) = (whole_view(tab), darkness.patches(plan, rig))
  expect_ground(picture, plan, rig, patches)
  for patch in patches { picture.expect_ring(patch.ring.middle, patch.ring.radius) }
  expect_dotted(picture, plan, rig, patches)
  patches.size
}

// A district's solution, with its lamps turned right and left by turns. The angles are picked to
// leave several patches, and to leave each lamp some ground that no other lights.
fn askew(number: Size) -> Rig {
  degrees = match number {
    6 => -14
    11 => 18
    else => 14
  }

  var rig = atlas.districts[number].solution
  for lamp, mount in atlas.districts[number].solution.mounts {
    aim = mount?.aim else panic("a solution uses every lamp")
    rig.swivel(lamp, bearing(aim + (if lamp % 2 == 0 { degrees } else { -degrees })))
  }

  if number == 11 { rig.swivel(6, 180) }
  rig
}

// The Gasworks has seven patches, and one of them is just two stones.
const patch_counts = [1, 2, 5, 3, 3, 3, 4, 5, 2, 3, 7, 7]

test "every beam and building is drawn, and every patch is ringed, dotted and counted" {
  set_time_limit(3m)
  number = each(0..12)
  tab = open_case(Case { number, rig: askew(number) }, device: sharp)
  expect expect_true_picture(tab, atlas.districts[number].plan, askew(number))
    == patch_counts[number]
  expect meter(tab)[1] == patch_counts[number].with_noun("dark patch", "dark patches")
}

test "the beams, rings and dots follow a drag before it's let go" {
  set_time_limit(2m)
  var rig = askew(11)
  rig.take_down(0)
  tab = open_case(Case { number: 11, rig }, device: sharp)
  whole = whole_view(tab)

  // This hangs that lamp back on pole B, and points it at 122 degrees.
  whole.press(meters(7, 7))
  whole.move_to(meters(92, 60))
  expect expect_true_picture(tab, atlas.districts[11].plan, askew(11)) == patch_counts[11]
}

test "of seven patches, the close view is of the smallest, and is as true as the whole picture" {
  set_time_limit(2m)
  number = each(10, 11)
  (plan, rig) = (atlas.districts[number].plan, askew(number))
  patches = darkness.patches(plan, rig).sorted_by(patch => patch.stones.size)
  expect patches[0].stones.size < patches[1].stones.size

  tab = open_case(Case { number, rig }, device: sharp)
  tab.press("z")
  picture = close_view(tab, patches[0].ring.middle)
  picture.expect_ring(patches[0].ring.middle, patches[0].ring.radius)
  expect_dotted(picture, plan, rig, patches[..1])

  marks = edge_marks.of(Frame.on_smallest(patches), plan.poles, patches)
  points = probes.scattered().filter(point => {
    if marks.any(mark => (mark.at - Vector.of(point)).length() < 4.0) { return false }
    offset = Vector.of(point) - picture.corner
    0.0 < offset.x < 69.0 and 0.0 < offset.y < 69.0 and is_uncovered(plan, rig, patches, point)
  })

  for look in [Look.lit, :roof] {
    plain = points.filter(point => is_plainly(plan, rig, point, look))
    expect not plain.is_empty()
    for i, point in plain {
      if i % 5 == 0 { expect (point, look_at(picture, point)) == (point, look) }
    }
  }
}

// How many of each district's buildings cast a shadow that's wide enough to read.
const shadow_counts = [0, 4, 1, 2, 1, 3, 1, 2, 6, 5, 4, 4]

test "no light is drawn through any building of any district" {
  set_time_limit(3m)
  number = each(1..12)
  plan = atlas.districts[number].plan
  shadows =
    List.filled_by(plan.buildings.size, index => shadow_of(plan, index)).filter_map(found => found)
  expect shadows.size == shadow_counts[number]

  tab = open_case(Case { number, rig: Rig(plan.lamps.size) }, device: sharp)
  for shadow in shadows {
    hang(tab, shadow.wedge.tip, shadow.wedge.aim)
    wait_for_paint()
    picture = whole_view(tab)
    expect (shadow, look_at(picture, shadow.lit)) == (shadow, Look.lit)
    expect (shadow, look_at(picture, shadow.hidden)) == (shadow, Look.dotted)
    tab.click("Take all down")
  }
}

// Pole C's beam meets the dome's north wall at a slant, and its edge passes just below this spot.
test "a lit wall's glow doesn't make dark ground look like a beam to take hold of" {
  close = look_closer(open_case(cases.far_apart()), at(116, 61))
  close.tab.press("right")
  wait_for_paint()
  expect close.color_at(meters(107.1, 62.5)).r < 30 and close.color_at(meters(115, 62.5)).r > 230
}

test "a ring at the district's edge is a closed line, and all in view" {
  set_time_limit(2m)
  (width, height) = each((1280, 800), (390, 844))
  tab = open_case(cases.at_the_edge(), device: Device { ..sharp, window: (width, height) })
  patches = darkness.patches(atlas.districts[2].plan, cases.at_the_edge().rig)
  expect patches.size == 1 and patches[0].ring.middle.x + patches[0].ring.radius > 204
  whole_view(tab).expect_ring(patches[0].ring.middle, patches[0].ring.radius, step: 5)

  box = tab.bounding_box(board())
  expect box.x >= 0.0 and box.x + box.width <= F64(width)
  expect box.y >= 0.0 and box.y + box.height <= F64(height)
}

test "a pole that holds a lamp keeps its letter, on dark ground" {
  set_time_limit(2m)
  (width, height) = each((1280, 800), (390, 844))
  tab = open_case(cases.at_the_edge(), device: Device { ..sharp, window: (width, height) })
  expect tab.texts(css(".pole")) == ["A", "B", "C", "D", "E", "F", "G", "H", "I"]

  wait_for_paint()
  picture = whole_view(tab)
  for lamp in 0..4 {
    wedge = atlas.districts[2].plan.wedge_of(cases.at_the_edge().rig, lamp) else panic("it's hung")
    (tip, ahead) = (Vector.of(wedge.tip), Vector.along(F64(wedge.aim)))
    expect picture.color_at(tip + ahead * 2.5).r < 30
      and picture.color_at(tip + ahead * 3.8).b > 230
  }
}
