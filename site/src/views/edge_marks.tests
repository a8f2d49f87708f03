// Reads back the marks that point to patches outside the close view.
import random
import test_tabs { BrowserTab, css, open_tab }
import ../city/atlas
import ../rules/darkness { Patch }
import ../rules/samples { at }
import ../rules/wedge { bearing }
import ../shapes/vector { Vector }
import ../testing/cases { Case }
import ../testing/opening { open_case }
import ../testing/picture {
  Picture, board, close_span, meters, ring_color, wait_for_paint, whole_view,
}
import ../testing/player { look_closer, meter, places }

with test_tabs

// Whether a spot has the rings' color all round it, which takes more than a ring's thin line.
fn is_solid(close: Picture, spot: Vector) -> Bool {
  [0.0, 120.0, 240.0].all(degrees => {
    near = spot + Vector.along(degrees) * 0.6
    close.color_at(near) == ring_color
  })
}

// Spots that go once round a square, four meters inside its edge and under three apart.
fn round_the_edge(corner: Vector, width: F64) -> List<Vector> {
  (near, far, steps) = (4.0, width - 4.0, ((width - 8.0) / 2.6).ceil().to_int_clamped())
  List.filled_by(steps, step => near + (far - near) * F64(step) / F64(steps)).flat_map(along => {
    [(along, near), (far, along), (width - along, far), (near, width - along)].map(
      ((x, y)) => corner + Vector { x, y }
    )
  })
}

// A spot on each mark that's drawn.
fn marks(close: Picture) -> List<Vector> {
  wait_for_paint()
  var found = List<Vector>()
  for spot in round_the_edge(close.corner, close_span) {
    if found.any(other => (other - spot).length() < 4.0) { continue }
    if is_solid(close, spot) { found.push(spot) }
  }

  found
}

fn has_one_mark(close: Picture, near: Vector) -> Bool {
  marks(close) is [mark] and (mark - near).length() < 5.0
}

fn counts(tab: BrowserTab) -> List<Int> {
  tab.texts(css(".patch-count")).map(text => text.to_int() else panic("{text} isn't a count"))
}

test "a patch that's out of view keeps its mark when the last ring in sight goes" {
  set_time_limit(2m)
  tab = open_case(cases.far_apart())
  whole = whole_view(tab)
  close = look_closer(tab, at(116, 61))
  left_edge = Vector { x: 85.0, y: 63.0 }
  close.expect_ring(at(116, 61), 7)
  expect has_one_mark(close, left_edge)

  tab.click("Turn clockwise")
  expect meter(tab)[1] == "1 dark patch" and has_one_mark(close, left_edge) and counts(tab) == []
  expect close.color_at(meters(116, 54)) != ring_color

  tab.press("z")
  expect whole.looks_like_ring(meters(7, 81))
  expect not round_the_edge(close.corner, close_span).any(spot => whole.looks_like_ring(spot))
}

test "on a phone, marks along the bottom account for three patches, of which two lie one way" {
  set_time_limit(2m)
  tab = open_case(cases.case_of(3, ["B 180", "C 285", "H 100", "A 130"]))
  tab.resize(390, 844)
  close = look_closer(tab, at(166, 15))
  close.expect_ring(at(166, 15), 7)
  found = marks(close)
  expect found.size + counts(tab).sum(count => count - 1) == 3
  expect found.all(mark => mark.x < 166.0 and mark.y > 58.0)
}

const top_right = Vector { x: 136.0, y: 51.0 }

test "a mark follows a drag before it's let go, and Undo takes it away" {
  set_time_limit(2m)
  tab = open_case(cases.two_stones())
  close = look_closer(tab, at(105, 82))
  expect marks(close) == []
  close.press(meters(120, 70))
  close.move_to(meters(110, 76))
  expect places(tab)[0] == "Pole A, facing 149°" and marks(close) == []
  expect meter(tab)[1] == "No dark patches" and close.color_at(meters(105, 75)) != ring_color

  close.move_to(meters(104, 80))
  expect places(tab)[0] == "Pole A, facing 154°" and has_one_mark(close, top_right)
  close.let_go()
  expect has_one_mark(close, top_right)
  tab.click("Undo")
  expect marks(close) == []
}

test "a mark follows another tab's move" {
  set_time_limit(2m)
  close = look_closer(open_case(cases.two_stones()), at(105, 82))
  other = open_tab("/?district=5")
  whole_view(other).drag(meters(120, 70), meters(104, 80))
  expect places(close.tab)[0] == "Pole A, facing 154°" and has_one_mark(close, top_right)
}

// The mark is four meters in from the left edge, and level with the view's middle.
test "a mark's point is toward its patch, and it's large enough to make out on a small phone" {
  set_time_limit(2m)
  tab = open_case(cases.far_apart())
  tab.resize(320, 640, pixel_ratio: 2.0)
  close = look_closer(tab, at(116, 61))
  middle = Vector { x: 120.0 - close_span / 2.0, y: 61.0 }
  way = Vector { x: 7.0, y: 69.0 } - middle
  pixel = close_span / close.width
  for degrees in 0..360 by 45 {
    along = Vector.along(way.degrees() + F64(degrees))
    (inner, outer) = (middle + along * 8.0 * pixel, middle + along * 3.0)
    expect close.color_at(inner) == ring_color
    expect (degrees, close.color_at(outer) == ring_color) == (degrees, degrees == 0)
  }
}

test "a count is on its mark, and a press there does just what it does in the whole view" {
  set_time_limit(2m)
  tab = open_case(cases.case_of(7, ["I 76", "G 326", "C 242", "K 26", "B 156"]))
  close = look_closer(tab, at(173, 26))
  expect counts(tab) == [2, 2]
  (box, stage) = (tab.bounding_boxes(css(".patch-count"))[1], tab.bounding_box(board()))
  pixel = Vector { x: box.x + box.width / 2.0 - stage.x, y: box.y + box.height / 2.0 - stage.y }
  spot = close.corner + pixel * (close_span / stage.width)
  expect is_solid(close, spot)

  before = places(tab)
  close.drag(spot, meters(180, 60))
  after = places(tab)
  tab.click("Undo")
  tab.press("z")
  tab.click("Lamp 1, 70°")
  whole_view(tab).drag(spot, meters(180, 60))
  expect after != before and places(tab) == after
}

fn patches_of(case: Case) -> List<Patch> { darkness.patches(case.district().plan, case.rig) }

type LargerDistrict = Int where 4 <= it < 12

// Lamps that stand anyhow, and leave at least three patches.
fn patchy(number: LargerDistrict) -> Case {
  var rng = random.new(number)
  loop {
    case = Case { number, rig: cases.muddled(atlas.districts[number], 6, edit rng) }
    if case.rig.mounts[0] is not none and patches_of(case).size >= 3 { return case }
  }
}

fn is_ringed(close: Picture, patch: Patch) -> Bool {
  List.filled_by(12, i => Vector.along(30.0 * F64(i)) * F64(patch.ring.radius)).any(step => {
    spot = Vector.of(patch.ring.middle) + step
    close.shows(spot) and close.color_at(spot) == ring_color
  })
}

// Seen from the view's middle, the two are within 25 degrees.
fn lie_one_way(close: Picture, first: Vector, second: Vector) -> Bool {
  (a, b) = (first - close.corner - close_span / 2.0, second - close.corner - close_span / 2.0)
  a.dot(b) / (a.length() * b.length()) > 0.9
}

fn expect_pointed_out(close: Picture, patches: [Patch]) {
  found = marks(close)
  hidden = patches.map(patch => Vector.of(patch.ring.middle)).filter(it => not close.shows(it))
  expect found.size + counts(close.tab).sum(count => count - 1) == hidden.size
  expect hidden.all(middle => found.any(mark => lie_one_way(close, mark, middle)))
  expect patches.all(it => hidden.has(Vector.of(it.ring.middle)) or is_ringed(close, it))
}

test "whatever the lamps do in the close view, every patch has a ring in sight or a mark its way" {
  set_time_limit(3m)
  var case = patchy(each(4..12))
  smallest = patches_of(case).min_by(patch => patch.stones.size) else panic("there are three")
  close = look_closer(open_case(case), smallest.ring.middle)
  expect_pointed_out(close, patches_of(case))

  close.tab.press("shift+right")
  aim = case.rig.mounts[0]?.aim else panic("it's hung")
  case.rig.swivel(0, bearing(aim + 10))
  expect_pointed_out(close, patches_of(case))
}
