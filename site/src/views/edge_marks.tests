// Reads back the marks that point to patches outside the close view.
import random
import test_tabs { BrowserTab, css, open_tab, wait }
import ../city/atlas
import ../rules/darkness { Patch }
import ../rules/wedge { bearing }
import ../shapes/vector { Vector }
import ../testing/cases { Case }
import ../testing/opening { open_case }
import ../testing/player { meter, places }
import ./close_player { Close, centered_on, look_closer, ring_color, span }

with test_tabs

// Whether a spot has the rings' color all round it, which takes more than a ring's thin line.
fn is_solid(close: Close, spot: Vector) -> Bool {
  [0.0, 120.0, 240.0].all(degrees => {
    near = spot + Vector.along(degrees) * 0.6
    close.color_at(near.x, near.y) == ring_color
  })
}

// Spots that go once round a square, four meters inside its edge and under three apart.
fn round_the_edge(corner: Vector, width: F64) -> List<Vector> {
  (near, far, steps) = (4.0, width - 4.0, ((width - 8.0) / 2.6).ceil().to_int_clamped())
  List.filled_by(steps, step => near + (far - near) * F64(step) / F64(steps)).flat_map(at => {
    [(at, near), (far, at), (width - at, far), (near, width - at)].map(
      ((x, y)) => corner + Vector { x, y }
    )
  })
}

// A spot on each mark that's drawn.
fn marks(close: Close) -> List<Vector> {
  wait(50ms)
  var found = List<Vector>()
  for spot in round_the_edge(close.corner, span) {
    if found.any(other => (other - spot).length() < 4.0) { continue }
    if is_solid(close, spot) { found.push(spot) }
  }

  found
}

fn has_one_mark(close: Close, near: Vector) -> Bool {
  marks(close) is [mark] and (mark - near).length() < 5.0
}

fn counts(tab: BrowserTab) -> List<Int> {
  tab.texts(css(".patch-count")).map(text => text.to_int() else panic("{text} isn't a count"))
}

test "a patch that's out of view keeps its mark when the last ring in sight goes" {
  set_time_limit(2m)
  tab = open_case(cases.far_apart())
  close = look_closer(tab, centered_on(116.0, 61.0))
  left_edge = Vector { x: 85.0, y: 63.0 }
  close.expect_ring(Vector { x: 116.0, y: 61.0 }, 7.0)
  expect has_one_mark(close, left_edge)

  tab.click("Turn clockwise")
  expect meter(tab)[1] == "1 dark patch" and has_one_mark(close, left_edge) and counts(tab) == []
  expect close.color_at(116.0, 54.0) != ring_color

  tab.press("z")
  expect player.looks_like_ring(tab, 7.0, 81.0)
  expect not round_the_edge(close.corner, span).any(at => player.looks_like_ring(tab, at.x, at.y))
}

test "on a phone, marks along the bottom account for three patches, of which two lie one way" {
  set_time_limit(2m)
  tab = open_case(cases.case_of(3, ["B 180", "C 285", "H 100", "A 130"]))
  tab.resize(390, 844)
  close = look_closer(tab, Vector { x: 166.0 - span / 2.0, y: -4.0 })
  close.expect_ring(Vector { x: 166.0, y: 15.0 }, 7.0)
  found = marks(close)
  expect found.size + counts(tab).sum(count => count - 1) == 3
  expect found.all(mark => mark.x < 166.0 and mark.y > 58.0)
}

const top_right = Vector { x: 136.0, y: 51.0 }

test "a mark follows a drag before it's let go, and Undo takes it away" {
  set_time_limit(2m)
  tab = open_case(cases.two_stones())
  close = look_closer(tab, centered_on(105.0, 82.0))
  expect marks(close) == []
  close.point_at(120.0, 70.0)
  tab.pointer_down()
  close.point_at(110.0, 76.0)
  expect places(tab)[0] == "Pole A, facing 149°" and marks(close) == []
  expect meter(tab)[1] == "No dark patches" and close.color_at(105.0, 75.0) != ring_color

  close.point_at(104.0, 80.0)
  expect places(tab)[0] == "Pole A, facing 154°" and has_one_mark(close, top_right)
  tab.pointer_up()
  expect has_one_mark(close, top_right)
  tab.click("Undo")
  expect marks(close) == []
}

test "a mark follows another tab's move" {
  set_time_limit(2m)
  close = look_closer(open_case(cases.two_stones()), centered_on(105.0, 82.0))
  other = open_tab("/?district=5")
  player.drag(other, (120.0, 70.0), (104.0, 80.0))
  expect places(close.tab)[0] == "Pole A, facing 154°" and has_one_mark(close, top_right)
}

// The mark is four meters in from the left edge, and level with the view's middle.
test "a mark's point is toward its patch, and it's large enough to make out on a small phone" {
  set_time_limit(2m)
  tab = open_case(cases.far_apart())
  tab.resize(320, 640, pixel_ratio: 2.0)
  close = look_closer(tab, centered_on(116.0, 61.0))
  middle = Vector { x: 120.0 - span / 2.0, y: 61.0 }
  way = Vector { x: 7.0, y: 69.0 } - middle
  pixel = span / tab.bounding_box(player.board()).width
  for degrees in 0..360 by 45 {
    along = Vector.along(way.degrees() + F64(degrees))
    (inner, outer) = (middle + along * 8.0 * pixel, middle + along * 3.0)
    expect close.color_at(inner.x, inner.y) == ring_color
    expect (degrees, close.color_at(outer.x, outer.y) == ring_color) == (degrees, degrees == 0)
  }
}

test "a count is on its mark, and a press there does just what it does in the whole view" {
  set_time_limit(2m)
  tab = open_case(cases.case_of(7, ["I 76", "G 326", "C 242", "K 26", "B 156"]))
  close = look_closer(tab, Vector { x: 204.0 - span, y: -4.0 })
  expect counts(tab) == [2, 2]
  (box, stage) = (tab.bounding_boxes(css(".patch-count"))[1], tab.bounding_box(player.board()))
  pixel = Vector { x: box.x + box.width / 2.0 - stage.x, y: box.y + box.height / 2.0 - stage.y }
  spot = close.corner + pixel * (span / stage.width)
  expect is_solid(close, spot)

  before = places(tab)
  close.drag((spot.x, spot.y), (180.0, 60.0))
  after = places(tab)
  tab.click("Undo")
  tab.press("z")
  tab.click("Lamp 1, 70°")
  player.drag(tab, (spot.x, spot.y), (180.0, 60.0))
  expect after != before and places(tab) == after
}

fn patches_of(case: Case) -> List<Patch> { darkness.patches(case.district().plan, case.rig) }

type LargerDistrict = Int where 4 <= it < 12

// Lamps that stand anyhow, and leave at least three patches.
fn patchy(number: LargerDistrict) -> Case {
  var rng = random.new(number)
  loop {
    case = Case { number, rig: cases.muddled(atlas.districts[number], 6, edit rng) }
    if case.rig.mounts[0] is not none and patches_of(case).size >= 3 { return case }
  }
}

fn shows(close: Close, spot: Vector) -> Bool {
  offset = spot - close.corner
  0.0 <= offset.x <= span and 0.0 <= offset.y <= span
}

fn is_ringed(close: Close, patch: Patch) -> Bool {
  List.filled_by(12, i => Vector.along(30.0 * F64(i)) * F64(patch.ring.radius)).any(step => {
    spot = Vector.of(patch.ring.middle) + step
    shows(close, spot) and close.color_at(spot.x, spot.y) == ring_color
  })
}

// Seen from the view's middle, the two are within 25 degrees.
fn lie_one_way(close: Close, first: Vector, second: Vector) -> Bool {
  (a, b) = (first - close.corner - span / 2.0, second - close.corner - span / 2.0)
  a.dot(b) / (a.length() * b.length()) > 0.9
}

fn expect_pointed_out(close: Close, patches: [Patch]) {
  found = marks(close)
  hidden = patches.map(patch => Vector.of(patch.ring.middle)).filter(it => not shows(close, it))
  expect found.size + counts(close.tab).sum(count => count - 1) == hidden.size
  expect hidden.all(middle => found.any(mark => lie_one_way(close, mark, middle)))
  expect patches.all(it => hidden.has(Vector.of(it.ring.middle)) or is_ringed(close, it))
}

test "whatever the lamps do in the close view, every patch has a ring in sight or a mark its way" {
  set_time_limit(3m)
  var case = patchy(each(4..12))
  smallest = patches_of(case).min_by(patch => patch.stones.size) else panic("there are three")
  start = Vector.of(smallest.ring.middle) - span / 2.0
  corner = Vector { x: start.x.clamp(-4.0, 204.0 - span), y: start.y.clamp(-4.0, 204.0 - span) }
  close = look_closer(open_case(case), corner)
  expect_pointed_out(close, patches_of(case))

  close.tab.press("shift+right")
  aim = case.rig.mounts[0]?.aim else panic("it's hung")
  case.rig.swivel(0, bearing(aim + 10))
  expect_pointed_out(close, patches_of(case))
}
