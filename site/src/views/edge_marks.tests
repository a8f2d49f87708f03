// Reads back the marks that point to patches outside the close view.
import test_tabs { BrowserTab, css, open_tab, wait }
import ../hints/cases
import ../shapes/vector { Vector }
import ./close_player { Close, centered_on, look_closer, ring_color, span }
import ./player { meter, open_case, places }

with test_tabs

// Whether a spot has the rings' color all round it, which takes more than a ring's thin line.
fn is_solid(color_at: fn(Vector) -> test_tabs.TestColor, spot: Vector) -> Bool {
  [0.0, 120.0, 240.0].all(degrees => color_at(spot + Vector.along(degrees) * 0.6) == ring_color)
}

// Spots that go once round a square, four meters inside its edge and under three apart.
fn round_the_edge(corner: Vector, width: F64) -> List<Vector> {
  (near, far, steps) = (4.0, width - 4.0, ((width - 8.0) / 2.6).ceil().to_int_clamped())
  List.filled_by(steps, step => near + (far - near) * F64(step) / F64(steps)).flat_map(at => {
    [(at, near), (far, at), (width - at, far), (near, width - at)].map(
      ((x, y)) => corner + Vector { x, y }
    )
  })
}

// A spot on each mark that's drawn.
fn marks(close: Close) -> List<Vector> {
  wait(50ms)
  var found = List<Vector>()
  for spot in round_the_edge(close.corner, span) {
    if found.any(other => (other - spot).length() < 4.0) { continue }
    if is_solid(at => close.color_at(at.x, at.y), spot) { found.push(spot) }
  }

  found
}

fn has_one_mark(close: Close, near: Vector) -> Bool {
  marks(close) is [mark] and (mark - near).length() < 5.0
}

fn counts(tab: BrowserTab) -> List<Int> {
  tab.texts(css(".patch-count")).map(text => text.to_int() else panic("{text} isn't a count"))
}

test "a patch that's out of view keeps its mark when the last ring in sight goes" {
  set_time_limit(2m)
  tab = open_case(cases.case_of(3, ["C 212", "D 57", "J 42", "B 197"]))
  close = look_closer(tab, centered_on(116.0, 61.0))
  left_edge = Vector { x: 85.0, y: 63.0 }
  close.expect_ring(Vector { x: 116.0, y: 61.0 }, 7.0)
  expect has_one_mark(close, left_edge)

  tab.click("Turn clockwise")
  expect meter(tab)[1] == "1 dark patch" and has_one_mark(close, left_edge) and counts(tab) == []
  expect close.color_at(116.0, 54.0) != ring_color

  tab.press("z")
  expect player.looks_like_ring(tab, 7.0, 81.0)
  expect not round_the_edge(close.corner, span).any(at => player.looks_like_ring(tab, at.x, at.y))
}

test "on a phone, marks along the bottom account for three patches, of which two lie one way" {
  set_time_limit(2m)
  tab = open_case(cases.case_of(3, ["B 180", "C 285", "H 100", "A 130"]))
  tab.resize(390, 844)
  close = look_closer(tab, Vector { x: 166.0 - span / 2.0, y: -4.0 })
  close.expect_ring(Vector { x: 166.0, y: 15.0 }, 7.0)
  found = marks(close)
  expect found.size + counts(tab).sum(count => count - 1) == 3
  expect found.all(mark => mark.x < 166.0 and mark.y > 58.0)
}

const top_right = Vector { x: 136.0, y: 51.0 }

test "a mark follows a drag before it's let go, and Undo takes it away" {
  set_time_limit(2m)
  tab = open_case(cases.two_stones())
  close = look_closer(tab, centered_on(105.0, 82.0))
  expect marks(close) == []
  close.point_at(120.0, 70.0)
  tab.pointer_down()
  close.point_at(110.0, 76.0)
  expect places(tab)[0] == "Pole A, facing 149°" and marks(close) == []
  expect meter(tab)[1] == "No dark patches" and close.color_at(105.0, 75.0) != ring_color

  close.point_at(104.0, 80.0)
  expect places(tab)[0] == "Pole A, facing 154°" and has_one_mark(close, top_right)
  tab.pointer_up()
  expect has_one_mark(close, top_right)
  tab.click("Undo")
  expect marks(close) == []
}

test "a mark follows another tab's move" {
  set_time_limit(2m)
  close = look_closer(open_case(cases.two_stones()), centered_on(105.0, 82.0))
  other = open_tab("/?district=5")
  player.drag(other, (120.0, 70.0), (104.0, 80.0))
  expect places(close.tab)[0] == "Pole A, facing 154°" and has_one_mark(close, top_right)
}
