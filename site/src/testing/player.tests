// Steps for page tests, with places given in the district's meters.
import test_tabs { BrowserTab, TestColor, css, wait }
import ../rules/district { District }
import ../rules/geometry { Point }
import ../rules/rig { Mount }
import ../rules/wedge { Bearing }
import ../shapes/vector { Vector }

pub fn board() -> Text { css("#board") }

// The picture is 208 meters across, since it shows four beyond each edge of the district.
pub fn in_pixels(tab: BrowserTab, meters: F64) -> F64 {
  (meters + 4.0) / 208.0 * tab.bounding_box(board()).width
}

pub fn color_at(tab: BrowserTab, x: F64, y: F64) -> TestColor {
  wait(50ms)
  tab.color_at(board(), in_pixels(tab, x), in_pixels(tab, y))
}

pub fn looks_lit(tab: BrowserTab, x: F64, y: F64) -> Bool { color_at(tab, x, y).r > 90 }

pub fn looks_like_ring(tab: BrowserTab, x: F64, y: F64) -> Bool {
  color = color_at(tab, x, y)
  color.r < 130 and color.g > 220 and color.b > 220
}

pub fn meter(tab: BrowserTab) -> List<Text> { tab.texts(css(".meter p")) }

// Where each lamp is, as a screen reader is told.
pub fn places(tab: BrowserTab) -> List<Text> {
  List.filled_by(tab.count(css(".lamp")), lamp => {
    tab.attribute(css(".lamp:nth-child({lamp + 1})"), "aria-description") else ""
  })
}

pub fn point_at(tab: BrowserTab, x: F64, y: F64) {
  tab.point_at(css("#stage"), in_pixels(tab, x), in_pixels(tab, y))
}

pub fn drag(tab: BrowserTab, from: (F64, F64), to: (F64, F64)) {
  point_at(tab, from.0, from.1)
  tab.pointer_down()
  point_at(tab, to.0, to.1)
  tab.pointer_up()
}

// Hangs the next lamp on a pole, and aims it in the same drag.
pub fn hang(tab: BrowserTab, pole: Point, aim: Bearing) {
  start = Vector.of(pole)
  end = start + Vector.along(F64(aim)) * 60.0
  drag(tab, (start.x, start.y), (end.x, end.y))
}

pub fn solve(tab: BrowserTab, district: District) {
  for mount in district.solution.mounts {
    Mount { pole, aim } = mount else panic("a solution uses every lamp")
    hang(tab, district.plan.poles[pole], aim)
  }
}

pub fn advice(tab: BrowserTab) -> Text { tab.texts(css(".advice")).join("") }

// Presses Hint, and returns what it says.
pub fn hint(tab: BrowserTab) -> Text {
  tab.click("Hint")
  wait(50ms)
  advice(tab)
}
