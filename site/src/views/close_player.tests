// Steps for page tests in the close view, with places given in the district's meters.
import test_tabs { BrowserTab, TestColor, css, wait }
import ../shapes/vector { Vector }
import ../testing/player { board }

pub const span = 208.0 / 3.0
pub const ring_color = TestColor { r: 111, g: 244, b: 255, a: 255 }

pub fn is_close(tab: BrowserTab) -> Bool { tab.attribute("Look closer", "aria-pressed") == "true" }

// A tab that should be showing the close view whose top left is at `corner`.
pub data Close { tab: BrowserTab, corner: Vector }

pub fn centered_on(x: F64, y: F64) -> Vector { Vector { x, y } - span / 2.0 }

pub fn look_closer(tab: BrowserTab, corner: Vector) -> Close {
  tab.click("Look closer")
  wait(50ms)
  expect is_close(tab)
  Close { tab, corner }
}

pub fn Close.pixel(self, x: F64, y: F64) -> Vector {
  (Vector { x, y } - @corner) * (@tab.bounding_box(board()).width / span)
}

pub fn Close.color_at(self, x: F64, y: F64) -> TestColor {
  pixel = @pixel(x, y)
  @tab.color_at(board(), pixel.x, pixel.y)
}

// The spot may be outside the picture.
pub fn Close.point_at(self, x: F64, y: F64) {
  (pixel, stage, main) = (@pixel(x, y), @tab.bounding_box(board()), @tab.bounding_box(css("main")))
  @tab.point_at(css("main"), stage.x - main.x + pixel.x, stage.y - main.y + pixel.y)
}

pub fn Close.drag(self, from: (F64, F64), to: (F64, F64)) {
  @point_at(from.0, from.1)
  @tab.pointer_down()
  @point_at(to.0, to.1)
  @tab.pointer_up()
}

pub fn Close.tap(self, x: F64, y: F64) {
  pixel = @pixel(x, y)
  @tab.finger_down(css("#stage"), pixel.x, pixel.y)
  @tab.finger_up()
}

// A ring's line is 0.8 meters wide, so this also places the view to within 0.4.
pub fn Close.expect_ring(self, middle: Vector, radius: F64, step: Size = 45) {
  wait(50ms)
  for degrees in 0..360 by step {
    spot = middle + Vector.along(F64(degrees)) * radius
    expect (spot, @color_at(spot.x.clamp(-3.0, 203.0), spot.y)) == (spot, ring_color)
  }
}
