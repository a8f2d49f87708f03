// Reads and presses the district's picture, at spots that are given in meters. The arithmetic here
// is the tests' own. It mustn't be shared with play/frame.stet, which it checks.
import test_tabs { BrowserTab, TestColor, css, wait }
import ../rules/geometry { Point }
import ../shapes/vector { Vector }

// The whole picture is 208 meters across, since it shows four beyond each edge of the district.
const whole_span = 208.0
pub const close_span = whole_span / 3.0

pub const ring_color = TestColor { r: 111, g: 244, b: 255, a: 255 }

pub type Hand = mouse | finger

pub fn meters(x: F64, y: F64) -> Vector { Vector { x, y } }

pub fn board() -> Text { css("#board") }

// The view that a tab should be showing. `corner` is the spot at its top left, and `span` is its
// width in meters. `width` is in pixels, so make a new Picture after a resize.
pub data Picture { tab: BrowserTab, corner: Vector, span: F64, width: F64 }

pub fn whole_view(tab: BrowserTab) -> Picture {
  Picture { tab, corner: meters(-4, -4), span: whole_span, width: tab.bounding_box(board()).width }
}

// The close view of the ring that has this middle.
pub fn close_view(tab: BrowserTab, middle: Point) -> Picture {
  (centered, most) = (Vector.of(middle) - close_span / 2.0, 204.0 - close_span)
  corner = meters(centered.x.clamp(-4.0, most), centered.y.clamp(-4.0, most))
  Picture { ..whole_view(tab), corner, span: close_span }
}

pub fn Picture.pixel(self, spot: Vector) -> Vector { (spot - @corner) * (@width / @span) }

pub fn Picture.shows(self, spot: Vector) -> Bool {
  offset = spot - @corner
  0.0 <= offset.x <= @span and 0.0 <= offset.y <= @span
}

// A canvas is painted a frame or so after the step that changes it.
pub fn wait_for_paint() { wait(50ms) }

// This doesn't wait for the paint, since some tests read thousands of spots.
pub fn Picture.color_at(self, spot: Vector) -> TestColor {
  pixel = @pixel(spot)
  @tab.color_at(board(), pixel.x, pixel.y)
}

pub fn Picture.looks_lit(self, spot: Vector) -> Bool {
  wait_for_paint()
  @color_at(spot).r > 90
}

pub fn Picture.looks_like_ring(self, spot: Vector) -> Bool {
  wait_for_paint()
  color = @color_at(spot)
  color.r < 130 and color.g > 220 and color.b > 220
}

// This goes all round a ring, which is flattened three meters past each edge of the district. Its
// line is 0.8 meters wide, so this also places the view to within 0.4.
pub fn Picture.expect_ring(self, middle: Point, radius: Int, step: Size = 45) {
  wait_for_paint()
  for degrees in 0..360 by step {
    round = Vector.of(middle) + Vector.along(F64(degrees)) * F64(radius)
    spot = meters(round.x.clamp(-3.0, 203.0), round.y.clamp(-3.0, 203.0))
    expect (spot, @color_at(spot)) == (spot, ring_color)
  }
}

// The colors of any square canvas, on a grid of six points by six.
pub fn colors_all_over(
  tab: BrowserTab,
  canvas: Str = "#board",
  after: Duration = 100ms,
) -> List<TestColor> {
  wait(after)
  step = tab.bounding_box(css(canvas)).width / 6.0
  List.filled_by(36, i => {
    tab.color_at(css(canvas), (F64(i % 6) + 0.5) * step, (F64(i / 6) + 0.5) * step)
  })
}

// A step fails if its pixel isn't on the element that it names. So a spot that's outside the
// picture is given as a pixel of the screen.
fn Picture.target(self, spot: Vector) -> (Text, Vector) {
  if @shows(spot) { return (css("#stage"), @pixel(spot)) }
  (stage, main) = (@tab.bounding_box(board()), @tab.bounding_box(css("main")))
  (css("main"), @pixel(spot) + Vector { x: stage.x - main.x, y: stage.y - main.y })
}

pub fn Picture.move_to(self, spot: Vector, hand: Hand = :mouse) {
  (target, pixel) = @target(spot)
  match hand {
    :mouse => @tab.point_at(target, pixel.x, pixel.y)
    :finger => @tab.finger_move(target, pixel.x, pixel.y)
  }
}

pub fn Picture.press(self, spot: Vector, hand: Hand = :mouse) {
  (target, pixel) = @target(spot)
  if hand == :finger { return @tab.finger_down(target, pixel.x, pixel.y) }
  @tab.point_at(target, pixel.x, pixel.y)
  @tab.pointer_down()
}

pub fn Picture.let_go(self, hand: Hand = :mouse) {
  if hand == :finger { @tab.finger_up() } else { @tab.pointer_up() }
}

pub fn Picture.drag(self, from: Vector, to: Vector, hand: Hand = :mouse) {
  @press(from, hand: hand)
  @move_to(to, hand: hand)
  @let_go(hand: hand)
}

pub fn Picture.tap(self, spot: Vector, hand: Hand = :mouse) {
  @press(spot, hand: hand)
  @let_go(hand: hand)
}
