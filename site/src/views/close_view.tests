// Plays in the close view, and reads its picture back. Each view's corner is worked out by hand.
import test_tabs { BrowserTab, TestColor, css, open_tab, wait }
import ../shapes/vector { Vector }
import ../testing/cases
import ../testing/opening { Device, open_case, open_with, stored, with_lit }
import ../testing/player { board, meter, places }
import ./close_player { Close, centered_on, is_close, look_closer, span }

with test_tabs

// Pixels from all over the picture.
fn picture(tab: BrowserTab) -> List<TestColor> {
  wait(50ms)
  step = tab.bounding_box(board()).width / 6.0
  List.filled_by(
    36,
    i => tab.color_at(board(), (F64(i % 6) + 0.5) * step, (F64(i / 6) + 0.5) * step),
  )
}

fn poles(tab: BrowserTab) -> List<Text> { tab.texts(css(".pole")) }

fn close_to_two_stones(tab: BrowserTab) -> Close { look_closer(tab, centered_on(105.0, 82.0)) }

test "Look closer magnifies the ring in the same space, and Z brings back the picture as it was" {
  set_time_limit(2m)
  tab = open_case(cases.two_stones())
  (whole, box, lamps, saved) = (picture(tab), tab.bounding_box(board()), places(tab), stored(tab))
  expect tab.attribute("Look closer", "aria-pressed") == "false"
  expect tab.attribute("Look closer", "aria-keyshortcuts") == "Z"

  close_to_two_stones(tab).expect_ring(Vector { x: 105.0, y: 82.0 }, 7.0)
  expect tab.bounding_box(board()) == box and picture(tab) != whole
  expect meter(tab) == ["99% lit", "1 dark patch"] and tab.is_disabled("Undo")

  tab.press("z")
  expect not is_close(tab) and picture(tab) == whole and poles(tab).size == 7
  expect places(tab) == lamps and stored(tab) == saved and tab.is_disabled("Undo")
}

// A joint is 0.22 meters wide, which is 5 of this screen's pixels. Stretched, it would be blurred.
test "the paving is drawn afresh in the close view, so its joints are sharp" {
  tab = open_case(cases.two_stones())
  tab.resize(1280, 800, pixel_ratio: 2.0)
  close = close_to_two_stones(tab)
  [stone, beside, within, joint] = [0.3, 0.17, 0.05, 0.0].map(
    by => close.color_at(104.0 + by, 61.0).r
  ) else panic("there are four")

  expect (stone - beside).abs() <= 1 and (within - joint).abs() <= 1 and stone - joint > 15
}

test "the view stays put through turns and Undo, and a reload shows the whole district" {
  set_time_limit(2m)
  tab = open_case(cases.at_the_edge(aim: 210))
  tab.resize(390, 844)
  whole = picture(tab)
  close = look_closer(tab, Vector { x: 204.0 - span, y: 83.0 - span / 2.0 })
  close.expect_ring(Vector { x: 198.0, y: 83.0 }, 16.0)

  tab.click("Turn counterclockwise")
  tab.click("Turn counterclockwise")
  close.expect_ring(Vector { x: 199.0, y: 73.0 }, 7.0)
  tab.click("Undo")
  close.expect_ring(Vector { x: 198.0, y: 83.0 }, 16.0)

  tab.reload()
  expect not is_close(tab) and picture(tab) == whole
}

test "a pole keeps its letter, and its lamp goes back to it from outside the close view" {
  tab = open_case(cases.beside_a_pole())
  width = tab.bounding_box("Pole F").width
  close = look_closer(tab, Vector { x: -4.0, y: 72.0 - span / 2.0 })
  (stage, pole) = (tab.bounding_box(board()), tab.bounding_box("Pole F"))
  middle = Vector { x: pole.x - stage.x, y: pole.y - stage.y } + pole.width / 2.0
  expect poles(tab) == ["F"] and (middle - close.pixel(5.0, 73.0)).length() < 1.0
  expect (pole.width - 3.0 * width).abs() < 1.0

  // Pole D is at (7, 31), just above the view.
  (x, y) = each((70.0, 73.0), (-7.0, 73.0), (7.0, 36.8))
  close.point_at(5.0, 73.0)
  tab.pointer_down()
  close.point_at(x, y)
  carried = tab.bounding_box(css(".carried"))
  expect (carried.x + carried.width / 2.0 - stage.x - close.pixel(x, y).x).abs() < 1.0
  tab.pointer_up()
  expect places(tab)[3] == "Pole F, facing 63°" and tab.is_disabled("Undo")
}

test "the poles in view take lamps by a tap, a drag or a key, and the others are gone" {
  tab = open_tab("/?district=1")
  close = look_closer(tab, centered_on(99.0, 69.0))
  expect poles(tab) == ["B", "C"]
  close.tap(128.0, 84.0)
  expect places(tab) == ["Pole C, facing 240°", "In the tray"]
  tab.drag("Lamp 2, 40°", "Pole B")
  expect places(tab) == ["Pole C, facing 240°", "Pole B, facing 149°"]
  tab.drag("Pole B", "Lamp 2, 40°")
  expect places(tab) == ["Pole C, facing 240°", "Pole B, facing 149°"]
  tab.press("backspace")
  tab.press_in("Pole B", "enter")
  expect places(tab) == ["Pole C, facing 240°", "Pole B, facing 149°"] and is_close(tab)
}

// Pole C's button would stick out past the right edge, which is at 133.7.
test "a press just outside the close view does nothing, even beside a pole" {
  tab = open_tab("/?district=1")
  look_closer(tab, centered_on(99.0, 69.0)).drag((134.0, 84.0), (128.0, 84.0))
  expect places(tab) == ["In the tray", "In the tray"]
}

test "going in or out gives up a drag, and the view is of the lamps as they were" {
  set_time_limit(2m)
  tab = open_case(cases.two_stones())
  lamps = places(tab)
  toggle = each("z", "enter")
  player.point_at(tab, 120.0, 70.0)
  tab.pointer_down()
  player.point_at(tab, 116.0, 72.0)
  expect meter(tab)[1] == "No dark patches"
  tab.press_in("Look closer", toggle)
  close = Close { tab, corner: centered_on(105.0, 82.0) }
  close.point_at(90.0, 60.0)
  tab.pointer_up()
  expect places(tab) == lamps
  close.expect_ring(Vector { x: 105.0, y: 82.0 }, 7.0)

  close.point_at(120.0, 70.0)
  tab.pointer_down()
  close.point_at(116.0, 72.0)
  expect places(tab) != lamps
  tab.press_in("Look closer", toggle)
  tab.pointer_up()
  expect not is_close(tab) and places(tab) == lamps and tab.is_disabled("Undo")
}

test "Z works from a pole that it hides, counts once when held, and isn't Undo or a step of it" {
  tab = open_case(cases.two_stones())
  tab.press("left")
  tab.focus("Pole G")
  tab.key_down("z")
  tab.key_repeat("z")
  tab.key_up("z")
  expect is_close(tab) and not poles(tab).has("G")
  tab.press("left")
  expect places(tab)[0] == "Pole A, facing 137°"
  tab.press("ctrl+z")
  expect places(tab)[0] == "Pole A, facing 139°" and is_close(tab) and tab.is_disabled("Undo")
  tab.press("z")
  expect not is_close(tab)
}

fn expect_whole_and_won(tab: BrowserTab) {
  expect tab.is_visible("A star, for lighting it with no hint") and tab.is_disabled("Look closer")
  expect not is_close(tab) and poles(tab).size >= 7
}

test "a drag turns a lamp as it does in the whole view, and its win brings that back for good" {
  tab = open_case(cases.two_stones())
  close = close_to_two_stones(tab)
  close.point_at(120.0, 70.0)
  tab.pointer_down()
  close.point_at(116.0, 72.0)
  expect places(tab)[0] == "Pole A, facing 143°" and is_close(tab)
  tab.pointer_up()
  expect_whole_and_won(tab)

  tab.press("z")
  expect not is_close(tab)
  tab.click("Undo")
  expect not is_close(tab) and tab.is_enabled("Look closer")
}

test "at the district's edge on a phone, the ring is a closed line, and a tap in it wins" {
  set_time_limit(2m)
  tab = open_case(cases.at_the_edge())
  tab.resize(390, 844)
  close = look_closer(tab, Vector { x: 204.0 - span, y: 77.0 - span / 2.0 })
  close.expect_ring(Vector { x: 199.0, y: 77.0 }, 9.0, step: 5)
  close.tap(199.0, 77.0)
  expect places(tab)[0] == "Pole B, facing 207°"
  expect_whole_and_won(tab)
}

test "another tab's move leaves the view put, and a win by a key in either tab ends it" {
  set_time_limit(2m)
  tab = open_case(cases.at_the_edge(aim: 210))
  other = open_tab("/?district=3")
  close = look_closer(tab, Vector { x: 204.0 - span, y: 83.0 - span / 2.0 })
  for _ in 0..2 { other.press("left") }
  close.expect_ring(Vector { x: 199.0, y: 73.0 }, 7.0)
  expect not is_close(other)

  each(tab, other).press("left")
  expect_whole_and_won(tab)
}

test "the keys still work after a win has disabled the button that had the focus" {
  tab = open_case(cases.at_the_edge())
  tab.press_in("Look closer", "enter")
  for _ in 0..2 { tab.press("left") }
  expect_whole_and_won(tab)
  tab.press("right")
  tab.press("z")
  expect places(tab)[0] == "Pole B, facing 208°" and is_close(tab)
}

test "Hint brings back the whole district, which a second tab shows throughout" {
  set_time_limit(2m)
  tab = open_case(cases.two_stones())
  other = open_tab("/?district=5")
  whole = picture(tab)
  _ = close_to_two_stones(tab)
  expect picture(other) == whole and not is_close(other)
  expect player.hint(tab) == "These poles can win"
  expect not is_close(tab) and picture(tab) == whole and picture(other) == whole

  // Looking closer keeps the hints, and a later one brings the district back as the first did.
  _ = close_to_two_stones(tab)
  expect tab.is_visible("These poles can win")
  expect player.hint(tab).starts_with("Turn") and not is_close(tab)
}

test "Hint gives up a drag in the close view, since the ground under it changes" {
  tab = open_case(cases.two_stones())
  lamps = places(tab)
  close = close_to_two_stones(tab)
  close.point_at(120.0, 70.0)
  tab.pointer_down()
  close.point_at(116.0, 72.0)
  tab.press_in("Hint", "enter")
  close.point_at(90.0, 60.0)
  tab.pointer_up()
  expect places(tab) == lamps and not is_close(tab)
}

test "the help explains Look closer, and lists its key" {
  tab = open_tab("/?district=1")
  tab.click("How to play")
  expect tab.has_text(css("dialog ul"), "Look closer, or Z, magnifies")
  expect tab.has_text(css("dialog ul"), "A blue mark at the edge points to each patch")
  expect tab.has_text(css("dialog dl"), "Look closer")
  tab.press("z")
  tab.click("Got it")
  expect not is_close(tab)
}

test "the buttons fit a touch screen that's 320 pixels wide, and none moves for the close view" {
  set_time_limit(2m)
  phone = Device { window: (320, 640), has_touch_screen: true }
  tab = open_with("/?district=12", with_lit([7]), device: phone)

  parts = css("aside button, .meter")
  boxes = tab.bounding_boxes(parts)
  for i, box in boxes {
    expect box.x >= 0.0 and box.x + box.width <= 320.0
    expect not boxes[..i].any(other => other.overlaps(box))
  }

  // A tap would shrink its button for a moment.
  tab.press("z")
  expect is_close(tab) and tab.bounding_boxes(parts) == boxes
  expect not tab.overflows_horizontally(css("html, main, .look-closer, .meter, .toolbar"))

  // The meter's words are longest after a win, and still fit on one line.
  height = tab.bounding_box(css(".meter")).height
  tab.visit("/?district=8")
  expect meter(tab) == ["100% lit", "No dark patches"]
  expect tab.bounding_box(css(".meter")).height == height
}
