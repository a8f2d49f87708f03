// Plays in the close view, and reads its picture back. Each ring's middle is given by hand.
import test_tabs { BrowserTab, css, open_tab }
import ../rules/samples { at }
import ../shapes/vector { Vector }
import ../testing/cases
import ../testing/opening { Device, open_case, open_with, stored, with_lit }
import ../testing/picture { Picture, board, close_view, colors_all_over, meters, whole_view }
import ../testing/player { hint, is_close, look_closer, meter, places }

with test_tabs

fn poles(tab: BrowserTab) -> List<Text> { tab.texts(css(".pole")) }

fn close_to_two_stones(tab: BrowserTab) -> Picture { look_closer(tab, at(105, 82)) }

test "Look closer magnifies the ring in the same space, and Z brings back the picture as it was" {
  set_time_limit(2m)
  tab = open_case(cases.two_stones())
  (at_first, box, lamps, saved) =
    (colors_all_over(tab), tab.bounding_box(board()), places(tab), stored(tab))
  expect tab.attribute("Look closer", "aria-pressed") == "false"
  expect tab.attribute("Look closer", "aria-keyshortcuts") == "Z"

  close_to_two_stones(tab).expect_ring(at(105, 82), 7)
  expect tab.bounding_box(board()) == box and colors_all_over(tab) != at_first
  expect meter(tab) == ["99% lit", "1 dark patch"] and tab.is_disabled("Undo")

  tab.press("z")
  expect not is_close(tab) and colors_all_over(tab) == at_first and poles(tab).size == 7
  expect places(tab) == lamps and stored(tab) == saved and tab.is_disabled("Undo")
}

// A joint is 0.22 meters wide, which is 5 of this screen's pixels. Stretched, it would be blurred.
test "the paving is drawn afresh in the close view, so its joints are sharp" {
  tab = open_case(cases.two_stones())
  tab.resize(1280, 800, pixel_ratio: 2.0)
  close = close_to_two_stones(tab)
  [stone, beside, within, joint] = [0.3, 0.17, 0.05, 0.0].map(
    by => close.color_at(meters(104.0 + by, 61)).r
  ) else panic("there are four")

  expect (stone - beside).abs() <= 1 and (within - joint).abs() <= 1 and stone - joint > 15
}

test "the view stays put through turns and Undo, and a reload shows the whole district" {
  set_time_limit(2m)
  tab = open_case(cases.at_the_edge(aim: 210))
  tab.resize(390, 844)
  at_first = colors_all_over(tab)
  close = look_closer(tab, at(198, 83))
  close.expect_ring(at(198, 83), 16)

  tab.click("Turn counterclockwise")
  tab.click("Turn counterclockwise")
  close.expect_ring(at(199, 73), 7)
  tab.click("Undo")
  close.expect_ring(at(198, 83), 16)

  tab.reload()
  expect not is_close(tab) and colors_all_over(tab) == at_first
}

test "a pole keeps its letter, and its lamp goes back to it from outside the close view" {
  tab = open_case(cases.beside_a_pole())
  width = tab.bounding_box("Pole F").width
  close = look_closer(tab, at(1, 72))
  (stage, pole) = (tab.bounding_box(board()), tab.bounding_box("Pole F"))
  middle = Vector { x: pole.x - stage.x, y: pole.y - stage.y } + pole.width / 2.0
  expect poles(tab) == ["F"] and (middle - close.pixel(meters(5, 73))).length() < 1.0
  expect (pole.width - 3.0 * width).abs() < 1.0

  // Pole D is at (7, 31), just above the view.
  outside = each(meters(70, 73), meters(-7, 73), meters(7, 36.8))
  close.press(meters(5, 73))
  close.move_to(outside)
  carried = tab.bounding_box(css(".carried"))
  expect (carried.x + carried.width / 2.0 - stage.x - close.pixel(outside).x).abs() < 1.0
  close.let_go()
  expect places(tab)[3] == "Pole F, facing 63°" and tab.is_disabled("Undo")
}

test "the poles in view take lamps by a tap, a drag or a key, and the others are gone" {
  tab = open_tab("/?district=1")
  close = look_closer(tab, at(99, 69))
  expect poles(tab) == ["B", "C"]
  close.tap(meters(128, 84), hand: :finger)
  expect places(tab) == ["Pole C, facing 240°", "In the tray"]
  tab.drag("Lamp 2, 40°", "Pole B")
  expect places(tab) == ["Pole C, facing 240°", "Pole B, facing 149°"]
  tab.drag("Pole B", "Lamp 2, 40°")
  expect places(tab) == ["Pole C, facing 240°", "Pole B, facing 149°"]
  tab.press("backspace")
  tab.press_in("Pole B", "enter")
  expect places(tab) == ["Pole C, facing 240°", "Pole B, facing 149°"] and is_close(tab)
}

// Pole C's button would stick out past the right edge, which is at 133.7.
test "a press just outside the close view does nothing, even beside a pole" {
  tab = open_tab("/?district=1")
  look_closer(tab, at(99, 69)).drag(meters(134, 84), meters(128, 84))
  expect places(tab) == ["In the tray", "In the tray"]
}

test "going in or out gives up a drag, and the view is of the lamps as they were" {
  set_time_limit(2m)
  tab = open_case(cases.two_stones())
  whole = whole_view(tab)
  lamps = places(tab)
  toggle = each("z", "enter")
  whole.press(meters(120, 70))
  whole.move_to(meters(116, 72))
  expect meter(tab)[1] == "No dark patches"
  tab.press_in("Look closer", toggle)
  close = close_view(tab, at(105, 82))
  close.move_to(meters(90, 60))
  close.let_go()
  expect places(tab) == lamps
  close.expect_ring(at(105, 82), 7)

  close.press(meters(120, 70))
  close.move_to(meters(116, 72))
  expect places(tab) != lamps
  tab.press_in("Look closer", toggle)
  whole.let_go()
  expect not is_close(tab) and places(tab) == lamps and tab.is_disabled("Undo")
}

test "Z works from a pole that it hides, counts once when held, and isn't Undo or a step of it" {
  tab = open_case(cases.two_stones())
  tab.press("left")
  tab.focus("Pole G")
  tab.key_down("z")
  tab.key_repeat("z")
  tab.key_up("z")
  expect is_close(tab) and not poles(tab).has("G")
  tab.press("left")
  expect places(tab)[0] == "Pole A, facing 137°"
  tab.press("ctrl+z")
  expect places(tab)[0] == "Pole A, facing 139°" and is_close(tab) and tab.is_disabled("Undo")
  tab.press("z")
  expect not is_close(tab)
}

fn expect_whole_and_won(tab: BrowserTab) {
  expect tab.is_visible("A star, for lighting it with no hint") and tab.is_disabled("Look closer")
  expect not is_close(tab) and poles(tab).size >= 7
}

test "a drag turns a lamp as it does in the whole view, and its win brings that back for good" {
  tab = open_case(cases.two_stones())
  close = close_to_two_stones(tab)
  close.press(meters(120, 70))
  close.move_to(meters(116, 72))
  expect places(tab)[0] == "Pole A, facing 143°" and is_close(tab)
  close.let_go()
  expect_whole_and_won(tab)

  tab.press("z")
  expect not is_close(tab)
  tab.click("Undo")
  expect not is_close(tab) and tab.is_enabled("Look closer")
}

test "at the district's edge on a phone, the ring is a closed line, and a tap in it wins" {
  set_time_limit(2m)
  tab = open_case(cases.at_the_edge())
  tab.resize(390, 844)
  close = look_closer(tab, at(199, 77))
  close.expect_ring(at(199, 77), 9, step: 5)
  close.tap(meters(199, 77), hand: :finger)
  expect places(tab)[0] == "Pole B, facing 207°"
  expect_whole_and_won(tab)
}

test "another tab's move leaves the view put, and a win by a key in either tab ends it" {
  set_time_limit(2m)
  tab = open_case(cases.at_the_edge(aim: 210))
  other = open_tab("/?district=3")
  close = look_closer(tab, at(198, 83))
  for _ in 0..2 { other.press("left") }
  close.expect_ring(at(199, 73), 7)
  expect not is_close(other)

  each(tab, other).press("left")
  expect_whole_and_won(tab)
}

test "the keys still work after a win has disabled the button that had the focus" {
  tab = open_case(cases.at_the_edge())
  tab.press_in("Look closer", "enter")
  for _ in 0..2 { tab.press("left") }
  expect_whole_and_won(tab)
  tab.press("right")
  tab.press("z")
  expect places(tab)[0] == "Pole B, facing 208°" and is_close(tab)
}

test "Hint brings back the whole district, which a second tab shows throughout" {
  set_time_limit(2m)
  tab = open_case(cases.two_stones())
  other = open_tab("/?district=5")
  at_first = colors_all_over(tab)
  _ = close_to_two_stones(tab)
  expect colors_all_over(other) == at_first and not is_close(other)
  expect hint(tab) == "These poles can win"
  expect not is_close(tab)
    and colors_all_over(tab) == at_first
    and colors_all_over(other) == at_first

  // Looking closer keeps the hints, and a later one brings the district back as the first did.
  _ = close_to_two_stones(tab)
  expect tab.is_visible("These poles can win")
  expect hint(tab).starts_with("Turn") and not is_close(tab)
}

test "Hint gives up a drag in the close view, since the ground under it changes" {
  tab = open_case(cases.two_stones())
  lamps = places(tab)
  close = close_to_two_stones(tab)
  close.press(meters(120, 70))
  close.move_to(meters(116, 72))
  tab.press_in("Hint", "enter")
  close.move_to(meters(90, 60))
  close.let_go()
  expect places(tab) == lamps and not is_close(tab)
}

test "the buttons fit a touch screen that's 320 pixels wide, and none moves for the close view" {
  set_time_limit(2m)
  phone = Device { window: (320, 640), has_touch_screen: true }
  tab = open_with("/?district=12", with_lit([7]), device: phone)

  parts = css("aside button, .meter")
  boxes = tab.bounding_boxes(parts)
  for i, box in boxes {
    expect box.x >= 0.0 and box.x + box.width <= 320.0
    expect not boxes[..i].any(other => other.overlaps(box))
  }

  // A tap would shrink its button for a moment.
  tab.press("z")
  expect is_close(tab) and tab.bounding_boxes(parts) == boxes
  expect not tab.overflows_horizontally(css("html, main, .look-closer, .meter, .toolbar"))

  // The meter's words are longest after a win, and still fit on one line.
  height = tab.bounding_box(css(".meter")).height
  tab.visit("/?district=8")
  expect meter(tab) == ["100% lit", "No dark patches"]
  expect tab.bounding_box(css(".meter")).height == height
}
