// Which pole or lamp a press takes, by a mouse on a desktop and by a finger on a phone.
import test_tabs { BrowserTab, css, open_tab, wait }
import ../shapes/vector { Vector }
import ../testing/cases { Case }
import ../testing/opening { open_case }
import ../testing/player { in_pixels, places }
import ./close_player { Close, centered_on, look_closer, span }

with test_tabs

data Hand { close: Close, is_finger: Bool }

fn open_close(case: Case, corner: Vector, is_finger: Bool) -> Hand {
  tab = open_case(case)
  if is_finger { tab.resize(390, 844) }
  Hand { close: look_closer(tab, corner), is_finger }
}

fn Hand.drag(self, from: (F64, F64), to: (F64, F64)) {
  if not @is_finger { return @close.drag(from, to) }
  (start, end) = (@close.pixel(from.0, from.1), @close.pixel(to.0, to.1))
  @close.tab.finger_down(css("#stage"), start.x, start.y)
  if end != start { @close.tab.finger_move(css("#stage"), end.x, end.y) }
  @close.tab.finger_up()
}

fn Hand.tap(self, x: F64, y: F64) { @drag((x, y), (x, y)) }

fn chosen(tab: BrowserTab) -> List<Text> { tab.texts(css(".lamp[aria-pressed='true']")) }

// Pole B is at (72, 54).
test "a mouse reaches a pole from 6 meters but not 7, and a finger from 9.5 but not 10.5" {
  set_time_limit(2m)
  (is_finger, y, place) = each(
    (false, 60.0, "Pole B, facing 149°"),
    (false, 61.0, "In the tray"),
    (true, 63.5, "Pole B, facing 149°"),
    (true, 64.5, "In the tray"),
  )

  tab = open_tab("/?district=1")
  if is_finger {
    tab.finger_down(css("#stage"), in_pixels(tab, 72.0), in_pixels(tab, y))
    tab.finger_up()
  } else {
    player.drag(tab, (72.0, y), (72.0, y))
  }

  expect places(tab) == [place, "In the tray"]
}

// A page test has no middle button, so test/mouse_buttons.mjs tries that.
test "the right mouse button neither hangs a lamp nor chooses one" {
  tab = open_tab("/?district=1")
  for target in ["Pole B", "Lamp 2, 40°"] {
    tab.right_click(target)
    expect places(tab) == ["In the tray", "In the tray"] and chosen(tab) == ["50° Spare"]
  }
}

test "a drag that starts in a lamp's light, right by a wall, swings that lamp" {
  set_time_limit(2m)
  hand = open_close(cases.two_stones(), centered_on(105.0, 82.0), each(false, true))
  hand.drag((84.6, 108.6), (81.0, 106.0))
  tab = hand.close.tab
  expect places(tab) == ["Pole A, facing 139°", "Pole D, facing 28°", "Pole G, facing 287°"]
  expect chosen(tab) == ["50° Pole D"]
}

test "a tap in the dark, right by a shadow's edge, swings the chosen lamp" {
  set_time_limit(2m)
  corner = Vector { x: 204.0 - span, y: 77.0 - span / 2.0 }
  hand = open_close(cases.at_the_edge(), corner, each(false, true))
  hand.tap(198.0, 70.4)
  tab = hand.close.tab
  expect places(tab)[0] == "Pole B, facing 207°" and tab.is_visible("The Cloisters is lit")
}

test "a tap in a lamp's light, right by a wall, chooses that lamp and turns nothing" {
  set_time_limit(2m)
  corner = Vector { x: -4.0, y: 72.0 - span / 2.0 }
  hand = open_close(cases.beside_a_pole(), corner, each(false, true))
  tab = hand.close.tab
  before = places(tab)
  hand.tap(42.6, 66.3)
  expect places(tab) == before and chosen(tab) == ["60° Pole D"]
}

// Pole C's beam meets the dome's north wall at a slant, and its edge passes just below this spot.
test "a lit wall's glow doesn't make dark ground look like a beam to take hold of" {
  case = cases.far_apart()
  close = look_closer(open_case(case), centered_on(116.0, 61.0))
  close.tab.press("right")
  wait(50ms)
  expect close.color_at(107.1, 62.5).r < 30 and close.color_at(115.0, 62.5).r > 230
}

// Pole B is at (147, 53), and the view ends at 139.7. A phone's screen ends at 140.4.
test "a lamp from the tray isn't hung on a hidden pole, when it's let go just outside the picture" {
  set_time_limit(2m)
  hand = open_close(cases.two_stones(), centered_on(105.0, 82.0), each(false, true))
  (tab, lamp) = (hand.close.tab, "Lamp 1, 60°")
  before = places(tab)
  if hand.is_finger {
    end = hand.close.pixel(140.2, 53.0)
    tab.finger_down(lamp, 20.0, 20.0)
    tab.finger_move(css("#stage"), end.x, end.y)
  } else {
    tab.hover(lamp)
    tab.pointer_down()
    hand.close.point_at(143.0, 53.0)
  }

  expect tab.count(css(".carried")) == 1
  if hand.is_finger { tab.finger_up() } else { tab.pointer_up() }
  expect places(tab) == before and tab.is_disabled("Undo")
}
