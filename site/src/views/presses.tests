// Which pole or lamp a press takes, by a mouse and by a finger.
import test_tabs { BrowserTab, css, open_tab }
import ../rules/geometry { Point }
import ../rules/samples { at }
import ../testing/cases { Case }
import ../testing/opening { open_case }
import ../testing/picture { Hand, Picture, meters, whole_view }
import ../testing/player { look_closer, places }

with test_tabs

// A mouse is on a desktop, and a finger is on a phone.
fn open_close(case: Case, middle: Point, hand: Hand) -> Picture {
  tab = open_case(case)
  if hand == :finger { tab.resize(390, 844) }
  look_closer(tab, middle)
}

fn chosen(tab: BrowserTab) -> List<Text> { tab.texts(css(".lamp[aria-pressed='true']")) }

// Pole B is at (72, 54).
test "a mouse reaches a pole from 6 meters but not 7, and a finger from 9.5 but not 10.5" {
  set_time_limit(2m)
  (hand, y, place) = each(
    (Hand.mouse, 60.0, "Pole B, facing 149°"),
    (Hand.mouse, 61.0, "In the tray"),
    (Hand.finger, 63.5, "Pole B, facing 149°"),
    (Hand.finger, 64.5, "In the tray"),
  )

  tab = open_tab("/?district=1")
  whole_view(tab).tap(meters(72, y), hand: hand)
  expect places(tab) == [place, "In the tray"]
}

// A page test has no middle button, so test/mouse_buttons.mjs tries that.
test "the right mouse button neither hangs a lamp nor chooses one" {
  tab = open_tab("/?district=1")
  for target in ["Pole B", "Lamp 2, 40°"] {
    tab.right_click(target)
    expect places(tab) == ["In the tray", "In the tray"] and chosen(tab) == ["50° Spare"]
  }
}

test "a drag that starts in a lamp's light, right by a wall, swings that lamp" {
  set_time_limit(2m)
  hand = each(Hand.mouse, Hand.finger)
  close = open_close(cases.two_stones(), at(105, 82), hand)
  close.drag(meters(84.6, 108.6), meters(81, 106), hand: hand)
  expect places(close.tab) == ["Pole A, facing 139°", "Pole D, facing 28°", "Pole G, facing 287°"]
  expect chosen(close.tab) == ["50° Pole D"]
}

test "a tap in the dark, right by a shadow's edge, swings the chosen lamp" {
  set_time_limit(2m)
  hand = each(Hand.mouse, Hand.finger)
  close = open_close(cases.at_the_edge(), at(199, 77), hand)
  close.tap(meters(198, 70.4), hand: hand)
  expect places(close.tab)[0] == "Pole B, facing 207°"
  expect close.tab.is_visible("The Cloisters is lit")
}

test "a tap in a lamp's light, right by a wall, chooses that lamp and turns nothing" {
  set_time_limit(2m)
  hand = each(Hand.mouse, Hand.finger)
  close = open_close(cases.beside_a_pole(), at(1, 72), hand)
  before = places(close.tab)
  close.tap(meters(42.6, 66.3), hand: hand)
  expect places(close.tab) == before and chosen(close.tab) == ["60° Pole D"]
}

// Pole B is at (147, 53), and the view ends at 139.7. A phone's screen ends at 140.4.
test "a lamp from the tray isn't hung on a hidden pole, when it's let go just outside the picture" {
  set_time_limit(2m)
  (hand, x) = each((Hand.mouse, 143.0), (Hand.finger, 140.2))
  close = open_close(cases.two_stones(), at(105, 82), hand)
  (tab, lamp) = (close.tab, "Lamp 1, 60°")
  before = places(tab)
  if hand == :finger {
    tab.finger_down(lamp, 20.0, 20.0)
  } else {
    tab.hover(lamp)
    tab.pointer_down()
  }

  close.move_to(meters(x, 53), hand: hand)
  expect tab.count(css(".carried")) == 1
  close.let_go(hand: hand)
  expect places(tab) == before and tab.is_disabled("Undo")
}
