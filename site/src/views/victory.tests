// The win's message, which on a short screen comes up over the turn buttons.
import test_tabs { BoundingBox, BrowserTab, css, wait }
import ../testing/cases
import ../testing/opening { Device, open_case }
import ../testing/picture { board }
import ../testing/player { places }

with test_tabs

const won = "The Cloisters is lit"

// With just these lit, other districts are waiting, so the message has both of its links.
const lit: List<Int> = [0, 1]

fn phone(width: Int, height: Int) -> Device {
  Device { window: (width, height), has_touch_screen: true, frame_rate: 4 }
}

// Puts a finger on whatever is now at the middle of a box.
fn touch(tab: BrowserTab, box: BoundingBox) {
  main = tab.bounding_box(css("main"))
  tab.finger_down(css("main"), box.x + box.width / 2.0 - main.x, box.y + box.height / 2.0 - main.y)
}

fn tap(tab: BrowserTab, box: BoundingBox) {
  touch(tab, box)
  tab.finger_up()
}

test "one tap too many on a turn button doesn't leave the district, and a later tap does" {
  set_time_limit(2m)
  tab = open_case(cases.at_the_edge(aim: 210), lit: lit, device: phone(390, 664))
  button = tab.bounding_box("Turn counterclockwise")
  for count in 1..=4 {
    tap(tab, button)
    expect (count, tab.is_visible(won)) == (count, count >= 3)
    wait(500ms)
  }

  expect places(tab)[0] == "Pole B, facing 207°"
  expect tab.is_visible("A star, for lighting it with no hint")
  wait(1500ms)
  tap(tab, button)
  expect tab.title() == "Corn Exchange · Wedges of Light"
  tab.click("City map")
  expect tab.is_visible("The Cloisters, lit, with a star")
}

// Each screen is short enough to move the message, and together they put each link on the buttons.
test "on any screen, no tap where a turn button was follows a link for a second after a win" {
  set_time_limit(3m)
  (width, height) =
    each((320, 600), (360, 640), (390, 664), (390, 720), (390, 760), (740, 360), (568, 320))
  tab = open_case(cases.at_the_edge(aim: 208), lit: lit, device: phone(width, height))

  // On the last screen, this scrolls down to the buttons.
  tab.focus("Take down")
  buttons = ["Turn counterclockwise", "Turn clockwise"].map(label => tab.bounding_box(label))
  tap(tab, buttons[0])
  message = tab.bounding_box(css(".won"))
  expect message.y >= 0.0 and message.y + message.height <= F64(height)
  expect not message.overlaps(tab.bounding_box(board()))

  for pause in [0ms, 450ms] {
    wait(pause)
    for button in buttons { tap(tab, button) }
    expect tab.address() == "/?district=3"
  }

  // This tap begins within the second, and ends after it.
  wait(500ms)
  touch(tab, buttons[0])
  wait(100ms)
  tab.finger_up()
  expect tab.address() == "/?district=3"

  tab.tap("See it on the map")
  expect tab.is_visible("The Cloisters, lit, with a star")
}

test "a key follows a link at once, and so does a tap where the message covers no turn button" {
  is_covering = each(true, false)
  tab = open_case(
    cases.at_the_edge(aim: 208),
    lit: lit,
    device: phone(390, if is_covering { 664 } else { 900 }),
  )
  tab.tap("Turn counterclockwise")
  if is_covering {
    tab.press_in("See it on the map", "enter")
  } else {
    tab.tap("See it on the map")
  }

  expect tab.is_visible("The Cloisters, lit, with a star")
}

test "a second win, after Undo, gets its own second" {
  tab = open_case(cases.at_the_edge(aim: 208), lit: lit, device: phone(390, 664))
  button = tab.bounding_box("Turn counterclockwise")
  tap(tab, button)
  wait(2s)
  tab.press("ctrl+z")
  for _ in 0..2 { tap(tab, button) }
  expect tab.is_visible(won)
}
