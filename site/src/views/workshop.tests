// Hangs and swings lamps in the whole view, and reads back what the screen shows.
import test_tabs { css, open_tab }
import ../city/atlas
import ../rules/darkness
import ../rules/samples { at, rig_of }
import ../testing/opening { open_with, with_lit }
import ../testing/picture { meters, wait_for_paint, whole_view }
import ../testing/player { advice, hang, meter, places }

with test_tabs

test "a district starts as one dark patch, with its lamps in the tray" {
  tab = open_tab("/?district=1")
  whole = whole_view(tab)
  expect meter(tab) == ["0% lit", "1 dark patch"]
  expect tab.texts(css(".lamp")) == ["50° Spare", "40° Spare"]
  expect not whole.looks_lit(meters(100, 80))
}

test "a lamp lights the street ahead of it, but not the houses or what's behind it" {
  tab = open_tab("/?district=1")
  whole = whole_view(tab)
  tab.click("Pole A")
  expect places(tab) == ["Pole A, facing 229°", "In the tray"]
  expect whole.looks_lit(meters(100, 80))
  expect not whole.looks_lit(meters(196, 20)) and not whole.looks_lit(meters(100, 140))
}

test "the advice follows the lamps out of the tray, and a screen reader hears what each pole holds" {
  tab = open_tab("/?district=1")
  expect advice(tab).starts_with("Tap a lettered pole")
  tab.tap("Pole D")
  expect advice(tab).starts_with("Drag a beam")
  tab.tap("Pole A")
  expect advice(tab).starts_with("Swing the beams")
  expect ["A", "B", "C", "D"].map(pole => tab.attribute("Pole {pole}", "aria-description") else "")
    == ["Holds lamp 2", "Empty", "Empty", "Holds lamp 1"]
}

test "the lamp that's picked in the tray is the one that's hung" {
  tab = open_tab("/?district=1")
  tab.click("Lamp 2, 40°")
  tab.click("Pole D")
  expect places(tab) == ["In the tray", "Pole D, facing 84°"]
}

test "each dark patch is counted, and has a ring drawn on it" {
  tab = open_tab("/?district=1")
  whole = whole_view(tab)
  hang(tab, at(12, 110), 80)
  hang(tab, at(188, 24), 255)
  plan = atlas.districts[0].plan
  patches = darkness.patches(plan, rig_of(plan, [(3, 80), (0, 255)]))
  expect patches.size == 2 and meter(tab)[1] == "2 dark patches"
  for patch in patches {
    (x, y) = (F64(patch.ring.middle.x), F64(patch.ring.middle.y))
    expect whole.looks_like_ring(meters(x, y + F64(patch.ring.radius)))
  }
}

test "a beam follows a drag, and the picture follows the beam" {
  tab = open_tab("/?district=1")
  whole = whole_view(tab)
  hang(tab, at(72, 54), 90)
  expect whole.looks_lit(meters(130, 56)) and not whole.looks_lit(meters(72, 100))
  whole.drag(meters(122, 54), meters(72, 104))
  expect places(tab)[0] == "Pole B, facing 180°"
  expect not whole.looks_lit(meters(130, 56)) and whole.looks_lit(meters(72, 100))
}

test "a lamp is dragged from the tray to a pole, on to another, and back to the tray" {
  tab = open_tab("/?district=1")
  tab.drag("Lamp 2, 40°", "Pole C")
  expect places(tab) == ["In the tray", "Pole C, facing 240°"]
  tab.drag("Pole C", "Pole B")
  expect places(tab) == ["In the tray", "Pole B, facing 149°"]
  tab.drag("Pole B", "Lamp 2, 40°")
  expect places(tab) == ["In the tray", "In the tray"]
}

test "a lamp that's dropped on a full pole sends the other one to the tray" {
  tab = open_tab("/?district=1")
  tab.drag("Lamp 1, 50°", "Pole C")
  tab.drag("Lamp 2, 40°", "Pole C")
  expect places(tab) == ["In the tray", "Pole C, facing 240°"]
}

test "Escape gives up a drag, and the rest of it does nothing" {
  tab = open_tab("/?district=1")
  whole = whole_view(tab)
  hang(tab, at(72, 54), 90)
  whole.press(meters(122, 54))
  whole.move_to(meters(72, 104))
  expect places(tab)[0] == "Pole B, facing 180°"
  tab.press("escape")
  whole.move_to(meters(22, 104))
  whole.let_go()
  expect places(tab)[0] == "Pole B, facing 90°"
}

test "a second finger is ignored, and an interrupted touch changes nothing" {
  tab = open_tab("/?district=1")
  whole = whole_view(tab)
  (second_from, second_to) = (whole.pixel(meters(128, 84)), whole.pixel(meters(150, 54)))
  whole.press(meters(72, 54), hand: :finger)
  tab.finger_down(css("#stage"), second_from.x, second_from.y, finger: 2)
  whole.move_to(meters(72, 104), hand: :finger)
  tab.finger_move(css("#stage"), second_to.x, second_to.y, finger: 2)
  tab.finger_up(finger: 2)
  expect places(tab) == ["Pole B, facing 180°", "In the tray"]
  tab.cancel_touch()
  expect places(tab) == ["In the tray", "In the tray"]
}

test "a stray touch that's interrupted doesn't end the mouse's drag" {
  tab = open_tab("/?district=1")
  whole = whole_view(tab)
  whole.press(meters(72, 54))
  whole.move_to(meters(72, 104))
  tab.finger_down(css(".advice"), 20.0, 20.0)
  tab.cancel_touch()
  whole.let_go()
  expect places(tab)[0] == "Pole B, facing 180°"
}

test "wherever another pointer lands, and however it ends, a drag comes out the same" {
  set_time_limit(2m)
  is_canceled = each(false, true)
  tab = open_tab("/?district=1")
  whole = whole_view(tab)
  whole.press(meters(72, 54))
  whole.move_to(meters(72, 104))

  for target in ["#stage", "[aria-label='Pole D']", ".lamp:last-child", ".advice", "h1"] {
    tab.finger_down(css(target), 20.0, 20.0)
    tab.finger_move(css(target), 60.0, 90.0)
    if is_canceled { tab.cancel_touch() } else { tab.finger_up() }
    expect (target, places(tab)) == (target, ["Pole B, facing 180°", "In the tray"])
  }

  whole.move_to(meters(122, 54))
  whole.let_go()
  expect places(tab) == ["Pole B, facing 90°", "In the tray"]
}

// The street covers 14,688 square meters. From pole B, 50 degrees due south makes a triangle with
// sides of 58.8 and 87.5 meters, which is 1,971 of them.
test "the meter gives the share of the street that's lit" {
  tab = open_tab("/?district=1")
  hang(tab, at(72, 54), 180)
  expect meter(tab)[0] == "13% lit"
}

test "dark stones are dotted, and lit ones aren't" {
  tab = open_tab("/?district=1")
  tab.resize(1280, 800, pixel_ratio: 3.0)
  whole = whole_view(tab)
  hang(tab, at(72, 54), 180)
  wait_for_paint()
  (dot, between) = (whole.color_at(meters(141, 51)), whole.color_at(meters(142, 52)))
  expect dot.b > 60 and between.b < 30
  expect whole.color_at(meters(73, 101)).b < whole.color_at(meters(73, 101)).r / 2
}

test "a building's shadow is drawn across the street behind it" {
  tab = open_with("/?district=3", with_lit([0, 1]))
  whole = whole_view(tab)
  hang(tab, atlas.districts[2].plan.poles[0], 135)
  expect whole.looks_lit(meters(40, 44)) and whole.looks_lit(meters(30, 110))
  expect not whole.looks_lit(meters(164, 168))
}

test "a lamp's icon is as wide as its wedge" {
  tab = open_tab("/?district=1")
  for icon in tab.bounding_boxes(css(".lamp:first-child path")) {
    half_angle = (icon.width / 2.0 / icon.height).asin().to_degrees()
    expect half_angle.round() == 25.0
  }
}

test "leaving for another window gives up a drag" {
  tab = open_tab("/?district=1")
  whole = whole_view(tab)
  whole.press(meters(72, 54))
  expect places(tab)[0] == "Pole B, facing 149°"
  tab.hide()
  tab.show()
  expect places(tab)[0] == "In the tray"
}
