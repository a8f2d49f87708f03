import test_tabs { css, open_tab }
import ../rules/samples { at }
import ../testing/picture { meters, whole_view }
import ../testing/player { hang, places }

with test_tabs

test "a lamp is hung, turned, moved and taken down with the keyboard alone" {
  tab = open_tab("/?district=1")
  tab.press_in("Lamp 2, 40°", "enter")
  tab.press_in("Pole D", "enter")
  for key in ["shift+left", "shift+left", "right", "right", "left"] { tab.press(key) }
  expect places(tab) == ["In the tray", "Pole D, facing 65°"]
  expect tab.texts(css("output")) == ["Pole D, facing 65°"]
  tab.press("n")
  tab.press("n")
  tab.press_in("Pole A", "enter")
  expect places(tab) == ["In the tray", "Pole A, facing 229°"]
  tab.press("backspace")
  expect places(tab) == ["In the tray", "In the tray"]
}

test "the buttons turn the chosen lamp, and are off while there's nothing to do" {
  tab = open_tab("/?district=1")
  for label in ["Turn clockwise", "Take down", "Undo", "Redo", "Take all down"] {
    expect tab.is_disabled(label)
  }

  tab.click("Pole D")
  tab.click("Pole A")
  tab.click("Turn clockwise")
  tab.click("Pole D")
  tab.click("Turn counterclockwise")
  expect places(tab) == ["Pole D, facing 83°", "Pole A, facing 230°"]
  tab.click("Take down")
  expect places(tab) == ["In the tray", "Pole A, facing 230°"]
}

test "Undo brings back lamps that were all taken down, and Redo takes them again" {
  tab = open_tab("/?district=1")
  hang(tab, at(72, 54), 90)
  tab.click("Take all down")
  tab.click("Undo")
  expect places(tab)[0] == "Pole B, facing 90°"
  tab.press("ctrl+shift+z")
  expect places(tab)[0] == "In the tray"
}

test "a key in the middle of a drag ends it, and letting go doesn't undo the key" {
  tab = open_tab("/?district=1")
  whole = whole_view(tab)
  hang(tab, at(72, 54), 90)
  whole.press(meters(122, 54))
  whole.move_to(meters(72, 104))
  tab.press("backspace")
  whole.move_to(meters(22, 104))
  whole.let_go()
  expect places(tab) == ["In the tray", "In the tray"]
}

test "turning the sound off is remembered" {
  tab = open_tab("/?district=1")
  tab.click("Turn sound off")
  tab.reload()
  expect tab.is_visible("Turn sound on")
}
