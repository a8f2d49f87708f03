import test_tabs { css, open_tab }
import ../testing/player { is_close, places }

with test_tabs

test "the help explains hints and stars, and opens at its top on a phone" {
  tab = open_tab("/?district=1")
  tab.resize(320, 600)
  tab.click("How to play")
  expect tab.bounding_box(css("dialog h2")).y > 0.0
  expect tab.has_text(css("dialog"), "whether turning can win")
  expect tab.has_text(css("dialog"), "first win with no hint")
}

test "the help explains Look closer, and lists its key" {
  tab = open_tab("/?district=1")
  tab.click("How to play")
  expect tab.has_text(css("dialog ul"), "Look closer, or Z, magnifies")
  expect tab.has_text(css("dialog ul"), "A blue mark at the edge points to each patch")
  expect tab.has_text(css("dialog dl"), "Look closer")
  tab.press("z")
  tab.click("Got it")
  expect not is_close(tab)
}

test "keys don't reach the lamps while the help is open" {
  tab = open_tab("/?district=1")
  tab.click("Pole D")
  tab.click("How to play")
  expect tab.is_visible("Choose the next lamp")
  tab.press("left")
  tab.click("Got it")
  expect places(tab)[0] == "Pole D, facing 84°"
}
