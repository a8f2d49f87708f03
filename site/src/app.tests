import test_tabs { BrowserTab, TestColor, css, open_blank_tab, open_tab, wait }
import ./city/atlas
import ./rules/samples { at }
import ./shapes/townscape
import ./testing/opening { open_with, with_lit }
import ./testing/player { hang, meter, places, solve }

with test_tabs

fn offered(tab: BrowserTab) -> List<Text> { tab.texts(css(".waiting")) }

// The map's color at this many meters east and south of a district's middle.
fn color_near(tab: BrowserTab, number: Size, east: F64, south: F64) -> TestColor {
  wait(100ms)
  scale = tab.bounding_box(css("#map")).width / townscape.width
  middle = townscape.middle_of(number)
  tab.color_at(css("#map"), (middle.x + east) * scale, (middle.y + south) * scale)
}

fn glows(tab: BrowserTab, number: Size, east: F64, south: F64) -> Bool {
  color_near(tab, number, east, south).r > 120
}

// README.md walks a newcomer through these steps.
test "two taps and three keys win the first district, and the map then links to just three" {
  set_time_limit(2m)
  tab = open_tab("/")
  tab.click("Light Lamplighter's Row")
  tab.tap("Pole D")
  for _ in 0..2 { tab.press("shift+left") }
  tab.tap("Pole A")
  expect places(tab) == ["Pole D, facing 64°", "Pole A, facing 229°"]
  expect meter(tab) == ["92% lit", "1 dark patch"]
  tab.press("shift+right")
  expect tab.is_visible("Lamplighter's Row is lit")
  expect tab.is_visible("A star, for lighting it with no hint")

  tab.click("See it on the map")
  links = [
    "Lamplighter's Row, lit, with a star",
    "Market Square, 3 lamps",
    "Corn Exchange, 3 lamps",
  ]
  expect tab.count(css("nav a")) == 3
  expect links.map(link => tab.attribute(link, "href") else "")
    == ["?district=1", "?district=2", "?district=5"]

  // `texts` puts a space before the words that are only for a screen reader.
  names = [2, 3, 5, 6, 7, 8, 9, 10, 11].map(number => atlas.districts[number].name)
  expect tab.texts(css(".cut-off")) == names.map(name => "{name} , no power yet")
}

test "a won district glows on the map, and its neighbors are offered" {
  set_time_limit(2m)
  tab = open_tab("/")
  expect tab.is_visible("0 of 12 districts lit") and offered(tab) == ["Lamplighter's Row 2 lamps"]
  expect not glows(tab, 0, 0.0, -30.0)

  tab.click("Light Lamplighter's Row")
  solve(tab, atlas.districts[0])
  tab.click("See it on the map")
  expect tab.is_visible("1 of 12 districts lit")
  expect offered(tab) == ["Market Square 3 lamps", "Corn Exchange 3 lamps"]
  expect glows(tab, 0, 0.0, -30.0) and not glows(tab, 1, 0.0, 0.0)
}

test "the map shows the player's own lighting, and not the one that was checked" {
  tab = open_tab("/?district=1")
  hang(tab, at(188, 24), 243)
  hang(tab, at(12, 110), 65)
  tab.click("See it on the map")

  // With the lamps this way round, the street's west end is gold and its east end is rose.
  (west, east) = (color_near(tab, 0, -90.0, 35.0), color_near(tab, 0, 90.0, -48.0))
  expect west.g > east.g and west.b < east.b
}

test "the district that's suggested is the waiting one with the fewest lamps" {
  expect open_with("/", with_lit([0, 1])).texts(css("header .button")) == ["Light Corn Exchange"]
}

test "the next district starts afresh, and Back returns to the one that was won" {
  tab = open_tab("/?district=1")
  solve(tab, atlas.districts[0])
  tab.click("On to Market Square")
  expect tab.title() == "Market Square · Wedges of Light"
  expect meter(tab)[0] == "0% lit" and places(tab).size == 3 and tab.is_disabled("Undo")
  tab.back()
  expect tab.is_visible("Lamplighter's Row is lit")
}

test "a district stays on the map when its lamps are taken down afterward" {
  tab = open_with("/", with_lit([0]))
  tab.click("Lamplighter's Row, lit, with a star")
  tab.click("Take all down")
  tab.click("City map")
  expect tab.is_visible("1 of 12 districts lit") and glows(tab, 0, 0.0, -30.0)
}

test "an address for a district that isn't on offer shows the map" {
  tab = open_tab("/?district={each("2", "0", "13", "-1", "x")}")
  expect tab.is_visible("0 of 12 districts lit")
}

test "a win in another tab reaches the map" {
  map_tab = open_tab("/")
  solve(open_tab("/?district=1"), atlas.districts[0])
  expect map_tab.is_visible("1 of 12 districts lit")
}

test "lighting the last district wakes the whole city" {
  set_time_limit(2m)
  tab = open_with("/", with_lit([0, 1, 2, 3, 4, 5, 6, 7, 8, 9, 10]))
  tab.click("Light Old Town")
  solve(tab, atlas.districts[11])
  tab.click("See it on the map")
  expect tab.is_visible("12 of 12 districts lit") and tab.has_text(css(".story"), "whole city")
}

test "searchlights sweep the districts that are waiting, unless stillness is preferred" {
  set_time_limit(2m)
  is_still = each(false, true)
  tab = open_blank_tab()
  tab.set_reduced_motion(is_still)
  tab.set_frame_rate(4)
  tab.visit("/")

  var seen = Set<Int>()
  for _ in 0..6 {
    wait(1s)
    seen.add(tab.color_at(css(".waiting canvas"), 90.0, 62.0).a)
  }

  expect (seen.size == 1) == is_still
}

test "the map and the largest district fit a phone, held either way" {
  (width, height) = each((360, 700), (740, 360))
  tab = open_with("/", with_lit([0, 1, 2, 3, 7]))
  tab.resize(width, height)
  expect not tab.overflows_horizontally(css("main"))
  tab.click("Old Town, 7 lamps")
  expect not tab.overflows_horizontally(css("main"))
  board = tab.bounding_box(css("#board"))
  expect board.width > 320.0 and board.y >= 0.0 and board.y + board.height <= F64(height)
}

test "a district is large enough to play on a small phone that's held sideways" {
  tab = open_tab("/?district=1")
  tab.resize(568, 320)
  expect tab.bounding_box(css("#stage")).width >= 200.0
}

// These lie on both sides of each size at which the layout changes.
fn windows() -> List<(Int, Int)> {
  [320, 400, 576, 577, 680, 1280].flat_map(width => {
    [220, 280, 360, 512, 513, 800].map(height => (width, height))
  })
}

// Whatever sticks out of <main> is cut off, and can't be scrolled to.
fn expect_nothing_cut_off(tab: BrowserTab, window: (Int, Int)) {
  main = tab.bounding_box(css("main"))
  for box in tab.bounding_boxes(css("main :is(h1, a, button)")) {
    is_across = main.x <= box.x and box.x + box.width <= main.x + main.width
    is_down = main.y <= box.y and box.y + box.height <= main.y + main.height
    expect (window, is_across and is_down) == (window, true)
  }
}

test "in any window, all of the district shows at a size that can be played" {
  set_time_limit(3m)
  tab = open_with("/?district=12", with_lit([7]))
  for (width, height) in windows() {
    tab.resize(width, height)
    stage = tab.bounding_box(css("#stage"))
    is_large = stage.width >= min(200.0, 0.75 * F64(min(width, height)))
    is_whole = stage.y >= 0.0 and stage.y + stage.height <= F64(height)
    expect (width, height, is_large, is_whole) == (width, height, true, true)
    expect_nothing_cut_off(tab, (width, height))
  }
}

test "in any window, the map's title, links and buttons can all be reached" {
  set_time_limit(3m)
  tab = open_with("/", with_lit([0]))
  tab.set_frame_rate(4)
  for (width, height) in windows() {
    tab.resize(width, height)
    expect_nothing_cut_off(tab, (width, height))
  }
}

test "clicking and typing at random breaks nothing" {
  set_time_limit(3m)
  tab = open_with(each("/", "/?district=2"), with_lit([0]))
  tab.set_frame_rate(2)
  tab.run_random_steps(40)
}
