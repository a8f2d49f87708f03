// What survives a reload, a second tab, damaged text and a browser that won't save.
import json
import test_tabs { BrowserTab, becomes_true, css, open_tab }
import ./city/atlas
import ./rules/samples { at }
import ./testing/opening { open_with, open_with_text, with_lit }
import ./testing/player { hang, places, solve }

with test_tabs

const won = "Lamplighter's Row is lit"

test "the lamps are where they were left after a reload" {
  tab = open_tab("/?district=1")
  hang(tab, at(72, 54), 90)
  tab.press("right")
  tab.press_in("Pole D", "enter")
  tab.reload()
  expect places(tab) == ["Pole B, facing 91°", "Pole D, facing 84°"]
  tab.press("backspace")
  tab.reload()
  expect places(tab) == ["In the tray", "Pole D, facing 84°"]
}

test "a move in one tab keeps the lamps that another tab has hung in that district" {
  (first, second) = (open_tab("/?district=1"), open_tab("/?district=1"))
  hang(first, at(72, 54), 90)
  second.press_in("Pole D", "enter")
  first.reload()
  expect places(first) == ["Pole B, facing 90°", "Pole D, facing 84°"]
}

// This is the first district's rig as it's saved, with these mounts.
fn first_rig(mounts: Str) -> Text { `[0,{"mounts":[` + mounts + `]}]` }

const nonsense = [
  `{"pole":99,"aim":0},null`,
  `{"pole":1,"aim":0},{"pole":1,"aim":9}`,
  `{"pole":1,"aim":360},null`,
  `{"pole":1,"aim":0}`,
  `"oops"`,
  `oops`,
]

fn open_with_lamps(mounts: Str) -> BrowserTab {
  open_with_text("/?district=1", `{"lit":[],"latest":[` + first_rig(mounts) + `]}`)
}

// Without this, the next test would pass even if its text were refused for its shape.
test "saved lamps that make sense are hung" {
  tab = open_with_lamps(`{"pole":1,"aim":0},{"pole":2,"aim":9}`)
  expect places(tab) == ["Pole B, facing 0°", "Pole C, facing 9°"]
}

test "saved lamps that make no sense are left in the tray" {
  tab = open_with_lamps(nonsense[each(0..nonsense.size)])
  expect places(tab) == ["In the tray", "In the tray"]
}

test "saved lamps that make no sense take no win off the map, even after the next save" {
  set_time_limit(2m)
  wins = json.encode(with_lit([0, 1, 2, 3, 4]).lit)
  text = `{"lit":` + wins + `,"latest":[` + first_rig(nonsense[each(0, 1)]) + `]}`
  tab = open_with_text("/", text)
  expect tab.is_visible("5 of 12 districts lit")
  tab.click("Lamplighter's Row, lit, with a star")
  hang(tab, at(72, 54), 90)
  tab.visit("/")
  expect tab.is_visible("5 of 12 districts lit")
}

test "text that couldn't all be read is kept aside when it's saved over" {
  text = `{"latest":[` + first_rig(each(`"oops"`, `oops`)) + `]}`
  tab = open_with_text("/?district=1", text)
  hang(tab, at(72, 54), 90)
  expect tab.stored_keys(:local).any(key => key != "progress" and tab.stored(:local, key) == text)
}

test "a district whose win was damaged rejoins the map when its winning lamps are seen" {
  damaged = first_rig(each(`"oops"`, `{"pole":3,"aim":65},null`))
  text = `{"lit":[` + damaged + `],"latest":` + json.encode(with_lit([0]).latest) + `}`
  tab = open_with_text("/?district=1", text)
  expect tab.is_visible(won)
  tab.click("See it on the map")
  expect tab.is_visible("1 of 12 districts lit")
}

test "a saved win whose lamps leave the streets dark isn't on the map" {
  tab = open_with_text("/", `{"lit":[` + first_rig(`{"pole":3,"aim":65},null`) + `]}`)
  expect tab.texts(css(".tally")) == ["0 of 12 districts lit"]
}

test "a new suburb doesn't inherit the win of one that's missing from what's saved" {
  set_time_limit(2m)
  var progress = with_lit([0])
  progress.record(12, atlas.districts[1], atlas.districts[1].solution)
  tab = open_with("/", progress)
  tab.click("Survey a new suburb")
  expect becomes_true(2s, () => tab.texts(css("h1")) == ["Alder Green"])
  tab.click("City map")
  expect tab.texts(css(".tally")) == ["1 of 13 districts lit"]
}

test "a district can still be won when the browser won't save" {
  tab = open_tab("/?district=1")
  tab.set_storage_full(true)
  solve(tab, atlas.districts[0])
  expect tab.is_visible(won)
}
