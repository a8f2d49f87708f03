import test_tabs { css, open_blank_tab, open_tab }
import ./city/atlas
import ./rules/samples { at }
import ./views/player { hang, meter, places, point_at, solve }

with test_tabs

const won = "Lamplighter's Row is lit"

test "lighting every street wins, and turning a lamp away again takes the banner down" {
  tab = open_tab("/?district=1")
  solve(tab, atlas.districts[0])
  expect meter(tab) == ["100% lit", "No dark patches"] and tab.is_visible(won)
  for _ in 0..3 { tab.press("shift+left") }
  expect not tab.is_visible(won)
}

test "sweeping through the answer doesn't win until the beam is let go there" {
  tab = open_tab("/?district=1")
  hang(tab, at(12, 110), 65)
  point_at(tab, 188.0, 24.0)
  tab.pointer_down()
  point_at(tab, 88.0, 75.0)
  expect meter(tab)[0] == "100% lit" and not tab.is_visible(won)
  tab.pointer_up()
  expect tab.is_visible(won)
}

test "the lamps are where they were left after a reload" {
  tab = open_tab("/?district=1")
  hang(tab, at(72, 54), 90)
  tab.press("right")
  tab.press_in("Pole D", "enter")
  tab.reload()
  expect places(tab) == ["Pole B, facing 91°", "Pole D, facing 84°"]
  tab.press("backspace")
  tab.reload()
  expect places(tab) == ["In the tray", "Pole D, facing 84°"]
}

test "saved lamps that make no sense are left in the tray" {
  tab = open_blank_tab()
  mounts = each(`{"pole":99,"aim":0},null`, `{"pole":1,"aim":0},{"pole":1,"aim":9}`, `oops`)
  tab.store(:local, "progress", `{"lit":{},"latest":{"0":{"mounts":[` + mounts + `]}}}`)
  tab.visit("/?district=1")
  expect places(tab) == ["In the tray", "In the tray"]
}

test "a district can still be won when the browser won't save" {
  tab = open_tab("/?district=1")
  tab.set_storage_full(true)
  solve(tab, atlas.districts[0])
  expect tab.is_visible(won)
}
