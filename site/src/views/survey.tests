import test_tabs { BrowserTab, becomes_true, css, open_tab, wait }
import ../city/draft { Draft, Lamp, Spot }
import ../city/progress { Progress }
import ../testing/opening { Device, open_with, store_from_elsewhere, stored, with_lit }
import ../testing/picture { colors_all_over }
import ../testing/player { places, solve }

with test_tabs

const button = "Survey a new suburb"

test "a suburb is surveyed, survives a reload, and joins the map once it's lit" {
  set_time_limit(2m)
  tab = open_with("/", with_lit([0]))
  tab.double_click(button)
  expect becomes_true(2s, () => tab.texts(css("h1")) == ["Alder Green"])
  [suburb] = stored(tab).suburbs else panic("there should be just one")

  tab.visit("/")
  expect tab.is_visible("1 of 13 districts lit") and not tab.is_visible(button)
  tab.click("Alder Green, {suburb.lamps.size} lamps")
  solve(tab, suburb.checked() else panic("it has no full lighting"))
  tab.click("See it on the map")
  expect tab.is_visible("2 of 13 districts lit") and tab.is_visible(button)
}

test "someone who leaves for a district during a survey stays in that district" {
  set_time_limit(2m)
  tab = open_with("/", with_lit([0]))
  tab.click(button)
  tab.click("Light Market Square")
  wait(2s)
  expect tab.texts(css("h1")) == ["Market Square"]
}

test "whatever is pressed on the map just before leaving it, the player stays where they went" {
  set_time_limit(3m)
  leaves_by_back = each(false, true)
  tab = open_with("/?district=1", with_lit([0]))
  tab.set_frame_rate(4)
  tab.click("City map")
  buttons = tab.texts(css("main button"))
  expect buttons.has(button)
  for label in buttons { tab.click(label) }

  if leaves_by_back { tab.back() } else { tab.click("Lamplighter's Row, lit, with a star") }
  always(() => tab.address() == "/?district=1", () => wait(5s))

  // Nor does anything that was left half done stop the buttons from working next time.
  tab.click("City map")
  tab.click(button)
  expect becomes_true(2s, () => tab.texts(css("h1")) == ["Alder Green"])
}

test "a newcomer isn't offered a suburb" { expect not open_tab("/").is_visible(button) }

test "a saved suburb is offered only if its lighting passes the check" {
  tab = open_with("/", with_lit([0]))
  sound = old_city.drafts[1]
  var progress = stored(tab)
  progress.add_suburb(0, Draft { ..sound, name: "Short End", lamps: sound.lamps[1..].list() })
  progress.add_suburb(1, Draft { ..sound, name: "Sound End" })
  store_from_elsewhere(tab, progress)
  expect tab.texts(css(".waiting")).last() == "Sound End 3 lamps"
  expect not tab.has_text(css("nav"), "Short End")
  tab.visit("/?district=13")
  expect tab.is_visible("1 of 13 districts lit")
}

test "a saved suburb that has no street isn't offered" {
  corners: List<Spot> = each([(5, 5), (5, 5), (5, 5)], [(0, 0), (200, 0), (200, 200), (0, 200)])
  lamp = Lamp { spread: 40, pole: 0, aim: 0 }
  solid = Draft { name: "Solid End", buildings: [corners], poles: [(100, 100)], lamps: [lamp] }
  tab = open_with("/", with_lit([0]))
  var progress = stored(tab)
  progress.add_suburb(0, solid)
  store_from_elsewhere(tab, progress)
  tab.visit("/?district=13")
  expect tab.is_visible("1 of 12 districts lit") and not tab.has_text(css("main"), "Solid End")
}

type OldDistrict = Int where 0 <= it < 12

// The first suburb has the streets and lamps of that district of the old city.
fn with_suburb_like(number: OldDistrict) -> Progress {
  var progress = with_lit([0])
  progress.add_suburb(0, Draft { ..old_city.drafts[number], name: "Alder Green" })
  progress
}

test "a suburb that another tab has surveyed afresh is played with its own lamps" {
  tab = open_with("/?district=13", with_suburb_like(1))
  store_from_elsewhere(tab, with_suburb_like(11))
  expect places(tab) == List.filled(7, "In the tray".text())
}

test "whichever suburb replaces another, each screen shows just what it would if loaded afresh" {
  set_time_limit(3m)
  (address, canvas) = each(("/?district=13", "#board"), ("/", "[href='?district=13'] canvas"))

  // The new suburb has as many lamps as the old one, or fewer, or more.
  (before, after) = each((1, 4), (11, 0), (0, 9))
  tab = open_with(address, with_suburb_like(before), device: Device { prefers_stillness: true })
  old_picture = colors_all_over(tab, canvas: canvas)

  store_from_elsewhere(tab, with_suburb_like(after))
  (words, new_picture) = (tab.screen(), colors_all_over(tab, canvas: canvas))
  expect new_picture != old_picture
  tab.reload()
  expect tab.screen() == words and colors_all_over(tab, canvas: canvas) == new_picture
}
