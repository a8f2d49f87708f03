// Which wins earn a star, and how Hint warns that it would cost one.
import json
import test_tabs { BrowserTab, css, open_blank_tab, open_tab, wait }
import ../city/atlas
import ../city/draft { Draft }
import ../city/old_city
import ../testing/opening {
  open_aimed_at, open_with, open_with_text, store_from_elsewhere, stored, with_lit,
}
import ../testing/player { hint, solve }

with test_tabs

const earned = "A star, for lighting it with no hint"

fn warns(tab: BrowserTab) -> Bool {
  is_shown = tab.texts(css(".hint")) == ["Hint costs the star"]
  expect is_shown == (tab.attribute("Hint", "aria-description") == "Costs this district's star")
  is_shown
}

fn tallies(tab: BrowserTab) -> List<Text> { tab.texts(css(".tally, .stars")) }

test "a win with no hint has a star for good, and a hint is remembered across a reload and tabs" {
  set_time_limit(2m)
  tab = open_tab("/?district=1")
  expect warns(tab)
  solve(tab, atlas.districts[0])
  expect tab.is_visible(earned)
  tab.click("Take all down")
  expect not warns(tab) and hint(tab).starts_with("Hang")

  tab.visit("/?district=2")
  expect warns(tab) and hint(tab).starts_with("Hang") and not warns(tab)
  tab.click("Pole A")
  tab.click("Take all down")
  tab.reload()
  second = open_tab("/?district=2")
  expect not warns(tab) and not warns(second)
  solve(second, atlas.districts[1])
  expect second.is_visible("Market Square is lit") and not second.is_visible(earned)

  second.click("See it on the map")
  expect tallies(second) == ["2 of 12 districts lit", "1 star"]
  expect second.is_visible("Lamplighter's Row, lit, with a star")
  expect second.is_visible("Market Square, lit")
  expect second.count(css(".star")) == 1 and second.count(css("[href='?district=1'] .star")) == 1
}

test "a city that was saved with three wins before there were stars has three" {
  wins = json.encode(with_lit([0, 1, 4]).lit)
  tab = open_with_text("/", `{"lit":` + wins + `,"latest":` + wins + `,"suburbs":[]}`)
  expect tallies(tab) == ["3 of 12 districts lit", "3 stars"] and tab.count(css(".star")) == 3
}

test "a new city has no stars" { expect tallies(open_tab("/"))[1] == "0 stars" }

test "a verdict alone costs the star, even when the browser won't save" {
  tab = open_aimed_at(238)
  tab.set_storage_full(each(false, true))
  expect hint(tab) == "These poles can win"
  tab.press("right")
  expect tab.is_visible("Lamplighter's Row is lit") and not tab.is_visible(earned)
}

test "a hint that's dropped, or left behind, costs nothing" {
  tab = open_aimed_at(238)
  tab.click("Hint")
  if each(false, true) {
    tab.click("City map")
    tab.click("Light Lamplighter's Row")
    tab.click("Pole A")
  } else {
    tab.press("left")
    tab.press("right")
  }

  wait(1s)
  expect warns(tab)
  tab.press("right")
  expect tab.is_visible(earned)
}

test "a tab that hasn't yet heard of another's hint earns no star" {
  tab = open_aimed_at(238)
  var theirs = stored(tab)
  theirs.note_hint(0, atlas.districts[0])
  store_from_elsewhere(tab, theirs, is_heard: false)
  tab.press("right")
  expect tab.is_visible("Lamplighter's Row is lit") and not tab.is_visible(earned)
}

test "a hint in a tab that hasn't yet heard of another's win takes no star away" {
  tab = open_tab("/?district=1")
  store_from_elsewhere(tab, with_lit([0]), is_heard: false)
  _ = hint(tab)
  tab.visit("/")
  expect tallies(tab) == ["1 of 12 districts lit", "1 star"]
}

test "a suburb earns a star, or loses it, as a district does" {
  is_hinted = each(false, true)
  var progress = with_lit([0])
  progress.add_suburb(0, Draft { ..old_city.drafts[1], name: "Alder Green" })
  tab = open_with("/?district=13", progress)
  if is_hinted { _ = hint(tab) }
  solve(tab, atlas.districts[1])
  expect tab.is_visible("Alder Green is lit") and tab.is_visible(earned) == not is_hinted
  tab.click("See it on the map")
  expect tallies(tab)[1] == (if is_hinted { "1 star" } else { "2 stars" })
}

test "Hint and its warning fit a narrow touch screen, and the button stays put when that goes" {
  tab = open_blank_tab()
  tab.add_touch_screen()
  tab.resize(each(320, 390), 844)
  tab.visit("/?district=1")
  expect warns(tab) and not tab.overflows_horizontally(css("main, .toolbar, .hint"))
  box = tab.bounding_box("Hint")
  _ = hint(tab)
  expect not warns(tab) and tab.bounding_box("Hint") == box
}
