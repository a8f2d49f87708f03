import test_tabs { css, open_tab }
import ../city/atlas
import ../rules/darkness
import ../rules/samples { rig_of }
import ./player { looks_like_ring, looks_lit, meter, places }

with test_tabs

test "a district starts as one dark patch, with its lamps in the van" {
  tab = open_tab("/")
  expect meter(tab) == ["0% lit", "1 dark patch"]
  expect tab.texts(css(".lamp")) == ["50° Spare", "40° Spare"]
  expect not looks_lit(tab, 100.0, 80.0)
}

test "a lamp lights the street ahead of it, but not the houses or what's behind it" {
  tab = open_tab("/")
  tab.click("Pole A")
  expect places(tab) == ["Pole A, facing 229°", "In the van"]
  expect looks_lit(tab, 100.0, 80.0)
  expect not looks_lit(tab, 196.0, 20.0) and not looks_lit(tab, 100.0, 140.0)
}

test "the lamp that's picked in the van is the one that's hung" {
  tab = open_tab("/")
  tab.click("Lamp 2, 40°")
  tab.click("Pole D")
  expect places(tab) == ["In the van", "Pole D, facing 84°"]
}

test "the dark that's left has a ring drawn on it" {
  tab = open_tab("/")
  tab.click("Pole D")
  tab.click("Pole B")
  plan = atlas.districts[0].plan
  patches = darkness.patches(plan, rig_of(plan, [(3, 84), (1, 149)]))
  expect patches.size == 1 and meter(tab)[1] == "1 dark patch"
  for patch in patches {
    (x, y) = (F64(patch.ring.middle.x), F64(patch.ring.middle.y))
    expect looks_like_ring(tab, x, y + F64(patch.ring.radius))
  }
}
