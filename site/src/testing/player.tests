// What a player does on a district's screen, and what they're told there.
import test_tabs { BrowserTab, css, wait }
import ../rules/district { District }
import ../rules/geometry { Point }
import ../rules/rig { Mount }
import ../rules/wedge { Bearing }
import ../shapes/vector { Vector }
import ./picture { Picture, close_view, wait_for_paint, whole_view }

pub fn meter(tab: BrowserTab) -> List<Text> { tab.texts(css(".meter p")) }

// Where each lamp is, as a screen reader is told.
pub fn places(tab: BrowserTab) -> List<Text> {
  List.filled_by(tab.count(css(".lamp")), lamp => {
    tab.attribute(css(".lamp:nth-child({lamp + 1})"), "aria-description") else ""
  })
}

// Hangs the next lamp on a pole, and aims it in the same drag.
pub fn hang(tab: BrowserTab, pole: Point, aim: Bearing) {
  start = Vector.of(pole)
  whole_view(tab).drag(start, start + Vector.along(F64(aim)) * 60.0)
}

pub fn solve(tab: BrowserTab, district: District) {
  for mount in district.solution.mounts {
    Mount { pole, aim } = mount else panic("a solution uses every lamp")
    hang(tab, district.plan.poles[pole], aim)
  }
}

pub fn advice(tab: BrowserTab) -> Text { tab.texts(css(".advice")).join("") }

// Presses Hint, and returns what it says.
pub fn hint(tab: BrowserTab) -> Text {
  tab.click("Hint")
  wait(50ms)
  advice(tab)
}

pub fn is_close(tab: BrowserTab) -> Bool { tab.attribute("Look closer", "aria-pressed") == "true" }

// Presses Look closer, which should go to the ring that has this middle.
pub fn look_closer(tab: BrowserTab, middle: Point) -> Picture {
  tab.click("Look closer")
  wait_for_paint()
  expect is_close(tab)
  close_view(tab, middle)
}
