// Opens the page for a test, with some progress already saved.
import json
import test_tabs { BrowserTab, open_blank_tab }
import ../city/atlas
import ../city/progress { Progress }
import ../rules/wedge { Bearing }
import ./cases { Case }

// Whatever is left out is as on a desktop, whose window is 1280 by 800.
pub data Device {
  window: (Int, Int)? = none,
  pixel_ratio: F64 = 1.0,
  has_touch_screen: Bool = false,
  prefers_stillness: Bool = false,
  frame_rate: Int? = none,
}

// The progress of someone who has already lit these districts, which are numbered from 0.
pub fn with_lit(numbers: [Int]) -> Progress {
  var progress = Progress()
  for number in numbers {
    progress.record(number, atlas.districts[number], atlas.districts[number].solution)
  }

  progress
}

pub fn stored(tab: BrowserTab) -> Progress {
  json.try_decode<Progress>(tab.stored(:local, "progress") else "") else panic("nothing is saved")
}

// Saves as another tab would. This one may be left unaware of it, as a frozen tab is.
pub fn store_from_elsewhere(tab: BrowserTab, progress: Progress, is_heard: Bool = true) {
  tab.store(:local, "progress", json.encode(progress), is_heard: is_heard)
}

// Each of the functions below comes down to this one, whose text may be damaged.
pub fn open_with_text(address: Str, text: Str, device: Device = Device {}) -> BrowserTab {
  tab = open_blank_tab()
  if device.has_touch_screen { tab.add_touch_screen() }
  if device.prefers_stillness { tab.set_reduced_motion(true) }
  if device.frame_rate is some(rate) { tab.set_frame_rate(rate) }
  if device.window is some((width, height)) {
    tab.resize(width, height, pixel_ratio: device.pixel_ratio)
  }

  tab.store(:local, "progress", text)
  tab.visit(address)
  tab
}

pub fn open_with(address: Str, progress: Progress, device: Device = Device {}) -> BrowserTab {
  open_with_text(address, json.encode(progress), device: device)
}

const every_district: List<Int> = List.filled_by(12, number => number)

// The other districts in `lit` have been won, which is what gives this one its power.
pub fn open_case(
  case: Case,
  lit: [Int] = every_district,
  device: Device = Device {},
) -> BrowserTab {
  var progress = with_lit(lit.filter(number => number != case.number))
  progress.record(case.number, case.district(), case.rig)
  open_with("/?district={case.number + 1}", progress, device: device)
}

// A new city's first district, with its second lamp chosen, and at this aim. It's won from 239 to
// 249 degrees.
pub fn open_aimed_at(aim: Bearing) -> BrowserTab {
  tab = open_case(cases.case_of(0, ["D 65", "A {aim}"]), lit: [])
  tab.click("Pole A")
  tab
}
