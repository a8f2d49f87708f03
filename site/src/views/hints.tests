// Plays by the hints' words, as a player would, and reads their chalk back.
import test_tabs { BrowserTab, css, open_tab, wait }
import ../city/atlas
import ../rules/geometry { Point }
import ../rules/samples { at }
import ../rules/wedge { bearing, turn_between }
import ../shapes/vector { Vector }
import ../testing/cases
import ../testing/opening { open_case }
import ../testing/picture { meters, wait_for_paint, whole_view }
import ../testing/player { advice, hint, meter, places, solve }

with test_tabs

const can_win = "These poles can win"
const cannot_win = "No turning can win from these poles"

fn shows_no_hint(tab: BrowserTab) -> Bool {
  advice(tab).starts_with("Swing") or advice(tab).starts_with("Drag a beam")
}

// The picture all round a pole, where its chalk would be.
fn round_pole(tab: BrowserTab, pole: Point) -> List<test_tabs.TestColor> {
  wait_for_paint()
  whole = whole_view(tab)
  List.filled_by(12, i => whole.color_at(Vector.of(pole) + Vector.along(F64(i) * 30.0) * 7.2))
}

fn word_after(words: Str, before: Str) -> Text {
  rest = words.cut_text(before).1 else panic("there's no \"{before}\" in: {words}")
  rest.cut(' ').0.cut_text("°").0.cut(',').0
}

// Does just what a hint's words say.
fn obey(tab: BrowserTab, words: Str) {
  color = word_after(words, " the ")
  lamp =
    ["gold", "rose", "violet", "orange", "lime", "blue", "pink"].find(color) else panic("{color}")
  button = css(".lamp:nth-child({lamp + 1})")
  if not words.starts_with("Turn") {
    return tab.drag(button, "Pole {word_after(words, " pole ")}")
  }

  aim_in = (word_after(places(tab)[lamp], "facing ").to_int(), word_after(words, "face ").to_int())
  (some(from), some(to)) = aim_in else panic("an aim is a number")
  turn = turn_between(bearing(from), bearing(to))
  key = if turn < 0 { "left" } else { "right" }
  tab.press_in(button, "enter")
  for _ in 0..turn.abs() / 10 { tab.press("shift+{key}") }
  for _ in 0..turn.abs() % 10 { tab.press(key) }
}

// Takes a hint and does it, until the district is won. Returns the hints.
fn follow(tab: BrowserTab) -> List<Text> {
  tab.set_frame_rate(4)
  var steps = List<Text>()
  while tab.count(css(".won")) == 0 {
    expect steps.size < 2 * places(tab).size
    before = places(tab)
    words = hint(tab)
    expect places(tab) == before
    obey(tab, words)
    steps.push(words)
  }

  steps
}

fn about_poles(steps: [Text]) -> List<Text> { steps.filter(step => not step.starts_with("Turn")) }

test "when one turn wins, the hints say so, and then give just that turn" {
  tab = open_case(cases.one_turn())
  poles = atlas.districts[0].plan.poles
  bare = poles.map(pole => round_pole(tab, pole))
  expect meter(tab)[0] == "87% lit" and hint(tab) == can_win
  expect poles.map(pole => round_pole(tab, pole)) == bare

  words = hint(tab)
  expect words.starts_with("Turn the rose 40° lamp on pole D to face ") and tab.is_disabled("Hint")
  expect 61 <= (word_after(words, "face ").to_int() else 0) <= 71
  obey(tab, words)
  expect tab.is_visible("Lamplighter's Row is lit")
}

test "poles that win only by a forgiven stone can win, and every step is a turn" {
  set_time_limit(2m)
  tab = open_case(cases.forgiven_stone())
  expect meter(tab)[0] == "99% lit" and hint(tab) == can_win
  expect about_poles(follow(tab)) == []
}

const trade = "Drag the rose 60° lamp onto the orange 50° lamp on pole B, so that they trade poles."

test "a trade names both lamps, and every step after it is a turn" {
  set_time_limit(2m)
  tab = open_case(cases.trade())
  expect meter(tab)[0] == "99% lit" and hint(tab) == cannot_win and hint(tab) == trade
  tab.drag("Pole I", "Pole B")
  expect shows_no_hint(tab) and about_poles(follow(tab)) == []
}

test "a chalked trade can be made with the keyboard, from either lamp, and no other can" {
  tab = open_case(cases.trade())
  (lamp, pole) = each(("Lamp 2, 60°", "Pole B"), ("Lamp 4, 50°", "Pole I"))
  before = places(tab)
  expect hint(tab) == cannot_win and hint(tab) == trade
  tab.press_in("Lamp 1, 70°", "enter")
  tab.press_in(pole, "enter")
  expect places(tab) == before

  tab.press_in(lamp, "enter")
  tab.press_in(pole, "enter")
  expect tab.texts(css(".lamp")) == ["70° Pole G", "60° Pole B", "50° Pole A", "50° Pole I"]
  expect hint(tab).starts_with("Turn")
}

test "taking a lamp down clears the chalk and the verdict, here or in another tab" {
  set_time_limit(2m)
  tab = open_case(cases.trade())
  mover = if each(false, true) { open_tab("/?district=3") } else { tab }
  (b, i) = (at(193, 27), at(195, 187))
  mover.press_in("Pole G", "enter")
  mover.click("Take down")
  bare_without = (round_pole(tab, b), round_pole(tab, i))
  mover.click("Undo")
  bare = (round_pole(tab, b), round_pole(tab, i))

  expect hint(tab) == cannot_win and hint(tab) == trade
  expect round_pole(tab, b) != bare.0 and round_pole(tab, i) != bare.1
  mover.click("Take down")
  expect shows_no_hint(tab) and (round_pole(tab, b), round_pole(tab, i)) == bare_without
  mover.click("Undo")
  expect shows_no_hint(tab) and hint(tab) == cannot_win
}

test "one lamp's move is the only step about a pole, and comes first if it's in the tray" {
  set_time_limit(2m)
  is_hung = each(true, false)
  tab = open_case(if is_hung { cases.one_move() } else { cases.one_in_tray() })
  if is_hung {
    expect meter(tab)[0] == "98% lit" and hint(tab) == cannot_win
  }

  steps = follow(tab)
  expect steps[0] == "Hang the violet 40° lamp on pole F, as chalked."
  expect about_poles(steps).size == 1
}

// README.md gives this as a limit.
test "a tap on a chalked pole hangs the usual lamp, and if that's the wrong one, the hints go" {
  set_time_limit(2m)
  tab = open_case(cases.one_move())
  expect hint(tab) == cannot_win and hint(tab) == "Hang the violet 40° lamp on pole F, as chalked."
  tab.tap("Pole F")
  expect places(tab)
    == ["Pole F, facing 106°", "Pole A, facing 240°", "Pole C, facing 200°", "Pole D, facing 171°"]
  expect meter(tab) == ["88% lit", "8 dark patches"] and advice(tab).starts_with("Swing the beams")
}

test "when no one change wins, lamps of equal angle stand in, and just two move" {
  set_time_limit(2m)
  tab = open_case(cases.two_moves())
  expect meter(tab)[0] == "97% lit" and hint(tab) == cannot_win
  before = tab.texts(css(".lamp"))
  expect about_poles(follow(tab)).size == 2
  expect tab.texts(css(".lamp")).count(label => not before.has(label)) == 2
}

test "Old Town is won from the tray by seven poles, and then the aims" {
  set_time_limit(3m)
  steps = follow(open_case(cases.all_in_tray()))
  expect about_poles(steps) == steps[..7]
}

test "a step's chalk outlasts a turn, and goes when it's done, and Undo then starts afresh" {
  set_time_limit(2m)
  tab = open_case(cases.one_move())
  f = at(5, 73)
  tab.drag("Pole C", "Pole F")
  bare = round_pole(tab, f)
  tab.click("Undo")

  expect hint(tab) == cannot_win
  words = hint(tab)
  tab.press("right")
  expect advice(tab) == words
  tab.click("Undo")
  tab.drag("Pole C", "Pole F")
  expect shows_no_hint(tab) and round_pole(tab, f) == bare and hint(tab).starts_with("Turn")
  tab.click("Undo")
  expect shows_no_hint(tab) and hint(tab) == cannot_win
}

test "hints can be taken ahead, and each aim is chalked along its beam's edge" {
  tab = open_tab("/?district=1")
  whole = whole_view(tab)
  expect hint(tab) == "Hang the gold 50° lamp on pole D, as chalked."
  expect hint(tab) == "Hang the rose 40° lamp on pole A, as chalked."
  expect not [40.0, 41.0, 42.0, 43.0, 44.0].any(x => whole.looks_lit(meters(x, 110)))
  expect hint(tab) == "Turn the gold 50° lamp on pole D to face 65°, as chalked."

  // That wedge's right edge is due east.
  expect [40.0, 41.0, 42.0, 43.0, 44.0].any(x => whole.looks_lit(meters(x, 110)))
  expect hint(tab) == "Turn the rose 40° lamp on pole A to face 243°, as chalked."
  expect tab.is_disabled("Hint")
  solve(tab, atlas.districts[0])
  expect tab.is_visible("Lamplighter's Row is lit")
}

test "a step to a taken pole names the lamp that's there" {
  tab = open_case(cases.case_of(11, ["tray", "tray", "tray", "tray", "tray", "tray", "B 0"]))
  for _ in 0..6 { _ = hint(tab) }
  expect hint(tab) == "Drag the gold 70° lamp to pole B, in place of the pink 20° lamp."
}

test "a hint is dropped if the lamps move while it's being worked out" {
  tab = open_case(cases.one_turn())
  whole = whole_view(tab)
  mover = each("key", "drag", "other tab")
  other = open_tab("/?district=1")
  tab.click("Hint")
  expect tab.attribute("Hint", "aria-busy") == "true"
  match mover {
    "key" => tab.press("right")
    "other tab" => other.press_in("Pole A", "right")
    else => {
      whole.press(meters(100, 70))
      whole.move_to(meters(100, 100))
    }
  }

  wait(2s)
  expect shows_no_hint(tab) and tab.attribute("Hint", "aria-busy") != "true"
}
