// Winning a district. However a lamp is moved, the move is saved, and a win reaches the map.
import random { Rng }
import test_tabs { BrowserTab, TestColor, open_tab }
import ../city/atlas
import ../play/command { Command }
import ../rules/rig { Rig }
import ../rules/samples { at }
import ../testing/opening { open_aimed_at, open_with, store_from_elsewhere, stored, with_lit }
import ../testing/picture { colors_all_over, meters, whole_view }
import ../testing/player { hang, meter, places, solve }
import ./words

with test_tabs

const won = "Lamplighter's Row is lit"

fn expect_on_the_map(tab: BrowserTab, lit_count: Size) {
  tab.visit("/")
  expect tab.is_visible("{lit_count} of 12 districts lit")
  expect tab.is_visible("Lamplighter's Row, lit, with a star")
}

test "lighting every street wins, and turning a lamp away again takes the banner down" {
  tab = open_tab("/?district=1")
  solve(tab, atlas.districts[0])
  expect meter(tab) == ["100% lit", "No dark patches"] and tab.is_visible(won)
  for _ in 0..3 { tab.press("shift+left") }
  expect not tab.is_visible(won)
}

test "sweeping through the answer doesn't win until the beam is let go there" {
  tab = open_tab("/?district=1")
  whole = whole_view(tab)
  hang(tab, at(12, 110), 65)
  whole.press(meters(188, 24))
  whole.move_to(meters(88, 75))
  expect meter(tab)[0] == "100% lit" and not tab.is_visible(won)
  whole.let_go()
  expect tab.is_visible(won)
}

test "a win by a key reaches the map" {
  (aim, key) = each((238, "right"), (250, "left"), (233, "shift+right"), (255, "shift+left"))
  tab = open_aimed_at(aim)
  expect not tab.is_visible(won)
  tab.press(key)
  expect tab.is_visible(won)
  expect_on_the_map(tab, 1)
}

test "a win by a turn button reaches the map" {
  (aim, button) = each((238, "Turn clockwise"), (250, "Turn counterclockwise"))
  tab = open_aimed_at(aim)
  expect not tab.is_visible(won)
  tab.click(button)
  expect tab.is_visible(won)
  expect_on_the_map(tab, 1)
}

test "the power fades in after a win, or comes on at once if stillness is preferred" {
  set_time_limit(2m)
  var at_rest = List<List<TestColor>>()
  tab = open_aimed_at(238)
  for is_still in [false, true] {
    tab.set_reduced_motion(is_still)
    tab.press("right")
    early = colors_all_over(tab, after: 400ms)
    late = colors_all_over(tab, after: 2s)
    later = colors_all_over(tab, after: 1s)
    expect (is_still, early == late, later == late) == (is_still, is_still, true)
    at_rest.push(late)
    tab.press("left")
  }

  expect at_rest[0] == at_rest[1]
}

test "a move that spoils a win is saved, and the win stays on the map" {
  tab = open_aimed_at(249)
  tab.press("right")
  tab.reload()
  expect places(tab) == ["Pole D, facing 65°", "Pole A, facing 250°"] and not tab.is_visible(won)
  expect_on_the_map(tab, 1)
}

test "a win reaches the map even when the browser won't save" {
  tab = open_aimed_at(238)
  tab.set_storage_full(true)
  tab.press("right")
  tab.click("See it on the map")
  expect tab.is_visible("1 of 12 districts lit")
}

test "two tabs that take turns keep each other's wins" {
  (first, second) = (open_with("/?district=2", with_lit([0])), open_tab("/?district=5"))
  for lamp in 0..3 {
    for (tab, number) in [(first, 1), (second, 4)] {
      district = atlas.districts[number]
      wedge = district.plan.wedge_of(district.solution, lamp) else panic("it's hung")
      hang(tab, wedge.tip, wedge.aim)
    }
  }

  expect stored(first) == with_lit([0, 1, 4])
}

test "a tab that hasn't yet heard of another's win doesn't save over it" {
  tab = open_with("/?district=2", with_lit([0]))
  store_from_elsewhere(tab, with_lit([0, 4]), is_heard: false)
  solve(tab, atlas.districts[1])
  expect_on_the_map(tab, 3)
}

type Pole = Int where 0 <= it < 4
type Step = command(Command) | enter(Pole) | carry(Pole, Pole) | from_tray(Pole) | solve | reload

// Look closer moves no lamp, and would hide the poles that these steps use.
const bench_commands = Command.all.filter(command => command != :look_closer)

fn label(pole: Pole) -> Text { "Pole {words.pole_name(pole)}" }

fn take_step(tab: BrowserTab, step: Step) {
  match step {
    :command(:clear) => if tab.is_enabled("Take all down") { tab.click("Take all down") }
    :command(command) => tab.press_in("Pole A", command.keys.replace("mod", "ctrl"))
    :enter(pole) => tab.press_in(label(pole), "enter")
    :carry(from, to) => tab.drag(label(from), label(to))
    :from_tray(pole) => tab.drag("Lamp 2, 40°", label(pole))
    :solve => {
      take_step(tab, :command(:clear))
      solve(tab, atlas.districts[0])
    }
    :reload => tab.reload()
  }
}

fn places_in(rig: Rig) -> List<Text> { [0, 1].map(lamp => words.lamp_place(rig, lamp)) }

// The tabs take turns, of three steps each. After each step, what's saved is what they all show,
// and the map has the last lamps that were shown to win. Returns how many different lightings won.
fn play(steps: [Step], tab_count: Size = 1) -> Size {
  var tabs: List<BrowserTab> = [open_aimed_at(238)]
  while tabs.size < tab_count { tabs.push(open_tab("/?district=1")) }

  var last_win: List<Text>? = none, wins = Set<List<Text>>()
  for index, step in steps {
    tab = tabs[index / 3 % tab_count]
    take_step(tab, step)
    shown = places(tab)
    for other in tabs { expect places(other) == shown }
    if tab.is_visible(won) {
      last_win = shown
      wins.add(shown)
    }

    progress = stored(tab)
    expect progress.latest.get(0).map(places_in) == shown
    expect progress.lit.get(0).map(places_in) == last_win
  }

  wins.size
}

test "Undo and Redo are saved, and so is each win that they return to" {
  set_time_limit(2m)

  // Choosing a lamp again makes the next nudge a step of its own.
  nudges: List<Step> = [:command(:turn_right), :enter(0), :command(:turn_right)]
  (undo, redo) = (Step.command(:undo), Step.command(:redo))
  expect play(nudges + [undo, undo, redo, redo, :command(:take_down), undo, redo]) == 2
}

test "every command, and every other way to move a lamp, is saved from a win" {
  set_time_limit(3m)
  moves: List<Step> = [:enter(1), :carry(0, 3), :carry(0, 1), :from_tray(3)]
  steps = bench_commands.map(command => Step.command(command)) + moves
  expect play(steps.flat_map(step => [Step.solve, step])) > 0
}

fn random_step(edit rng: Rng) -> Step {
  (pole, other) = (Pole(rng.below(4)), Pole(rng.below(4)))
  match rng.below(10) {
    0 => :enter(pole)
    1 => :carry(pole, other)
    2 => :from_tray(pole)
    3 => :solve
    4 => :reload
    else => :command(bench_commands[rng.below(bench_commands.size)])
  }
}

// Opening a tab is slow, so this plays a few long games and not many short ones.
test "whatever is done, what's saved is what's shown" {
  set_time_limit(3m)
  var rng = random.new(each(0..3)), steps = List<Step>()
  for _ in 0..30 { steps.push(random_step(edit rng)) }
  expect play(steps) > 0
}

test "whatever is done in either of two tabs, both show what's saved" {
  set_time_limit(3m)
  var rng = random.new(each(3..5)), steps = List<Step>()
  for _ in 0..30 { steps.push(random_step(edit rng)) }
  expect play(steps, tab_count: 2) > 0
}
