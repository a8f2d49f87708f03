import random
import ../city/atlas
import ../play/bench { Bench }
import ../testing/cases { Case, case_of, muddled }

fn start(case: Case) -> Guide { Guide.start(case.district(), case.rig) }
fn hinted(guide: Guide) -> Guide { guide.with_next_step() else panic("there's a step to give") }
fn pole(lamp: Size) -> Step { Step { lamp, gives_aim: false } }
fn aim(lamp: Size) -> Step { Step { lamp, gives_aim: true } }

fn after(guide: Guide, places: [Str]) -> Guide? { guide.after_move(case_of(0, places).rig) }

// Does a step as a player's drag would.
fn following(guide: Guide, step: Step) -> Guide {
  wanted = guide.goal.mounts[step.lamp] else panic("the goal hangs it")
  var rig = Bench(guide.plan, guide.rig).with_lamp_on(step.lamp, wanted.pole)
  if step.gives_aim { rig.swivel(step.lamp, wanted.aim) }
  guide.after_move(rig) else panic("following a step keeps the goal")
}

// Takes up to `ahead` hints before doing each step, until a win. Returns the steps that were given.
fn play(district: District, rig: Rig, ahead: Size = 1) -> List<Step> {
  var guide = Guide.start(district, rig), given = copy guide.chalked_steps
  while not district.is_won_by(guide.rig) {
    while guide.chalked_steps.size < ahead and guide.with_next_step() is some(next) {
      given.push(next.chalked_steps[guide.chalked_steps.size])
      guide = next
    }

    guide = following(guide, guide.chalked_steps[0])
  }

  expect given.size <= 2 * rig.mounts.size and Set.of(given).size == given.size
  expect given == given.sorted_by(step => step.gives_aim)

  // Each lamp that was turned on its own pole had to be.
  for step in given {
    if rig.mounts[step.lamp] is some(was) and was.pole == pole_of(guide.rig, step.lamp) {
      var unturned = copy guide.rig
      unturned.swivel(step.lamp, was.aim)
      expect not district.is_won_by(unturned)
    }
  }

  given
}

fn steps_for(case: Case) -> List<Step> { play(case.district(), case.rig) }
fn poles_for(case: Case) -> List<Step> { steps_for(case).filter(step => not step.gives_aim) }

expect start(cases.one_turn()).verdict == true and steps_for(cases.one_turn()) == [aim(1)]
expect start(cases.forgiven_stone()).verdict == true and poles_for(cases.forgiven_stone()) == []
expect start(cases.trade()).verdict == false and poles_for(cases.trade()) == [pole(1)]
expect start(cases.one_move()).verdict == false and poles_for(cases.one_move()) == [pole(2)]

expect start(cases.one_in_tray()).verdict is none
  and start(cases.one_in_tray()).chalked_steps == [pole(2)]

expect start(cases.two_moves()).verdict == false and poles_for(cases.two_moves()).size == 2
expect poles_for(cases.all_in_tray()).size == 7

test "doing what the hints say wins, whether they're taken one at a time or ahead" {
  set_time_limit(3m)
  (district, ahead) = (atlas.districts[each(0..12)], each(1, 3, 14))
  var rng = random.new(ahead)
  for careless_moves in [1, 2, 4, 8, 16] {
    _ = play(district, muddled(district, careless_moves, edit rng), ahead: ahead)
  }
}

test "a trade is given once, and the verdict goes when it's made" {
  guide = hinted(start(cases.trade()))
  expect guide.trades_with(1) == 3 and hinted(guide).chalked_steps[1].gives_aim
  traded = following(guide, pole(1))
  expect guide.verdict == false and traded.verdict is none and traded.chalked_steps.is_empty()
}

test "turning keeps the goal, the verdict and the chalk, until the step is done" {
  guide = hinted(start(cases.one_turn()))
  turned = after(guide, ["A 10", "D 200"]) else panic("it's kept")
  expect (turned.goal, turned.verdict, turned.chalked_steps)
    == (guide.goal, guide.verdict, [aim(1)])
  expect hinted(turned).chalked_steps == [aim(1), aim(0)] and hinted(turned).goal == guide.goal
  expect following(turned, aim(1)).chalked_steps.is_empty()
}

test "a lamp that's been nudged harmlessly isn't sent back" {
  nudged = after(start(cases.one_turn()), ["A 244", "D 90"]) else panic("it's kept")
  expect hinted(nudged).chalked_steps == [aim(1)] and hinted(nudged).with_next_step() is none
}

test "taking a lamp down, or hanging one off the goal's pole, starts afresh" {
  guide = hinted(start(cases.trade()))
  expect after(guide, ["G 0", "B 0", "A 0", "I 0"]) is not none
  expect after(guide, ["tray", "I 0", "A 0", "B 0"]) is none
  expect after(guide, ["G 0", "C 0", "A 0", "B 0"]) is none
  expect after(guide, ["A 0", "I 0", "G 0", "B 0"]) is none

  // The step is done, but the lamp that was in its way isn't where that would leave it.
  expect after(guide, ["G 0", "B 0", "A 0", "tray"]) is none
  expect after(guide, ["G 0", "B 0", "A 0", "C 0"]) is none
}

test "a lamp that a step sends to the tray doesn't start afresh" {
  var guide = start(case_of(11, ["tray", "tray", "tray", "tray", "tray", "tray", "B 0"]))
  while guide.with_next_step() is some(next) { guide = next }
  expect guide.chalked_steps.size == 14 and guide.in_the_way_of(0) == 6

  displaced = following(guide, pole(0))
  expect displaced.rig.mounts[6] is none and displaced.chalked_steps.size == 13
}
