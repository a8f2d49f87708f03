import ../rules/samples { courtyard, rig_of }

fn poles_of(bench: Bench) -> List<Size?> { bench.rig.mounts.map(mount => mount?.pole) }

test "empty poles get the lamps in turn, each facing the middle" {
  var bench = Bench(courtyard())
  bench.use_pole(1)
  bench.use_pole(2)
  expect bench.rig == rig_of(courtyard(), [(1, 315), (2, 225)]) and bench.chosen == 1
}

test "a pole that has a lamp keeps it, and that lamp is chosen" {
  var bench = Bench(courtyard(), rig_of(courtyard(), [(0, 10), (1, 20)]))
  bench.choose(2, is_picked: true)
  bench.use_pole(1)
  expect bench.rig == rig_of(courtyard(), [(0, 10), (1, 20)])
  expect bench.chosen == 1 and not bench.can_undo()
}

test "a picked lamp goes to the next empty pole, even if it's up and others are spare" {
  var bench = Bench(courtyard(), rig_of(courtyard(), [(0, 10)]))
  bench.choose(0, is_picked: true)
  bench.use_pole(2)
  expect poles_of(bench) == [some(2), none, none]
}

test "a run of nudges wraps past north, and is one step of Undo" {
  var bench = Bench(courtyard(), rig_of(courtyard(), [(0, 1)]))
  for _ in 0..3 { bench.nudge(-1) }
  expect bench.rig.mounts[0]?.aim == 358
  bench.undo()
  expect bench.rig.mounts[0]?.aim == 1 and not bench.can_undo()
  bench.redo()
  bench.nudge(10)
  bench.undo()
  expect bench.rig.mounts[0]?.aim == 358
}

test "a saved rig from some other plan is ignored" {
  expect Bench(courtyard(), Rig(9)).rig == Rig(3)
}

test "Undo goes back to the lamps that another tab saved, and no further" {
  var bench = Bench(courtyard(), rig_of(courtyard(), [(0, 10)]))
  bench.nudge(1)
  theirs = rig_of(courtyard(), [(1, 20), (2, 30)])
  bench.follow(theirs)
  bench.nudge(1)
  bench.undo()
  expect bench.rig == theirs and not bench.can_undo()
}

type Few = Int where 0 <= it < 3
type Move = use(Few) | pick(Few) | nudge(i8) | take_down | clear | undo | redo

test "whatever is done, the rig fits its plan, and Undo leads back to the start" (moves: [Move]) {
  var bench = Bench(courtyard())
  for move in moves {
    match move {
      :use(pole) => bench.use_pole(pole)
      :pick(lamp) => bench.choose(lamp, is_picked: true)
      :nudge(degrees) => bench.nudge(degrees)
      :take_down => bench.take_down()
      :clear => bench.clear()
      :undo => bench.undo()
      :redo => bench.redo()
    }

    expect bench.plan.fits(bench.rig)
  }

  while bench.can_undo() { bench.undo() }
  expect bench.rig == Rig(3)
}
