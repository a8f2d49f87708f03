// The chalk that shows a guide's steps.
import ../hints/guide { Guide }
import ../rules/wedge { Wedge }

pub data Hint { lamp: Size, pole: Size, wedge: Wedge, gives_aim: Bool }

// A trade marks both of its poles.
pub fn chalk_of(guide: Guide) -> List<Hint> {
  var hints = List<Hint>()
  for step in guide.chalked {
    hints.push(of(guide, step.lamp, step.gives_aim))
    if not step.gives_aim and guide.trades_with(step.lamp) is some(partner) {
      hints.push(of(guide, partner, false))
    }
  }

  hints
}

pub fn of(guide: Guide, lamp: Size, gives_aim: Bool) -> Hint {
  (some(mount), some(wedge)) = (guide.goal.mounts[lamp], guide.plan.wedge_of(guide.goal, lamp))
    else panic("a step is for a lamp that the goal hangs")

  Hint { lamp, pole: mount.pole, wedge, gives_aim }
}
