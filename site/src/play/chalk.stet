// The chalk that shows a guide's steps.
import ../hints/guide { Guide }
import ../rules/wedge { Wedge }

// One piece of chalk, which goes round a lamp's pole in the goal, or else along its beam there.
pub data Chalk { lamp: Size, pole: Size, wedge: Wedge, gives_aim: Bool }

// A trade is chalked round both of its poles.
pub fn of(guide: Guide) -> List<Chalk> {
  var pieces = List<Chalk>()
  for step in guide.chalked_steps {
    pieces.push(for_lamp(guide, step.lamp, step.gives_aim))
    if not step.gives_aim and guide.trades_with(step.lamp) is some(partner) {
      pieces.push(for_lamp(guide, partner, false))
    }
  }

  pieces
}

pub fn for_lamp(guide: Guide, lamp: Size, gives_aim: Bool) -> Chalk {
  (some(mount), some(wedge)) = (guide.goal.mounts[lamp], guide.plan.wedge_of(guide.goal, lamp))
    else panic("a step is for a lamp that the goal hangs")

  Chalk { lamp, pole: mount.pole, wedge, gives_aim }
}
