// Hints give away a district's checked lighting a little at a time: a lamp's pole, and then its
// aim.
import ../rules/district { District }
import ../rules/wedge { Wedge }

pub data Hint { lamp: Size, pole: Size, wedge: Wedge, gives_aim: Bool }

pub fn all(district: District) -> List<Hint> {
  var hints = List<Hint>()
  for lamp, mount in district.solution.mounts {
    pole = mount?.pole else continue
    wedge = district.plan.wedge_of(district.solution, lamp) else continue
    for gives_aim in [false, true] { hints.push(Hint { lamp, pole, wedge, gives_aim }) }
  }

  hints
}
