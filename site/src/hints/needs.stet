// Finds aims that meet a list of needs, or shows that there are none.
import ../rules/rig { Rig }
import ./aims { Aims }
import ../rules/wedge { Bearing }

// Something that any one lamp can see to, by having one of the aims that are listed for it.
pub data Need { by_lamp: List<Aims> }

pub spec fn Need.is_met_by(self, rig: Rig) -> Bool {
  any lamp in 0..@by_lamp.size { @is_met_by_lamp(rig, lamp) }
}

pub spec fn Need.is_met_by_lamp(self, rig: Rig, lamp: Int) -> Bool {
  rig.mounts.get(lamp) is some(some(mount))
    and @by_lamp.get(lamp) is some(aims)
    and aims.has(mount.aim)
}

// Whether each hung lamp has one of the aims that are open to it.
pub spec fn allows(open: [Aims], rig: Rig) -> Bool {
  open.size == rig.mounts.size and every lamp in 0..open.size {
    if rig.mounts[lamp] is some(mount) { open[lamp].has(mount.aim) }
  }
}

pub spec fn is_answer(needs: [Need], open: [Aims], rig: Rig) -> Bool {
  allows(open, rig) and every need in needs { need.is_met_by(rig) }
}

// Narrows each lamp's open aims until any choice among them meets every need.
pub fn narrow(needs: [Need], take open: List<Aims>) -> List<Aims>? {
  proved require every need in needs { need.by_lamp.size == open.size }
  claim if result is none {
    every rig: Rig { not is_answer(needs, old open, rig) }
  }

  claim if result is some(left) {
    left.size == old open.size and every lamp in 0..left.size {
      every aim: Bearing { not left[lamp].has(aim) or (old open)[lamp].has(aim) }
    }
  }

  need = needs[hardest(needs, open) else return open]
  for lamp, aims in need.by_lamp {
    // No answer has been ruled out, and none has an earlier lamp meet this need.
    invariant every rig: Rig {
      if is_answer(needs, old open, rig) {
        allows(open, rig) and every earlier in 0..lamp { not need.is_met_by_lamp(rig, earlier) }
      }
    }

    if open[lamp].overlaps(aims) {
      var tried = copy open
      tried[lamp].keep_only(aims)
      if narrow(needs, copy tried) is some(left) { return left }
      prove every rig: Rig {
        if allows(open, rig) and need.is_met_by_lamp(rig, lamp) { allows(tried, rig) }
      }

      // It's no use this lamp's meeting the need, so the other lamps' tries leave that out.
      open[lamp].remove_all(aims)
    }
  }

  none
}

// Of the needs that aren't yet sure to be met, the last that has the fewest lamps to meet it.
fn hardest(needs: [Need], open: [Aims]) -> Size? {
  claim if result is some(index) { index < needs.size }

  var found: Size? = none, fewest = open.size
  for index, need in needs {
    count = lamps_for(need, open) else continue
    if count <= fewest { (found, fewest) = (index, count) }
    if fewest == 0 { break }
  }

  found
}

// How many lamps could meet a need. This is none if one of them is sure to.
fn lamps_for(need: Need, open: [Aims]) -> Size? {
  var count = 0
  for lamp, aims in need.by_lamp {
    if not open[lamp].overlaps(aims) { continue }
    if open[lamp].is_within(aims) { return none }
    count += 1
  }

  count
}
