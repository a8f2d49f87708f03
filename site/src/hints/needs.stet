// What a win needs of the lamps' aims, and which need to see to first.
import ../rules/rig { Rig }
import ./aims { Aims }

// Something that any one lamp can see to, by having one of the aims that are listed for it.
pub data Need { by_lamp: List<Aims> }

pub spec fn Need.is_met_by(self, rig: Rig) -> Bool {
  any lamp in 0..@by_lamp.size { @is_met_by_lamp(rig, lamp) }
}

pub spec fn Need.is_met_by_lamp(self, rig: Rig, lamp: Int) -> Bool {
  rig.mounts.get(lamp) is some(some(mount))
    and @by_lamp.get(lamp) is some(aims)
    and aims.has(mount.aim)
}

// Whether each hung lamp has one of the aims that are open to it.
pub spec fn allows(open: [Aims], rig: Rig) -> Bool {
  open.size == rig.mounts.size and every lamp in 0..open.size {
    if rig.mounts[lamp] is some(mount) { open[lamp].has(mount.aim) }
  }
}

// Of the needs that aren't yet sure to be met, the last that has the fewest lamps to meet it.
pub fn hardest(needs: [Need], open: [Aims]) -> Size? {
  claim if result is some(index) { index < needs.size }

  var found: Size? = none, fewest = open.size
  for index, need in needs {
    count = lamps_for(need, open) else continue
    if count <= fewest { (found, fewest) = (index, count) }
    if fewest == 0 { break }
  }

  found
}

// How many lamps could meet a need. This is none if one of them is sure to.
fn lamps_for(need: Need, open: [Aims]) -> Size? {
  var count = 0
  for lamp, aims in need.by_lamp {
    if not open[lamp].overlaps(aims) { continue }
    if open[lamp].is_within(aims) { return none }
    count += 1
  }

  count
}
