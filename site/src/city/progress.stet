// What a player has done so far, as it's saved.
import json { Json }
import ../rules/district { District }
import ../rules/rig { Rig }
import ./draft { Draft }
import ./old_city

part progress_reading

// `lit` has the rig that last won each district, and `latest` has each one's lamps as they were
// left.
pub type Progress {
  pub readonly lit: Map<Int, Rig> = Map(),
  pub readonly latest: Map<Int, Rig> = Map(),
  // These are numbered on from the old city. They're only drafts, since saved text can be altered.
  pub readonly suburbs: List<Draft> = [],
  // The districts in which a hint was shown before the first win. Any other win has a star.
  pub readonly hinted: Set<Int> = Set(),
}

pub Progress is Json

pub fn Progress.new() -> Progress { Progress {} }

pub fn Progress.record(edit self, number: Int, district: District, rig: Rig) {
  // A district joins the map by being won, and in no other way.
  claim @lit.get(number)
    == (if district.is_won_by(rig) { some(rig) } else { (old @lit).get(number) })
  claim every other: Int { other == number or @lit.get(other) == (old @lit).get(other) }

  // Nothing that a player does afterward puts a district back in the dark.
  claim every other, _ in old @lit { @lit.has(other) }

  // The lamps are kept as they were left, win or not, and no suburb is lost.
  claim @latest.get(number) == rig and identical(@suburbs, old @suburbs)
  claim every other: Int {
    other == number or @latest.get(other) == (old @latest).get(other)
  }

  // No move wipes out a hint, or counts as one.
  claim identical(@hinted, old @hinted)

  @latest[number] = rig
  if district.is_won_by(rig) { @lit[number] = rig }
}

// A hint costs a district's star only until that's been won.
pub fn Progress.note_hint(edit self, number: Int, district: District) {
  spec is_won = (old @lit).get(number) is some(rig) and district.is_won_by(rig)
  claim every other: Int {
    @hinted.has(other) == ((old @hinted).has(other) or (other == number and not is_won))
  }

  claim identical(self, Progress { ..old self, hinted: @hinted })

  if @lit.get(number) is some(win) and district.is_won_by(win) { return }
  @hinted.add(number)
}

// This does nothing if another tab has already surveyed the suburb with that index.
pub fn Progress.add_suburb(edit self, index: Size, take suburb: Draft) {
  claim identical(@lit, old @lit) and identical(@latest, old @latest)
  claim if index == old @suburbs.size { @suburbs.get(index) == old suburb }
  claim @suburbs.size == (if index == old @suburbs.size { index + 1 } else { old @suburbs.size })
  claim every earlier, draft in old @suburbs { @suburbs.get(earlier) == draft }

  // A new suburb doesn't inherit the hint of one that was lost, and no other hint is wiped out.
  claim every number: Int {
    is_new = index == old @suburbs.size and number == old_city.drafts.size + index
    @hinted.has(number) == ((old @hinted).has(number) and not is_new)
  }

  if index != @suburbs.size { return }
  @suburbs.push(suburb)
  _ = @hinted.swap_remove(old_city.drafts.size + index)
}
