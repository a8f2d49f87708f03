// Lamps as they might stand in a district, for any test to start from.
import random { Rng }
import ../city/atlas
import ../rules/district { District }
import ../rules/rig { Mount, Rig }
import ../rules/wedge { Bearing, bearing }

pub data Case { number: Size, rig: Rig }

pub fn Case.district(self) -> District { atlas.districts[@number] }

// Each lamp in turn is its pole's letter and its aim, or "tray".
pub fn case_of(number: Size, places: [Str]) -> Case {
  var rig = Rig(places.size)
  for lamp, place in places {
    aim = place[2..].to_int() else continue
    rig.hang(lamp, Mount { pole: place[0] - 'A', aim })
  }

  Case { number, rig }
}

pub fn one_turn() -> Case { case_of(0, ["A 243", "D 90"]) }
pub fn forgiven_stone() -> Case { case_of(6, ["A 233", "F 80", "D 167", "J 45"]) }
pub fn trade() -> Case { case_of(2, ["G 342", "I 274", "A 100", "B 199"]) }
pub fn one_move() -> Case { case_of(6, ["J 16", "A 240", "C 200", "D 171"]) }
pub fn one_in_tray() -> Case { case_of(6, ["J 16", "A 240", "tray", "D 171"]) }

pub fn two_moves() -> Case {
  case_of(9, ["G 55", "K 330", "A 220", "D 191", "B 184", "H 102"])
}

// The Cloisters has one patch, at its east edge, which shrinks until the first lamp wins at 207°.
pub fn at_the_edge(aim: Bearing = 209) -> Case {
  case_of(2, ["B {aim}", "G 350", "A 103", "I 282"])
}

// Observatory Hill has a patch by its dome, at (116, 61), and another far to the west.
pub fn far_apart() -> Case { case_of(3, ["C 212", "D 57", "J 42", "B 197"]) }

pub fn two_stones() -> Case { case_of(4, ["A 139", "D 30", "G 287"]) }
pub fn beside_a_pole() -> Case { case_of(6, ["J 61", "D 158", "C 266", "F 63"]) }
pub fn all_in_tray() -> Case { Case { number: 11, rig: Rig(7) } }

// A district's checked lighting, after this many careless moves.
pub fn muddled(district: District, moves: Size, edit rng: Rng) -> Rig {
  var rig = district.solution
  for _ in 0..moves {
    (lamp, pole) = (rng.below(rig.mounts.size), rng.below(district.plan.poles.size))
    match rng.below(8) {
      0 => rig.take_down(lamp)
      1..=3 => rig.hang(lamp, Mount { pole, aim: rng.below(360) })
      else => rig.swivel(lamp, bearing((rig.mounts[lamp]?.aim else 0) + rng.below(41) - 20))
    }
  }

  rig
}
