// Which sound a player's move makes, if any.
import ../play/bench { Bench }
import ../rules/district { District }
import ../rules/rig { Rig }
import ../sound

// Only the move that makes a win plays its tune. Otherwise there's a note if the chosen lamp has
// come to a new pole, so turning a lamp or taking it down is silent.
pub fn play(district: District, before: Rig, after: Bench, is_won: Bool) {
  pole = after.rig.mounts[after.chosen]?.pole
  if is_won and not district.is_won_by(before) {
    sound.district_lit(district.plan.lamps.size)
  } else if pole is not none and pole != before.mounts[after.chosen]?.pole {
    sound.lamp_hung(after.chosen)
  }
}
