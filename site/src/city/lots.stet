// The districts as the map shows them.
import ../rules/district { District }
import ../rules/rig { Rig }
import ./grid { are_side_by_side }
import ./old_city
import ./suburbs

pub type Supply = cut_off | waiting | lit(Rig)

pub type Lot {
  pub readonly key number: Size,
  pub readonly district: District,
  pub readonly supply: Supply,
  is_hinted: Bool,
}
  // Whatever was saved, a district glows only with lamps that win it.
  claim if @supply is :lit(rig) { @district.is_won_by(rig) }

pub fn Lot.is_lit(self) -> Bool { @supply is :lit(_) }
pub fn Lot.has_star(self) -> Bool { @is_lit() and not @is_hinted }

// A none is a saved suburb that failed its check, which leaves a gap in the map. Saved text can be
// damaged, so each of `saved_wins` counts only if it does win.
pub fn of(districts: [District?], saved_wins: Map<Int, Rig>, hinted: Set<Int>) -> List<Lot> {
  claim every number, district in districts {
    district is none or result.any(lot => lot.number == number)
  }

  claim every lot in result { districts[lot.number] == lot.district }

  // Every district that's been won glows, with the lamps that won it, and no other does.
  claim every lot in result {
    match saved_wins.get(lot.number) {
      some(rig) if lot.district.is_won_by(rig) => lot.supply == :lit(rig)
      else => not lot.is_lit()
    }
  }

  claim every lot in result {
    lot.has_star() == (lot.is_lit() and not hinted.has(lot.number))
  }

  wins = List.filled_by(districts.size, number => checked_win(districts, saved_wins, number))
  var lots = List<Lot>()
  for number, found in districts {
    district = found else continue
    lots.push(Lot {
      number,
      district,
      supply: supply_of(wins, number),
      is_hinted: hinted.has(number),
    })
  }

  lots
}

fn checked_win(districts: [District?], saved_wins: Map<Int, Rig>, number: Size) -> Rig? {
  (district, rig) = (try districts[number], try saved_wins.get(number))
  if district.is_won_by(rig) { rig } else { none }
}

fn supply_of(wins: [Rig?], number: Size) -> Supply {
  if wins[number] is some(rig) { return :lit(rig) }
  if has_power(wins, number) { :waiting } else { :cut_off }
}

// Power comes in at district 0, and spreads from each lit district to those beside it. A suburb has
// a supply of its own.
fn has_power(wins: [Rig?], number: Size) -> Bool {
  if number == 0 or number >= old_city.drafts.size { return true }
  for other, win in wins {
    if win is not none and are_side_by_side(number, other) { return true }
  }

  false
}

// How many places the map needs, counting any gaps.
pub fn extent(lots: [Lot]) -> Size {
  if lots.last() is some(lot) { lot.number + 1 } else { 0 }
}

// The district to suggest: of those that are waiting, the one that has the fewest lamps.
pub fn easiest_waiting(lots: [Lot]) -> Lot? {
  lots.filter(lot => lot.supply == :waiting).min_by(lot => lot.district.plan.lamps.size)
}

// Suburbs come one at a time, and only once the player has lit something.
pub fn can_survey(lots: [Lot]) -> Bool {
  lots.any(lot => lot.is_lit())
    and lots.all(lot => lot.number < old_city.drafts.size or lot.is_lit())
    and extent(lots) < old_city.drafts.size + suburbs.most
}
