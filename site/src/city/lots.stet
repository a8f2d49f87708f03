// The districts as the map shows them.
import ../rules/district { District }
import ../rules/rig { Rig }
import ./old_city
import ./progress { Progress }
import ./suburbs

pub type Supply = cut_off | waiting | lit(Rig)

pub type Lot {
  pub readonly key number: Size,
  pub readonly district: District,
  pub readonly supply: Supply,
}
  // Whatever was saved, a district glows only with lamps that win it.
  claim if @supply is :lit(rig) { @district.is_won_by(rig) }

pub fn Lot.is_lit(self) -> Bool { @supply is :lit(_) }

// A none is a saved suburb that failed its check, which leaves a gap in the map.
pub fn of(districts: [District?], progress: Progress) -> List<Lot> {
  claim every number, district in districts {
    district is none or result.any(lot => lot.number == number)
  }

  claim every lot in result { districts[lot.number] == lot.district }

  // Every district that's been won glows, with the lamps that won it, and no other does.
  claim every lot in result {
    match progress.lit.get(lot.number) {
      some(rig) => lot.supply == :lit(rig)
      none => not lot.is_lit()
    }
  }

  var lots = List<Lot>()
  for number, found in districts {
    district = found else continue
    lots.push(Lot { number, district, supply: supply_of(progress, number) })
  }

  lots
}

// How many places the map needs, counting any gaps.
pub fn extent(lots: [Lot]) -> Size {
  if lots.last() is some(lot) { lot.number + 1 } else { 0 }
}

fn supply_of(progress: Progress, number: Size) -> Supply {
  if progress.lit.get(number) is some(rig) { return :lit(rig) }
  if progress.has_power(number) { :waiting } else { :cut_off }
}

// The district to suggest: of those that are waiting, the one that has the fewest lamps.
pub fn easiest_waiting(lots: [Lot]) -> Lot? {
  lots.filter(lot => lot.supply == :waiting).min_by(lot => lot.district.plan.lamps.size)
}

// Suburbs come one at a time, and only once the player has lit something.
pub fn can_survey(lots: [Lot]) -> Bool {
  lots.any(lot => lot.is_lit())
    and lots.all(lot => lot.number < old_city.drafts.size or lot.is_lit())
    and extent(lots) < old_city.drafts.size + suburbs.most
}
