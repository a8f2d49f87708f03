// The districts as the map shows them.
import ../rules/district { District }
import ../rules/rig { Rig }
import ./progress { Progress }

pub type Supply = cut_off | waiting | lit(Rig)

pub data Lot { key number: Size, district: District, supply: Supply }

pub fn Lot.is_lit(self) -> Bool { @supply is :lit(_) }

pub fn of(districts: [District], progress: Progress) -> List<Lot> {
  claim result.size == districts.size

  // Every district that's been won is on the map, with the light that won it.
  claim every number in 0..districts.size {
    result[number].district == districts[number]
      and (if progress.lit.get(number) is some(rig) {
        result[number].supply == :lit(rig)
      } else {
        not result[number].is_lit()
      })
  }

  List.filled_by(districts.size, number => {
    Lot { number, district: districts[number], supply: supply_of(progress, number) }
  })
}

fn supply_of(progress: Progress, number: Size) -> Supply {
  if progress.lit.get(number) is some(rig) { return :lit(rig) }
  if progress.has_power(number) { :waiting } else { :cut_off }
}

// The district to suggest: of those that are waiting, the one that has the fewest lamps.
pub fn easiest_waiting(lots: [Lot]) -> Lot? {
  lots.filter(lot => lot.supply == :waiting).min_by(lot => lot.district.plan.lamps.size)
}
