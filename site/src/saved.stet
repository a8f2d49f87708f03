// What the browser keeps between visits.
import storage
import ./city/progress { Progress }
import ./rules/district { District }
import ./rules/rig { Rig }

live slot = storage.slot("progress", Progress())

pub live so_far = @slot.value

pub fn record(number: Int, district: District, rig: Rig) {
  @slot.change(it => it.record(number, district, rig))
}
