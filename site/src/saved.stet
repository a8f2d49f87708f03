// What the browser keeps between visits.
import storage
import ./city/atlas
import ./city/draft { Draft }
import ./city/lots
import ./city/progress { Progress }
import ./rules/district { District }
import ./rules/rig { Rig }

live slot = storage.slot("progress", Progress(), from_text: Progress.read)

pub live so_far = @slot.value

// The suburbs are checked afresh whenever they're read, and not each time that a lamp is moved.
live drafts = @so_far.suburbs
live suburbs = @drafts.map(draft => draft.checked())

pub live all_lots = lots.of(atlas.districts.map(district => some(district)) + @suburbs, @so_far)

pub fn add_suburb(index: Size, suburb: Draft) { @slot.change(it => it.add_suburb(index, suburb)) }

pub fn record(number: Int, district: District, rig: Rig) {
  @slot.change(it => it.record(number, district, rig))
}
