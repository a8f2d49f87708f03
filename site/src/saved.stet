// What the browser keeps between visits.
import storage
import ./city/atlas
import ./city/draft { Draft }
import ./city/lots
import ./city/progress { Progress }
import ./rules/district { District }
import ./rules/rig { Rig }

live slot = storage.slot("progress", Progress(), from_text: Progress.read)

pub live so_far = @slot.value

// The suburbs and the wins are checked afresh when they change, and not each time that a lamp
// moves.
live drafts = @so_far.suburbs
live saved_wins = @so_far.lit
live hinted = @so_far.hinted
live suburbs = @drafts.map(draft => draft.checked())

pub live all_lots =
  lots.of(atlas.districts.map(district => some(district)) + @suburbs, @saved_wins, @hinted)

pub fn is_lit(number: Size) -> Bool { @all_lots.any(lot => lot.number == number and lot.is_lit()) }

pub fn has_star(number: Size) -> Bool {
  @all_lots.any(lot => lot.number == number and lot.has_star())
}

pub fn would_hint_cost_star(number: Size) -> Bool { not is_lit(number) and not @hinted.has(number) }

pub fn add_suburb(index: Size, suburb: Draft) { @slot.change(it => it.add_suburb(index, suburb)) }

pub fn record(number: Int, district: District, rig: Rig) {
  @slot.change(it => it.record(number, district, rig))
}

pub fn note_hint(number: Int, district: District) {
  @slot.change(it => it.note_hint(number, district))
}
