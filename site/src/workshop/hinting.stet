// Asking for hints: when one is worked out, when it's shown, and when it's dropped.
import worker
import ../hints/guide { Guide }
import ../rules/district { District }
import ../rules/rig { Rig }
import ../saved

// `settled` is the lamps as they were last let go, and `drawn` follows a drag.
pub helper hinter(number: Size, district: District, settled: Rig, drawn: Rig) {
  pub var guide: Guide? = none
  pub var is_working = false

  live next_hint = @guide?.with_next_step()
  pub live has_run_out = @guide is not none and @next_hint is none

  // The verdict and the steps are about the lamps that are shown.
  tested claim @guide is not some(guide) or guide.rig == settled

  // No hint is shown without being counted against the star.
  tested claim @guide is none or not saved.would_hint_cost_star(number)

  fn show(guide: Guide) {
    claim saved.note_hint called

    saved.note_hint(number, district)
    @guide = guide
  }

  // Only the first hint takes a search.
  pub fn ask() {
    if @next_hint is some(next) { show(next) } else { @is_working = true }
  }

  // A hint is dropped if the lamps move while it's being worked out. A move that's been made stops
  // this task, by way of `after_move`, and a drag that hasn't been let go is noticed at its end.
  task work_out_first {
    run while @is_working

    asked = settled
    first = await first_hint(district, asked)
    @is_working = false
    if drawn == asked { show(first) }
  }

  // The guide says which of the hints that were already shown outlast the move.
  pub fn after_move(moved: Rig) {
    @is_working = false
    @guide = @guide?.after_move(moved)
  }
}

// The search can take a second on a slow phone, so a worker does it if one can be loaded in time.
fn first_hint(district: District, rig: Rig) -> Guide {
  if not await has_worker() { return Guide.start(district, rig) }
  await worker.run(() => Guide.start(district, rig)) else Guide.start(district, rig)
}

// A hint is due in two seconds, and the page may still have the search to do after this wait.
const worker_patience = 500ms

// Only the loading is timed, so that a long search isn't stopped and begun again.
fn has_worker() -> Bool {
  await race(
    () => await worker.run(() => true) else false,
    () => {
      await sleep(worker_patience)
      false
    },
  )
}
