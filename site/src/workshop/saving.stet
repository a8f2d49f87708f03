// Keeps a district's saved lamps in step with those on the screen, and with other tabs.
import ../rules/district { District }
import ../rules/rig { Rig }
import ../saved

// `settled` is the lamps as they were last let go, and `is_won` says whether they win.
pub helper saver(
  number: Size,
  district: District,
  settled: Rig,
  is_won: Bool,
  on.other_tab_move: Rig,
) {
  pub var last_saved = settled
  live newest_saved = saved.so_far.latest.get(number)

  // This is for any way of moving a lamp that's added later, and doesn't save its move.
  tested claim @last_saved == settled

  pub fn save(moved: Rig) {
    claim saved.record called

    @last_saved = moved
    saved.record(number, district, moved)
  }

  // Otherwise the next move here would be saved over what another tab has done in this district.
  task follow_other_tabs {
    restart on @newest_saved

    if @newest_saved is some(theirs) and theirs != @last_saved {
      // The bench ignores saved lamps that aren't this district's.
      if district.plan.fits(theirs) { @last_saved = theirs }
      on.other_tab_move(theirs)
    }
  }

  // The saved lamps may win a district whose saved win was damaged.
  task restore_win {
    if is_won and not saved.is_lit(number) { saved.record(number, district, settled) }
  }
}
