// A district that's being played. This view makes the player's moves, and tells the jobs in
// ../workshop of each one.
import ../city/lots { Lot }
import ../play/bench { Bench }
import ../play/command { Command }
import ../play/session { Session }
import ../rules/district { District }
import ../rules/rig { Rig }
import ../saved
import ../workshop/hinting
import ../workshop/move_sounds
import ../workshop/saving
import ./workshop_screen { WorkshopScreen }

// `next` is the district to suggest once this one is won.
pub view Workshop(number: Size, district: District, next: Lot?) {
  var session = Session(Bench(district.plan, saved.so_far.latest.get(number)))

  live settled = @session.bench.rig
  live is_won = district.is_won_by(@settled)
  live saver = saving.saver(number, district, @settled, @is_won, on.other_tab_move: follow(value))
  live hinter = hinting.hinter(number, district, @settled, @session.rig())

  // The lamps that are moved are those of the district that's shown and judged.
  tested claim @session.bench.plan == district.plan

  // No move goes unrecorded. A player moves lamps only by these three functions, and each finishes
  // its move.
  claim never uses Bench.settle except [run, use_pole, let_go]
  claim never uses Bench.nudge except [run]
  claim never uses Bench.undo except [run]
  claim never uses Bench.redo except [run]

  fn run(command: Command) {
    claim finish_move called

    command.run(edit @session.interrupt())
    finish_move()
  }

  fn use_pole(pole: Size, chalked_lamp: Size?) {
    claim finish_move called

    @session.interrupt().use_pole(pole, chalked_lamp: chalked_lamp)
    finish_move()
  }

  fn let_go(pointer_id: Int) {
    claim finish_move called

    @session.release(pointer_id)
    finish_move()
  }

  fn finish_move() {
    claim if old @settled != old @saver.last_saved { saved.record called }

    before = @saver.last_saved
    if @settled == before { return }
    @saver.save(@settled)
    after_any_move()
    move_sounds.play(district, before, @session.bench, @is_won)
  }

  // Another tab's move is already saved, and makes no sound here.
  fn follow(theirs: Rig) {
    @session.interrupt().follow(theirs)
    after_any_move()
  }

  // Look closer is disabled by a win, so a close view that outlasted one couldn't be left by it.
  tested claim not @is_won or @session.frame is :whole

  fn after_any_move() {
    if @is_won { @session.show_whole() }
    @hinter.after_move(@settled)
  }

  fn toggle_close_view() {
    claim identical(@session.bench, old @session.bench)
    claim saved.record never called and saved.note_hint never called

    @session.toggle_close_view()
  }

  fn take_hint() {
    @session.show_whole()
    @hinter.ask()
  }

  <WorkshopScreen
    number={number}
    district={district}
    next={next}
    session={edit @session}
    is_won={@is_won}
    hinter={@hinter}
    on.run={if value == :look_closer { toggle_close_view() } else { run(value) }}
    on.use_pole={use_pole(value.0, value.1)}
    on.let_go={let_go(value)}
    on.hint={take_hint()}
  />
}
