// The screen on which a district is played.
import icons { Icon }
import widgets/shortcuts
import widgets/tooltips
import ../city/lots { Lot }
import ../paint/board { Scene }
import ../play/bench { Bench }
import ../play/command { Command }
import ../play/edge_marks
import ../play/hints
import ../play/session { Session }
import ../rules/darkness
import ../rules/district { District }
import ../saved
import ../sound
import ../workshop/hinting
import ../workshop/power { power_fade }
import ./controls { HintButton, LampControls, LookCloserButton, SoundButton, Toolbar }
import ./help { HelpButton }
import ./pieces { CarriedLamp, PatchCounts, Poles }
import ./score { Meter, Victory }
import ./stage { Stage, pointer_of }
import ./tray { Tray }
import ./words

// `next` is the district to suggest once this one is won.
pub view Workshop(number: Size, district: District, next: Lot?) {
  var session = Session(Bench(district.plan, saved.so_far.latest.get(number)))
  var last_saved = @session.bench.rig
  var keys = shortcuts.Listener()

  live bench = @session.bench
  live settled = @session.bench.rig
  live frame = @session.frame
  live newest_saved = saved.so_far.latest.get(number)
  live is_won = district.is_won_by(@settled)
  live rig = @session.rig()
  live street_stones = darkness.street_stone_count(district.plan)
  live patches = darkness.patches(district.plan, @rig)
  live marks = edge_marks.of(@frame, district.plan.poles, @patches)
  live hinter = hinting.hinter(number, district, @settled, @rig)
  live power = power_fade(@is_won)
  live chalked = if not @is_won and @hinter.guide is some(guide) {
    hints.chalk_of(guide)
  } else {
    []
  }

  live scene = Scene {
    rig: @rig,
    chosen: @bench.chosen,
    patches: @patches,
    edge_marks: @marks,
    hints: @chalked,
    power: @power.level,
  }

  // The lamps that are moved are those of the district that's shown and judged.
  tested claim @bench.plan == district.plan

  // Look closer is disabled by a win, so a close view that outlasted one couldn't be left by it.
  tested claim not @is_won or @frame is :whole

  // No move goes unrecorded. A player moves lamps only by these three functions, and each commits.
  claim never uses Bench.settle except [run, use_pole, let_go]
  claim never uses Bench.nudge except [run]
  claim never uses Bench.undo except [run]
  claim never uses Bench.redo except [run]

  // This is for any way of moving a lamp that's added later.
  tested claim @last_saved == @settled

  // Every handler that may have moved a lamp ends with this.
  fn commit() {
    claim if old @settled != old @last_saved { saved.record called }

    if @settled == @last_saved { return }
    before = replace(edit @last_saved, @settled)
    saved.record(number, district, @settled)
    after_move()

    pole = @settled.mounts[@bench.chosen]?.pole
    if @is_won and not district.is_won_by(before) {
      sound.district_lit(district.plan.lamps.size)
    } else if pole is not none and pole != before.mounts[@bench.chosen]?.pole {
      sound.lamp_hung(@bench.chosen)
    }
  }

  fn after_move() {
    if @is_won { @session.show_whole() }
    @hinter.after_move(@settled)
  }

  fn take_hint() {
    @session.show_whole()
    @hinter.ask()
  }

  fn run(chosen: Command) {
    claim commit called

    chosen.run(edit @session.interrupt())
    commit()
  }

  fn use_pole(pole: Size) {
    claim commit called

    chalked_lamp = @chalked.first_where(hint => hint.pole == pole)?.lamp
    @session.interrupt().use_pole(pole, chalked_lamp: chalked_lamp)
    commit()
  }

  fn let_go(pointer_id: Int) {
    claim commit called

    @session.release(pointer_id)
    commit()
  }

  fn toggle_close_view() {
    claim identical(@session.bench, old @session.bench)
    claim saved.record never called and saved.note_hint never called

    @session.toggle_close_view()
  }

  fn press_key(event: KeyEvent) {
    if event.key == "Escape" { @session.cancel() }
    shortcut = @keys.press(event, command.all_shortcuts) else return
    match shortcut {
      :run(chosen) => run(chosen)
      :look_closer => if not event.repeat { toggle_close_view() }
    }
  }

  // Otherwise the next move here would be saved over what another tab has done in this district.
  task follow_other_tabs {
    restart on @newest_saved

    if @newest_saved is some(theirs) and theirs != @last_saved {
      @session.interrupt().follow(theirs)
      @last_saved = @settled
      after_move()
    }
  }

  // The saved lamps may win a district whose saved win was damaged.
  task restore_win {
    if @is_won and not saved.is_lit(number) { saved.record(number, district, @settled) }
  }

  // A button that's let go in another window is never reported.
  task drop_on_blur {
    loop {
      await Window.wait_for(["blur"])
      @session.cancel()
    }
  }

  <title>"{district.name} · Wedges of Light"</title>
  <main
    class="workshop dark"
    class.dragging={@session.is_dragging()}
    on.pointermove={if @session.is_dragging() { @session.move(pointer_of(event, @frame)) }}
    on.pointerup={let_go(event.id)}
    on.pointercancel={@session.lose_pointer(event.id)}
    on.keydown={press_key(event)}
  >
    <header>
      <a class="back" href="?"><Icon name={icons.map}/>"City map"</a>
      <h1>{district.name}</h1>
    </header>
    <Stage
      class="board"
      plan={district.plan}
      scene={@scene}
      frame={@frame}
      on.pointerdown={if event.button == 0 { @session.press_district(pointer_of(event, @frame)) }}
      on.pointermove={}
    >
      <Poles plan={district.plan} rig={@rig} frame={@frame} on.use={use_pole(value)}/>
      <PatchCounts marks={@marks} frame={@frame}/>
      if @session.in_the_air() is some((lamp, at)) {
        <CarriedLamp lamp={lamp} spread={district.plan.lamps[lamp]} at={at} frame={@frame}/>
      }
    </Stage>
    <aside>
      <div class="darkness">
        <Meter
          percent={darkness.percent_lit(@street_stones, @patches)}
          patch_count={@patches.size}
        />
        <LookCloserButton
          is_on={@frame is :close(_)}
          disabled={@is_won}
          on.click={toggle_close_view()}
        />
      </div>
      <Tray
        lamps={district.plan.lamps}
        rig={@rig}
        chosen={@bench.chosen}
        on.lift={@session.press_tray(value.0, pointer_of(value.1, @frame))}
        on.pick={@session.interrupt().choose(value, is_picked: true)}
      />
      <LampControls bench={@bench} rig={@rig} on.run={run(value)}/>
      if @is_won {
        <Victory name={district.name} has_star={saved.has_star(number)} next={next}/>
      } else {
        <p class="advice" aria-live="polite">
          {words.hint(@hinter.guide) else words.advice(@bench.rig)}
        </p>
      }
      <Toolbar bench={@bench} on.run={run(value)}>
        <SoundButton/>
        <HelpButton/>
        <HintButton
          costs_star={saved.would_hint_cost_star(number)}
          disabled={@is_won or @hinter.has_run_out}
          aria-busy={@hinter.is_working}
          on.click={take_hint()}
        />
      </Toolbar>
    </aside>
    <tooltips.Tooltips/>
  </main>
}
