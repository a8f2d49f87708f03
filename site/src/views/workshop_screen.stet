// Lays out the screen on which a district is played, and passes on what the player does there.
import icons { Icon }
import widgets/tooltips
import ../address
import ../city/lots { Lot }
import ../paint/board { Scene }
import ../play/chalk
import ../play/command { Command }
import ../play/edge_marks
import ../play/session { Session }
import ../rules/darkness
import ../rules/district { District }
import ../saved
import ../workshop/hinting
import ../workshop/keys
import ../workshop/power { power_fade }
import ./controls { HintButton, LampControls, LookCloserButton, SoundButton, Toolbar }
import ./help { HelpButton }
import ./pieces { CarriedLamp, PatchCounts, Poles }
import ./score { Meter, Victory }
import ./stage { Stage, pointer_of }
import ./tray { Tray }
import ./words

// The screen may begin a drag or give one up. Whatever has to be saved goes to a handler.
pub view WorkshopScreen(
  number: Size,
  district: District,
  next: Lot?,
  edit session: Session,
  is_won: Bool,
  hinter: hinting.hinter,
  on.run: Command,
  on.use_pole: (Size, Size?),
  on.let_go: Int,
  on.hint,
) {
  live keyboard = keys.keyboard(on.escape: @session.cancel(), on.run: on.run(value))
  live power = power_fade(is_won)
  live bench = @session.bench
  live frame = @session.frame
  live rig = @session.rig()
  live street_stones = darkness.street_stone_count(district.plan)
  live patches = darkness.patches(district.plan, @rig)
  live edge_marks = edge_marks.of(@frame, district.plan.poles, @patches)
  live chalk = if not is_won and hinter.guide is some(guide) { chalk.of(guide) } else { [] }
  live scene = Scene {
    rig: @rig,
    chosen: @bench.chosen,
    patches: @patches,
    edge_marks: @edge_marks,
    chalk: @chalk,
    power: @power.level,
  }

  // The handler is also told which lamp is chalked for the pole.
  fn use_pole(pole: Size) {
    on.use_pole((pole, @chalk.first_where(piece => piece.pole == pole)?.lamp))
  }

  // A button that's let go in another window is never reported.
  task drop_on_blur {
    loop {
      await Window.wait_for(["blur"])
      @session.cancel()
    }
  }

  <title>"{district.name} · Wedges of Light"</title>
  <main
    class="workshop dark"
    class.dragging={@session.is_dragging()}
    on.pointermove={if @session.is_dragging() { @session.move(pointer_of(event, @frame)) }}
    on.pointerup={on.let_go(event.id)}
    on.pointercancel={@session.lose_pointer(event.id)}
    on.keydown={@keyboard.press(event)}
  >
    <header>
      <a class="back" href={address.of_map()}><Icon name={icons.map}/>"City map"</a>
      <h1>{district.name}</h1>
    </header>
    <Stage
      class="board"
      plan={district.plan}
      scene={@scene}
      frame={@frame}
      on.pointerdown={if event.button == 0 { @session.press_district(pointer_of(event, @frame)) }}
      // With a handler for moves too, the stage keeps the pointer when a drag leaves it, or leaves
      // the window. The moves themselves bubble up to <main>.
      on.pointermove={}
    >
      <Poles plan={district.plan} rig={@rig} frame={@frame} on.use={use_pole(value)}/>
      <PatchCounts edge_marks={@edge_marks} frame={@frame}/>
      if @session.in_the_air() is some((lamp, at)) {
        <CarriedLamp lamp={lamp} spread={district.plan.lamps[lamp]} at={at} frame={@frame}/>
      }
    </Stage>
    <aside>
      <div class="darkness">
        <Meter
          percent={darkness.percent_lit(@street_stones, @patches)}
          patch_count={@patches.size}
        />
        <LookCloserButton
          is_on={@frame is :close(_)}
          disabled={is_won}
          on.click={on.run(:look_closer)}
        />
      </div>
      <Tray
        lamps={district.plan.lamps}
        rig={@rig}
        chosen={@bench.chosen}
        on.lift={@session.press_tray(value.0, pointer_of(value.1, @frame))}
        on.pick={@session.interrupt().choose(value, is_picked: true)}
      />
      <LampControls bench={@bench} rig={@rig} on.run={on.run(value)}/>
      if is_won {
        <Victory name={district.name} has_star={saved.has_star(number)} next={next}/>
      } else {
        <p class="advice" aria-live="polite">
          {words.hint(hinter.guide) else words.advice(@bench.rig)}
        </p>
      }
      <Toolbar bench={@bench} on.run={on.run(value)}>
        <SoundButton/>
        <HelpButton/>
        <HintButton
          costs_star={saved.would_hint_cost_star(number)}
          disabled={is_won or hinter.has_run_out}
          aria-busy={hinter.is_working}
          on.click={on.hint()}
        />
      </Toolbar>
    </aside>
    <tooltips.Tooltips/>
  </main>
}
