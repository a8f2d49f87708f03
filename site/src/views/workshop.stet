// The screen on which a district is played.
import ../paint/board { Scene }
import ../play/bench { Bench }
import ../rules/darkness
import ../rules/district { District }
import ../shapes/vector { Vector }
import ./stage { Pinned, Stage }
import ./van { Van }
import ./words

pub view Workshop(district: District) {
  var bench = Bench(district.plan)

  live street_stones = darkness.street_stone_count(district.plan)
  live rig = @bench.rig
  live patches = darkness.patches(district.plan, @rig)
  live scene = Scene { rig: @rig, chosen: @bench.chosen, patches: @patches }

  <main class="workshop">
    <header>
      <h1>{district.name}</h1>
    </header>
    <Stage class="board" plan={district.plan} scene={@scene}>
      <Poles bench={@bench} on.use={@bench.use_pole(value)}/>
    </Stage>
    <aside>
      <Meter percent={darkness.percent_lit(@street_stones, @patches)} patch_count={@patches.size}/>
      <Van bench={@bench} on.pick={@bench.choose(value, is_picked: true)}/>
    </aside>
  </main>
}

view Poles(bench: Bench, on.use: Size) {
  for pole, point in bench.plan.poles key pole {
    <Pinned at={Vector.of(point)}>
      <button
        class="plain pole"
        aria-label="Pole {words.pole_name(pole)}"
        aria-description={words.pole_holds(bench, pole)}
        on.click={on.use(pole)}
      >
        if bench.rig.lamp_on(pole) is none { {words.pole_name(pole)} }
      </button>
    </Pinned>
  }
}

view Meter(percent: Int, patch_count: Size) {
  <div class="meter" role="status">
    <p class="lit"><strong>"{percent}%"</strong> " lit"</p>
    <p class="dark-count" class.none={patch_count == 0}>{words.patches_left(patch_count)}</p>
    <div class="bar"><div style.width="{percent}%"></div></div>
  </div>
}
