// A run of hints: the goal that they lead to, and what they've given away so far.
import ../rules/district { District, more_light_wins, wins }
import ../rules/plan { Plan }
import ../rules/rig { Mount, Rig }
import ../rules/wedge { Bearing }
import ./goal
import ./turning { can_win, is_turning }

// Each lamp has two steps, which are its pole in the goal and its aim there.
pub data Step { lamp: Size, gives_aim: Bool }

// `rig` is the lamps as they stand, and `verdict` says whether turning them can win.
pub type Guide {
  pub readonly plan: Plan,
  pub readonly rig: Rig,
  pub readonly goal: Rig,
  pub readonly verdict: Bool?,
  pub readonly chalked_steps: List<Step>,
}
  claim @plan.fits(@rig) and wins(@plan, @goal)
  // The verdict is never wrong, even once the lamps have moved.
  claim if @verdict is some(verdict) { verdict == can_win(@plan, @rig, none) }
  claim every step in @chalked_steps { is_to_do(step, @rig, @goal) }

fn pole_of(rig: Rig, lamp: Size) -> Size? { (try rig.mounts.get(lamp))?.pole }

// There's nothing to do for a lamp that the goal can do without.
fn is_to_do(step: Step, rig: Rig, goal: Rig) -> Bool {
  some(some(wanted)) = goal.mounts.get(step.lamp) else return false
  pole_of(rig, step.lamp) != wanted.pole or (step.gives_aim and rig.mounts[step.lamp] != wanted)
}

// The first hint, which is the only one that takes a search.
pub fn Guide.start(district: District, rig: Rig) -> Guide {
  require district.plan.fits(rig)
  claim result.plan == district.plan and result.rig == rig
  claim (result.verdict is not none) == (rig.first_spare() is none)
  claim result.verdict is none or result.chalked_steps.is_empty()

  var guide = Guide {
    plan: district.plan,
    rig,
    goal: goal.choose(district, rig),
    verdict: none,
    chalked_steps: [],
  }

  if rig.first_spare() is not none { return guide.with_next_step() else guide }
  guide.verdict = have_same_poles(rig, guide.goal)
  guide
}

fn have_same_poles(rig: Rig, other: Rig) -> Bool {
  claim result == is_turning(rig, other, none)

  rig.mounts.map(mount => mount?.pole) == other.mounts.map(mount => mount?.pole)
}

// Each further hint. Returns none if every step is done or chalked.
pub fn Guide.with_next_step(self) -> Guide? {
  // The hints never run out before a win.
  claim if result is none and @chalked_steps.is_empty() { wins(@plan, @rig) }
  claim if result is some(next) {
    next.plan == @plan
      and next.rig == @rig
      and next.verdict == @verdict
      and is_turning(@goal, next.goal, none)
      and undoes_no_step(self, next)
      and next.chalked_steps.last() is some(step)
      and next.chalked_steps == @chalked_steps + [step]
      and not @chalked_steps.has(step)
  }

  var next = self
  next.spare_needless_turns()
  step = next.step_to_give() else {
    proof if @chalked_steps.is_empty() { more_light_wins(@plan, next.goal, @rig) }
    return none
  }

  next.chalked_steps.push(step)
  next
}

spec fn undoes_no_step(before: Guide, after: Guide) -> Bool {
  every step: Step {
    is_to_do(step, before.rig, before.goal) or not is_to_do(step, after.rig, after.goal)
  }
}

// Poles come before aims, and empty poles before taken ones, which may be empty by then.
fn Guide.step_to_give(self) -> Step? {
  claim match result {
    some(step) => @is_to_give(step)
    none => every step: Step { not @is_to_give(step) }
  }

  claim if result is some(step) and step.gives_aim {
    every lamp: Size { not @is_to_give(Step { lamp, gives_aim: false }) }
  }

  poles = @steps_to_give(false)
  if poles.is_empty() { return @steps_to_give(true).first() }
  poles.first_where(step => @in_the_way_of(step.lamp) is none) else poles[0]
}

fn Guide.steps_to_give(self, gives_aim: Bool) -> List<Step> {
  claim every step: Step {
    result.has(step) == (step.gives_aim == gives_aim and @is_to_give(step))
  }

  var steps = List<Step>()
  for lamp in 0..@goal.mounts.size {
    invariant every step: Step {
      steps.has(step) == (step.lamp < lamp and step.gives_aim == gives_aim and @is_to_give(step))
    }

    if @is_to_give(Step { lamp, gives_aim }) { steps.push(Step { lamp, gives_aim }) }
  }

  steps
}

// A trade is one step, which is chalked for just one of its two lamps.
fn Guide.is_to_give(self, step: Step) -> Bool {
  if not is_to_do(step, @rig, @goal) or @chalked_steps.has(step) { return false }
  partner = @trades_with(step.lamp) else return true
  step.gives_aim or not @chalked_steps.has(Step { lamp: partner, gives_aim: false })
}

// The other lamp that's on the goal's pole for this one.
pub fn Guide.in_the_way_of(self, lamp: Size) -> Size? {
  holder = try @rig.lamp_on(try pole_of(@goal, lamp))
  if holder == lamp { none } else { holder }
}

pub fn Guide.trades_with(self, lamp: Size) -> Size? {
  holder = try @in_the_way_of(lamp)
  if @in_the_way_of(holder) == lamp { holder } else { none }
}

// Lets each lamp keep its aim if the goal wins that way. Sparing one may let another be spared.
fn Guide.spare_needless_turns(edit self) {
  claim identical(self, Guide { ..old self, goal: @goal }) and is_turning(old @goal, @goal, none)
  claim undoes_no_step(old self, self)
  claim every lamp in 0..@rig.mounts.size {
    if @goal_without_turning(lamp) is some(easier) { not wins(@plan, easier) }
  }

  while @easier_goal() is some(easier) { @goal = easier }
}

fn Guide.easier_goal(self) -> Rig? {
  for lamp in 0..@rig.mounts.size {
    easier = @goal_without_turning(lamp) else continue
    if turning.dark_pair(@plan, easier) is none { return easier }
  }

  none
}

// This is none unless the lamp is on the right pole, with a turn to come that isn't yet chalked.
fn Guide.goal_without_turning(self, lamp: Size) -> Rig? {
  (mount, wanted) = (try @rig.mounts[lamp], try @goal.mounts[lamp])
  if mount.pole != wanted.pole or not @is_to_give(Step { lamp, gives_aim: true }) { return none }
  var easier = @goal
  easier.swivel(lamp, mount.aim)
  easier
}

// Follows any change to the lamps. Returns none if the hints have to start afresh.
pub fn Guide.after_move(self, moved: Rig) -> Guide? {
  require @plan.fits(moved)
  claim (result is none) == any lamp in 0..moved.mounts.size { @strays(lamp, moved) }
  claim if is_turning(@rig, moved, none) { result is some(next) and next.verdict == @verdict }
  claim if result is some(next) {
    next.plan == @plan
      and next.rig == moved
      and next.goal == @goal
      and next.chalked_steps == @chalked_steps.filter(step => is_to_do(step, moved, @goal))
  }

  for lamp in 0..moved.mounts.size {
    if @strays(lamp, moved) { return none }
  }

  Guide {
    ..self,
    rig: moved,
    verdict: if have_same_poles(@rig, moved) { @verdict } else { none },
    chalked_steps: @chalked_steps.filter(step => is_to_do(step, moved, @goal)),
  }
}

// Whether the lamp has come down, or gone to a pole that isn't its goal's, without being displaced.
fn Guide.strays(self, lamp: Size, moved: Rig) -> Bool {
  (from, to) = (pole_of(@rig, lamp), pole_of(moved, lamp))
  if to == from or (to is not none and to == pole_of(@goal, lamp)) { return false }
  newcomer = moved.lamp_on(from else return true) else return true
  pole_of(@goal, newcomer) != from or pole_of(@rig, newcomer) != to
}

// Doing a step never clears the hints, and never undoes another. Each lamp has just two steps, so
// that's the most that it can be given.
pub fn following_makes_progress(
  guide: Guide,
  step: Step,
  aim_when_hung: Bearing,
) -> ProofOnly<Bool> {
  require guide.chalked_steps.has(step)
  claim result

  wanted = guide.goal.mounts[step.lamp] else panic("a step is for a lamp that the goal hangs")
  var moved = copy guide.rig
  moved.hang(
    step.lamp,
    if step.gives_aim { wanted } else { Mount { ..wanted, aim: aim_when_hung } },
  )
  after = guide.after_move(moved)
  proof_only(
    after is some(next) and not is_to_do(step, next.rig, next.goal) and undoes_no_step(guide, next)
  )
}
