// One run of the load script with one valve setting, and the record of it. What that record means
// is for judging.stet, burner.stet and cautions.stet to say.
import ./engine { Engine, max_speed }
import ./starts
import ./units { Angle, Pascals, Picograms, Speed, Steps, steps_per_second, turn }
import ./valve { Timing }
import ./water { Account }
import ./workshop { Start, Workshop }

pub type Ending = finished | stalled | ran_away | boiled_dry

// How things stand after a step that ends at this speed, with this much in the boiler.
pub spec fn ending_at(speed: Int, water: Int) -> Ending {
  if speed.abs() > max_speed { return :ran_away }
  if speed <= 0 { return :stalled }
  if water == 0 { :boiled_dry } else { :finished }
}

// What happened over a stretch of time, including the step that ended it.
pub data Stretch {
  ending: Ending = :finished,
  steps: Steps = 0,
  turned: Angle = 0,
  slowest: Speed = Int.max_value(),
  fastest: Speed = Int.min_value(),
  water_used: Picograms = 0,
}

pub fn Stretch.mean_speed(self) -> Speed { @turned / @steps }

// Whether it took all of these steps, or else ended in one of them.
pub spec fn Stretch.was_given(self, steps: Int) -> Bool {
  if @ending is :finished { @steps == steps } else { 0 < @steps <= steps }
}

// Whether each of its steps went forward, and none too fast.
pub spec fn Stretch.went_forward(self) -> Bool {
  0 < @slowest and @fastest <= max_speed and @steps <= @turned <= @steps * max_speed
}

// Whether it's a true record of how the engine got from one state to the other.
spec fn Stretch.tells_of(self, before: Engine, after: Engine) -> Bool {
  if @steps == 0 {
    return after == before and @turned == 0 and @ending is :finished and @went_forward()
  }

  @steps > 0
    and after.angle == (before.angle + @turned).floor_mod(turn)
    and @ending == ending_at(after.drive.speed, after.ledger.held(:boiler))
    and if @ending is :finished {
      @went_forward() and after.forward_steps == before.forward_steps + @steps
    } else {
      true
    }
}

fn Stretch.followed_by(self, next: Stretch) -> Stretch {
  Stretch {
    ending: next.ending,
    steps: @steps + next.steps,
    turned: @turned + next.turned,
    slowest: min(@slowest, next.slowest),
    fastest: max(@fastest, next.fastest),
    water_used: @water_used + next.water_used,
  }
}

// Takes the steps one by one, until one ends the trial.
fn step_through(edit engine: Engine, steps: Steps) -> Stretch {
  require steps >= 0
  claim never allocates
  claim engine.ledger.filled == old engine.ledger.filled
  claim result.tells_of(old engine, engine), result.was_given(steps)

  var stretch = Stretch {}
  while stretch.steps < steps and stretch.ending is :finished {
    invariant stretch.tells_of(old engine, engine) and stretch.steps <= steps

    stretch.ending = match engine.step() {
      :forward => if engine.ledger.held(:boiler) == 0 { :boiled_dry } else { :finished }
      :still | :backward => :stalled
      :too_fast => :ran_away
    }

    speed = engine.drive.speed
    stretch.steps += 1
    stretch.turned += speed
    stretch.slowest = min(stretch.slowest, speed)
    stretch.fastest = max(stretch.fastest, speed)
  }

  stretch
}

// A cruise that fails is wasted, so a leg is kept short.
const longest_leg = 1 << 13

fn run_leg(edit engine: Engine, steps: Steps) -> Stretch {
  require steps > 0
  claim never allocates
  claim engine.ledger.filled == old engine.ledger.filled
  claim result.tells_of(old engine, engine), result.was_given(steps)

  used_before = engine.ledger.account().used()
  var leg = if engine.cruise(steps) is some(tally) {
    Stretch { steps, turned: tally.turned, slowest: tally.slowest, fastest: tally.fastest }
  } else {
    step_through(edit engine, steps)
  }

  leg.water_used = engine.ledger.account().used() - used_before
  leg
}

pub type LegLength = Steps where it > 0

// Looks in on a trial between its legs, so that the steps themselves do no work for it. No belt is
// put on or taken off during a leg.
pub trait Watcher {
  // Returns the most steps that the next leg may take.
  before_leg(edit self, engine: Engine) -> LegLength
  after_leg(edit self, leg: Stretch)
  after_run_up(edit self)
}

data Nobody {}

Nobody is Watcher {
  fn before_leg(edit self, _engine: Engine) -> LegLength { Int.max_value() }
  fn after_leg(edit self, _leg: Stretch) {}
  fn after_run_up(edit self) {}
}

fn run_for<W: Watcher>(edit engine: Engine, steps: Steps, edit watcher: W) -> Stretch {
  require steps >= 0
  claim never allocates
  claim engine.ledger.filled == old engine.ledger.filled
  claim result.tells_of(old engine, engine), result.was_given(steps)

  var stretch = Stretch {}
  while stretch.steps < steps and stretch.ending is :finished {
    length = min(min(watcher.before_leg(engine), longest_leg), steps - stretch.steps)
    leg = run_leg(edit engine, length)
    watcher.after_leg(leg)
    stretch = stretch.followed_by(leg)
  }

  stretch
}

// The stretch with that many more steps, unless it has ended the trial.
fn run_on<W: Watcher>(
  edit engine: Engine,
  so_far: Stretch,
  steps: Steps,
  edit watcher: W,
) -> Stretch {
  if so_far.ending is not :finished { return so_far }
  so_far.followed_by(run_for(edit engine, steps, edit watcher))
}

// With no time given, a run-up goes on by rounds for as long as the engine is gathering speed.
const run_up_round: Steps = 5 * steps_per_second
const longest_run_up: Steps = 120 * steps_per_second

// It's gathering speed if its fastest instant in the end of a round is more than this many
// thousandths above its fastest before that.
const end_of_round: Steps = steps_per_second
const settled_gain_thousandths = 5

fn is_gathering_speed(fastest_before: Speed, fastest: Speed) -> Bool {
  1000 * fastest > (1000 + settled_gain_thousandths) * fastest_before
}

// Whether it's the run-up that the file gives, or else one of 5 s, 10 s and so on up to 2 min. It
// states those times again on purpose, so that a slip in the constants above fails a proof.
spec fn is_whole_run_up(start: Start, steps: Int) -> Bool {
  if start.run_up is some(given) { return steps == given }
  0 < steps <= 120 * steps_per_second and steps % (5 * steps_per_second) == 0
}

fn run_up<W: Watcher>(edit engine: Engine, start: Start, edit watcher: W) -> Stretch {
  claim never allocates
  claim engine.ledger.filled == old engine.ledger.filled
  claim result.tells_of(old engine, engine)
  claim if result.ending is :finished { is_whole_run_up(start, result.steps) }

  if start.run_up is some(given) { return run_for(edit engine, given, edit watcher) }

  var stretch = Stretch {}
  while stretch.steps < longest_run_up and stretch.ending is :finished {
    earlier = run_on(edit engine, stretch, run_up_round - end_of_round, edit watcher)
    stretch = run_on(edit engine, earlier, end_of_round, edit watcher)
    if not is_gathering_speed(earlier.fastest, stretch.fastest) { break }
  }

  stretch
}

// Also returns the slowest instant in the first three quarters of the steps, which shows whether
// the engine was still losing speed in the last.
fn run_stage<W: Watcher>(edit engine: Engine, steps: Steps, edit watcher: W) -> (Stretch, Speed) {
  require steps >= 0
  claim never allocates
  claim engine.ledger.filled == old engine.ledger.filled
  claim result.0.tells_of(old engine, engine), result.0.was_given(steps)

  last_quarter = steps / 4
  early = run_for(edit engine, steps - last_quarter, edit watcher)
  (run_on(edit engine, early, last_quarter, edit watcher), early.slowest)
}

// The lists have an item for each of the workshop's machines.
pub data StageResult {
  stretch: Stretch,
  slowest_early: Speed,  // in the first three quarters of the stage
  boiler_pressure: Pascals,
  followed: List<Angle>,        // how much of the crank's turning reached it
  machine_speeds: List<Speed>,  // in the stage's last step
}

pub type Trial {
  pub readonly ending: Ending,
  pub readonly steps: Steps,          // from setting off to the ending
  pub readonly run_up: Steps,         // how many of those came before the script
  pub readonly forward_steps: Steps,  // how many of the last steps all turned the crank forward
  pub readonly last_speed: Speed,
  pub readonly stages: List<StageResult>,  // those that were begun
  pub readonly water: Account,
}

// Whether the crank moved forward in every step of the run-up and the script.
pub spec fn Trial.kept_turning(self, workshop: Workshop) -> Bool {
  is_whole_run_up(workshop.start, @run_up)
    and @forward_steps == @run_up + workshop.stages.sum(stage => stage.steps)
}

// Whether it has a result for each stage, and each took all of its steps forward.
pub spec fn Trial.finished_every_stage(self, workshop: Workshop) -> Bool {
  @stages.size == workshop.stages.size and every index, stage in @stages {
    stage.stretch.ending is :finished
      and stage.stretch.steps == workshop.stages[index].steps
      and stage.stretch.went_forward()
  }
}

// Whether it's called finished only if it got through the script, and otherwise for a true reason.
// Each of its stages is called finished only if it took all of its steps forward.
pub spec fn Trial.is_truthful(self, workshop: Workshop) -> Bool {
  @ending == ending_at(@last_speed, @water.boiler)
    and @stages.size <= workshop.stages.size
    and (every index, stage in @stages {
      stage.stretch.was_given(workshop.stages[index].steps)
        and (stage.stretch.ending is not :finished or stage.stretch.went_forward())
    })
    and if @ending is :finished {
      @kept_turning(workshop) and @finished_every_stage(workshop)
    } else {
      true
    }
}

pub fn run_watched<W: Watcher>(workshop: Workshop, timing: Timing, edit watcher: W) -> Trial {
  claim result.water.adds_up_to(workshop.engine.boiler.fill())
  claim result.is_truthful(workshop)

  var engine = starts.setting_off(workshop, timing)
  opening = run_up(edit engine, workshop.start, edit watcher)
  watcher.after_run_up()

  var ending = opening.ending, steps = opening.steps, stages = List<StageResult>()
  for index, stage in workshop.stages {
    invariant (index == 0 and ending is :finished)
      or ending == ending_at(engine.drive.speed, engine.ledger.held(:boiler))

    if ending is not :finished { break }

    // `LastLaps.replay` has to do to the engine whatever is done between stages here.
    engine.set_belts(stage.working)
    (stretch, slowest_early) = run_stage(edit engine, stage.steps, edit watcher)
    ending = stretch.ending
    steps += stretch.steps
    stages.push(StageResult {
      stretch,
      slowest_early,
      boiler_pressure: engine.boiler.pressure(),
      followed: engine.drive.followed(),
      machine_speeds: engine.drive.machine_speeds(),
    })
  }

  Trial {
    ending,
    steps,
    run_up: opening.steps,
    forward_steps: engine.forward_steps,
    last_speed: engine.drive.speed,
    stages,
    water: engine.ledger.account(),
  }
}

pub fn run(workshop: Workshop, timing: Timing) -> Trial {
  claim result.water.adds_up_to(workshop.engine.boiler.fill())
  claim result.is_truthful(workshop)

  var nobody = Nobody {}
  run_watched(workshop, timing, edit nobody)
}

// The results that figures are worked out from: those of the chosen stage, or else of them all.
pub fn Trial.scored_stages(self, chosen: Size?) -> [StageResult] {
  if chosen is some(index) { @stages[index..index + 1] } else { @stages[..] }
}
