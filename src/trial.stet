// One run of the load script with one valve setting.
import ./engine { Engine }
import ./units { Angle, Pascals, Picograms, Speed, Steps }
import ./valve { Timing }
import ./water { Account }
import ./workshop { Workshop }

pub type Ending = finished | stalled | ran_away | boiled_dry

// What happened over a stretch of time, including the step that ended it.
pub data Stretch {
  ending: Ending = :finished,
  steps: Steps = 0,
  turned: Angle = 0,
  slowest: Speed = Int.max_value(),
  fastest: Speed = Int.min_value(),
  water_used: Picograms = 0,
}

pub fn Stretch.mean_speed(self) -> Speed { @turned / @steps }

fn Stretch.followed_by(self, next: Stretch) -> Stretch {
  Stretch {
    ending: next.ending,
    steps: @steps + next.steps,
    turned: @turned + next.turned,
    slowest: min(@slowest, next.slowest),
    fastest: max(@fastest, next.fastest),
    water_used: @water_used + next.water_used,
  }
}

// Takes the steps one by one, until one ends the trial.
fn step_through(edit engine: Engine, steps: Steps) -> Stretch {
  require steps >= 0
  claim never allocates
  claim engine.ledger.filled == old engine.ledger.filled
  claim if result.ending is :finished {
    result.steps == steps and engine.forward_steps == old engine.forward_steps + steps
  }

  var stretch = Stretch {}
  while stretch.steps < steps and stretch.ending is :finished {
    stretch.ending = match engine.step() {
      :forward => if engine.ledger.held(:boiler) == 0 { :boiled_dry } else { :finished }
      :still | :backward => :stalled
      :too_fast => :ran_away
    }

    speed = engine.drive.speed
    stretch.steps += 1
    stretch.turned += speed
    stretch.slowest = min(stretch.slowest, speed)
    stretch.fastest = max(stretch.fastest, speed)
  }

  stretch
}

// A cruise that fails is wasted, so a leg is kept short.
const longest_leg = 1 << 13

fn run_leg(edit engine: Engine, steps: Steps) -> Stretch {
  require steps >= 0
  claim never allocates
  claim engine.ledger.filled == old engine.ledger.filled
  claim if result.ending is :finished {
    result.steps == steps and engine.forward_steps == old engine.forward_steps + steps
  }

  used_before = engine.ledger.account().used()
  var leg = if engine.cruise(steps) is some(tally) {
    Stretch { steps, turned: tally.turned, slowest: tally.slowest, fastest: tally.fastest }
  } else {
    step_through(edit engine, steps)
  }

  leg.water_used = engine.ledger.account().used() - used_before
  leg
}

pub type LegLength = Steps where it > 0

// Looks in on a trial between its legs, so that the steps themselves do no work for it. No belt is
// put on or taken off during a leg.
pub trait Watcher {
  // Returns the most steps that the next leg may take.
  before_leg(edit self, engine: Engine) -> LegLength
  after_leg(edit self, leg: Stretch)
}

data Nobody {}

Nobody is Watcher {
  fn before_leg(edit self, _engine: Engine) -> LegLength { Int.max_value() }
  fn after_leg(edit self, _leg: Stretch) {}
}

fn run_for<W: Watcher>(edit engine: Engine, steps: Steps, edit watcher: W) -> Stretch {
  require steps >= 0
  claim never allocates
  claim engine.ledger.filled == old engine.ledger.filled
  claim if result.ending is :finished { engine.forward_steps == old engine.forward_steps + steps }

  var stretch = Stretch {}
  while stretch.steps < steps and stretch.ending is :finished {
    invariant if stretch.ending is :finished {
      stretch.steps <= steps and engine.forward_steps == old engine.forward_steps + stretch.steps
    }

    length = min(min(watcher.before_leg(engine), longest_leg), steps - stretch.steps)
    leg = run_leg(edit engine, length)
    watcher.after_leg(leg)
    stretch = stretch.followed_by(leg)
  }

  stretch
}

// `followed` has how much of the crank's turning reached each of the workshop's machines.
pub data StageResult { stretch: Stretch, boiler_pressure: Pascals, followed: List<Angle> }

pub type Trial {
  pub readonly ending: Ending,
  pub readonly steps: Steps,  // from the flick to the ending
  pub readonly forward_steps: Steps,  // how many of the last steps all turned the crank forward
  pub readonly stages: List<StageResult>,  // those that were begun
  pub readonly water: Account,
}

// Whether the crank moved forward in every step, from the flick to the end of the last stage.
pub spec fn Trial.kept_turning(self, workshop: Workshop) -> Bool {
  @forward_steps == workshop.start.run_up + workshop.stages.sum(stage => stage.steps)
}

pub fn run_watched<W: Watcher>(workshop: Workshop, timing: Timing, edit watcher: W) -> Trial {
  claim result.water.adds_up_to(workshop.engine.boiler.fill())
  claim if result.ending is :finished { result.kept_turning(workshop) }

  var engine = Engine.new(workshop.engine, timing, 0, workshop.start.flick)
  engine.set_belts(workshop.stages[0].working)
  run_up = run_for(edit engine, workshop.start.run_up, edit watcher)

  var ending = run_up.ending, steps = run_up.steps, stages = List<StageResult>()
  for stage in workshop.stages {
    if ending is not :finished { break }

    engine.set_belts(stage.working)
    stretch = run_for(edit engine, stage.steps, edit watcher)
    ending = stretch.ending
    steps += stretch.steps
    followed = engine.drive.followed()
    stages.push(StageResult { stretch, boiler_pressure: engine.boiler.pressure(), followed })
  }

  Trial {
    ending,
    steps,
    forward_steps: engine.forward_steps,
    stages,
    water: engine.ledger.account(),
  }
}

pub fn run(workshop: Workshop, timing: Timing) -> Trial {
  claim result.water.adds_up_to(workshop.engine.boiler.fill())
  claim if result.ending is :finished { result.kept_turning(workshop) }

  var nobody = Nobody {}
  run_watched(workshop, timing, edit nobody)
}

// Why a setting didn't run the workshop. A slip has the positions of its stage and its machine.
pub type Fault = stalled | ran_away | boiled_dry | slipped(stage: Size, machine: Size)

// An engine can turn happily while a belt slides round a jammed machine, so that's a fault too.
fn StageResult.lost_over_a_quarter(self, machine: Size) -> Bool {
  4 * @followed[machine] < 3 * @stretch.turned
}

pub fn Trial.fault(self, workshop: Workshop) -> Fault? {
  claim if result is none { @ending is :finished }

  match @ending {
    :stalled => return :stalled
    :ran_away => return :ran_away
    :boiled_dry => return :boiled_dry
    :finished => {}
  }

  for index, stage in @stages {
    for machine in workshop.stages[index].working {
      if stage.lost_over_a_quarter(machine) { return :slipped(stage: index, machine: machine) }
    }
  }

  none
}
