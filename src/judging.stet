// Whether a trial ran the workshop, what went wrong if it didn't, and whether it was slow.
import ./trial { StageResult, Trial }
import ./workshop { Workshop }

// Why a setting didn't run the workshop. An engine can turn happily while a belt slides round its
// machine, so a jam and a slip are faults too. They have the positions of a stage and a machine.
pub type Fault =
  | stalled
  | ran_away
  | boiled_dry
  | jammed(stage: Size, machine: Size)
  | slipped(stage: Size, machine: Size)

fn lost_over_a_quarter(stage: StageResult, machine: Size) -> Bool {
  4 * stage.followed[machine] < 3 * stage.stretch.turned
}

// Whether at least three quarters of the crank's turning reached that machine in that stage. It
// states the quarter again on purpose, so that a slip in `lost_over_a_quarter` fails a proof.
spec fn drove(trial: Trial, stage: Int, machine: Int) -> Bool {
  0 <= stage < trial.stages.size
    and 0 <= machine < trial.stages[stage].followed.size
    and 100 * (trial.stages[stage].stretch.turned - trial.stages[stage].followed[machine])
      <= 25 * trial.stages[stage].stretch.turned
}

// Whether that machine was moving at the end of that stage.
spec fn left_turning(trial: Trial, stage: Int, machine: Int) -> Bool {
  0 <= stage < trial.stages.size
    and 0 <= machine < trial.stages[stage].machine_speeds.size
    and trial.stages[stage].machine_speeds[machine] != 0
}

// Whether no working machine jammed, or lost over a quarter of its turns, in that many stages.
spec fn worked_through(workshop: Workshop, trial: Trial, count: Int) -> Bool {
  count <= workshop.stages.size and every stage in 0..count {
    every machine in workshop.stages[stage].working {
      left_turning(trial, stage, machine) and drove(trial, stage, machine)
    }
  }
}

// Whether it got to the end, and every machine did its work.
pub spec fn ran_workshop(workshop: Workshop, trial: Trial) -> Bool {
  trial.ending is :finished and worked_through(workshop, trial, trial.stages.size)
}

// Whether it really went wrong, and is the kind of fault to report: the engine's own, or else one
// from the earliest stage that has any, with a jam before a slip.
pub spec fn Fault.is_first_in(self, workshop: Workshop, trial: Trial) -> Bool {
  match self {
    :stalled => trial.ending is :stalled
    :ran_away => trial.ending is :ran_away
    :boiled_dry => trial.ending is :boiled_dry
    :jammed(stage, machine) => trial.ending is :finished
      and stage < workshop.stages.size
      and worked_through(workshop, trial, stage)
      and workshop.stages[stage].working.has(machine)
      and not left_turning(trial, stage, machine)
    :slipped(stage, machine) => trial.ending is :finished
      and stage < workshop.stages.size
      and worked_through(workshop, trial, stage)
      and workshop.stages[stage].working.has(machine)
      and not drove(trial, stage, machine)
      and every other in workshop.stages[stage].working { left_turning(trial, stage, other) }
  }
}

pub fn find_fault(workshop: Workshop, trial: Trial) -> Fault? {
  claim (result is none) == ran_workshop(workshop, trial)
  claim if result is some(fault) { fault.is_first_in(workshop, trial) }

  match trial.ending {
    :stalled => :stalled
    :ran_away => :ran_away
    :boiled_dry => :boiled_dry
    :finished => machine_fault(workshop, trial, trial.stages.size)
  }
}

// Whether it got to the end of that stage, and every machine had done its work until then.
pub spec fn ran_through(workshop: Workshop, trial: Trial, stage: Size) -> Bool {
  stage < trial.stages.size
    and trial.stages[stage].stretch.ending is :finished
    and worked_through(workshop, trial, stage + 1)
}

pub fn is_faultless_through(workshop: Workshop, trial: Trial, stage: Size) -> Bool {
  claim result == ran_through(workshop, trial, stage)

  stage < trial.stages.size
    and trial.stages[stage].stretch.ending is :finished
    and machine_fault(workshop, trial, stage + 1) is none
}

// The first jam or slip in that many stages.
fn machine_fault(workshop: Workshop, trial: Trial, count: Size) -> Fault? {
  claim (result is none) == worked_through(workshop, trial, count)
  claim if trial.ending is :finished and result is some(fault) {
    fault.is_first_in(workshop, trial)
  }

  for index, stage in trial.stages[..count] {
    // No earlier stage had a fault, so one that's found here is the earliest.
    invariant worked_through(workshop, trial, index)

    working = workshop.stages[index].working
    for machine in working {
      if stage.machine_speeds[machine] == 0 { return :jammed(stage: index, machine: machine) }
    }

    for machine in working {
      if lost_over_a_quarter(stage, machine) { return :slipped(stage: index, machine: machine) }
    }
  }

  none
}

// Whether the crank turned at least as far in each stage as it would have at the bottom of the
// governor's band.
pub spec fn kept_up(workshop: Workshop, trial: Trial) -> Bool {
  bottom = workshop.engine.governor.bottom_of_band()
  every stage in trial.stages { stage.stretch.turned >= bottom * stage.stretch.steps }
}

// The position of the first stage whose mean speed is below the governor's band. That's no fault,
// but a slow setting is passed over for one that isn't, and has no reserve.
pub fn slow_stage(workshop: Workshop, trial: Trial) -> Size? {
  claim if trial.finished_every_stage(workshop) { (result is none) == kept_up(workshop, trial) }

  bottom = workshop.engine.governor.bottom_of_band()
  trial.stages.find_where(stage => stage.stretch.mean_speed() < bottom)
}
