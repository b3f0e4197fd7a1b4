// How much more load a valve setting could cope with, and what gives way next.
import parallel
import ./burner { BurnerNeed, burner_needed, had_steam_enough, is_short_of_steam }
import ./cautions { losing_stage }
import ./comparison { Verdict }
import ./engine
import ./judging { Fault, find_fault, kept_up, ran_workshop, slow_stage }
import ./line { Mistake }
import ./machine
import ./trial { Trial }
import ./valve { Timing }
import ./workshop { Workshop }

// Why a setting doesn't cope.
pub type Weakness = failed(Fault) | short_of_steam | slow

// Whether it ran the workshop, with steam enough, and within or above the governor's band.
pub spec fn coped(workshop: Workshop, trial: Trial) -> Bool {
  ran_workshop(workshop, trial) and had_steam_enough(workshop, trial) and kept_up(workshop, trial)
}

// Whether it's true of the trial, and no weakness that comes before it is.
spec fn Weakness.is_first_in(self, workshop: Workshop, trial: Trial) -> Bool {
  match self {
    :failed(fault) => not ran_workshop(workshop, trial) and fault.is_first_in(workshop, trial)
    :short_of_steam => ran_workshop(workshop, trial) and not had_steam_enough(workshop, trial)
    :slow => ran_workshop(workshop, trial)
      and had_steam_enough(workshop, trial)
      and not coped(workshop, trial)
  }
}

// It's none if the setting coped.
fn weakness(workshop: Workshop, trial: Trial) -> Weakness? {
  claim if trial.is_truthful(workshop) {
    (result is none) == coped(workshop, trial)
      and if result is some(found) { found.is_first_in(workshop, trial) } else { true }
  }

  if find_fault(workshop, trial) is some(fault) { return :failed(fault) }
  if is_short_of_steam(workshop, trial) { return :short_of_steam }
  if slow_stage(workshop, trial) is not none { return :slow }
  none
}

// The load is raised in steps of a tenth of the file's, until it's doubled.
pub const percent_a_step = 10
pub const last_step = 10

// Doubled, this is the most that a file could give.
const most_millinewton_meters = 25_000

pub fn check_torques(workshop: Workshop) {
  for each in workshop.engine.machines {
    if each.torque > 1000 * most_millinewton_meters {
      limit = "{most_millinewton_meters}mNm"
      fail Mistake { message: "the torque of {each.name} is over {limit}, so it can't be doubled" }
    }
  }
}

fn with_load_at(workshop: Workshop, step: Int) -> Workshop {
  // Each torque is raised by a tenth for each step, rounded down, and nothing else changes.
  claim result.engine.machines.size == workshop.engine.machines.size
  claim every index, each in workshop.engine.machines {
    spec raised = result.engine.machines[index]
    raised == machine.Design { ..each, torque: raised.torque }
      and raised.torque == each.torque * (10 + step) / 10
  }

  claim result == Workshop {
    ..workshop,
    engine: engine.Design { ..workshop.engine, machines: result.engine.machines },
  }

  machines = workshop.engine.machines.map(each => machine.Design {
    ..each,
    torque: each.torque * (100 + step * percent_a_step) / 100,
  })

  Workshop { ..workshop, engine: engine.Design { ..workshop.engine, machines } }
}

fn weakness_at(workshop: Workshop, timing: Timing, step: Int) -> Weakness? {
  spec raised = with_load_at(workshop, step)
  claim (result is none) == coped(raised, trial.run(raised, timing))
  claim if result is some(found) { found.is_first_in(raised, trial.run(raised, timing)) }

  loaded = with_load_at(workshop, step)
  weakness(loaded, trial.run(loaded, timing))
}

// `steps` is the last step that's coped with, or -1 if the file's own load isn't.
pub data Reserve { steps: Int, gives_way: Weakness? }

pub fn Reserve.percent(self) -> Int? {
  if @steps < 0 { none } else { @steps * percent_a_step }
}

pub spec fn copes_at(workshop: Workshop, timing: Timing, step: Int) -> Bool {
  loaded = with_load_at(workshop, step)
  coped(loaded, trial.run(loaded, timing))
}

// Whether the setting copes at every raised load up to this one, and gives way as is said at the
// next, unless this is the last.
spec fn Reserve.is_true_of(self, workshop: Workshop, timing: Timing) -> Bool {
  0 <= @steps <= 10
    and (every step in 1..=@steps { copes_at(workshop, timing, step) })
    and match @gives_way {
      none => @steps == 10
      some(found) => {
        next = with_load_at(workshop, @steps + 1)
        @steps < 10 and found.is_first_in(next, trial.run(next, timing))
      }
    }
}

// How many trials to run side by side. It changes no answer.
pub type Cores = Size where it > 0

// The reserve of a setting that copes with the file's own load. The steps go in batches, so that
// even one setting has work for every core, and few are tried past the one that gives way.
fn climb(workshop: Workshop, timing: Timing, cores: Cores) -> Reserve {
  claim result.is_true_of(workshop, timing)

  var steps = 0
  while steps < last_step {
    invariant 0 <= steps <= last_step

    // No step is counted unless it, and every one below it, was coped with.
    invariant every step in 1..=steps { copes_at(workshop, timing, step) }

    first = steps + 1
    batch = parallel.filled_by(min(cores, last_step - steps), index => {
      weakness_at(workshop, timing, first + index)
    })

    for index, gives_way in batch {
      invariant steps == first - 1 + index
      invariant every step in 1..=steps { copes_at(workshop, timing, step) }

      if gives_way is not none { return Reserve { steps, gives_way } }
      steps += 1
    }
  }

  Reserve { steps, gives_way: none }
}

// How a setting does at the file's own load, and its reserve.
pub data Rating {
  verdict: Verdict,
  burner_needed: BurnerNeed,
  losing_stage: Size?,
  reserve: Reserve,
}

// Whether the setting copes with the file's own load.
pub fn Rating.copes(self) -> Bool { @reserve.percent() is not none }

pub spec fn Rating.is_true_of(self, workshop: Workshop, timing: Timing) -> Bool {
  own = trial.run(workshop, timing)
  @verdict.is_fair_to(own, workshop, none)
    and @burner_needed == burner_needed(workshop, own)
    and @losing_stage == losing_stage(own)
    and if coped(workshop, own) {
      @reserve.is_true_of(workshop, timing)
    } else {
      @reserve.steps == -1
        and @reserve.gives_way is some(found)
        and found.is_first_in(workshop, own)
    }
}

fn rate(workshop: Workshop, timing: Timing, cores: Cores) -> Rating {
  claim result.is_true_of(workshop, timing)

  own = trial.run(workshop, timing)
  reserve = match weakness(workshop, own) {
    none => climb(workshop, timing, cores)
    gives_way => Reserve { steps: -1, gives_way }
  }

  Rating {
    verdict: comparison.judge(workshop, own),
    burner_needed: burner_needed(workshop, own),
    losing_stage: losing_stage(own),
    reserve,
  }
}

// A rating for each of the workshop's settings.
pub fn rate_settings(workshop: Workshop, cores: Cores) -> List<Rating> {
  claim result.size == workshop.settings.size
  claim every index, setting in workshop.settings {
    result[index].is_true_of(workshop, setting.timing)
  }

  parallel.map(workshop.settings, setting => rate(workshop, setting.timing, cores))
}
