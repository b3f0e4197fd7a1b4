// How much more load a valve setting could cope with, and what gives way next.
import parallel
import ./burner { BurnerNeed, burner_needed, had_steam_enough, is_short_of_steam }
import ./cautions { losing_stage }
import ./comparison { Verdict }
import ./engine
import ./judging { Fault, find_fault, kept_up, ran_workshop, slow_stage }
import ./line { Mistake }
import ./machine
import ./trial { Trial }
import ./valve { Timing }
import ./workshop { Workshop }

// Why a setting doesn't cope.
pub type Weakness = failed(Fault) | short_of_steam | slow

// Whether it ran the workshop, with steam enough, and within or above the governor's band.
pub spec fn coped(workshop: Workshop, trial: Trial) -> Bool {
  ran_workshop(workshop, trial) and had_steam_enough(workshop, trial) and kept_up(workshop, trial)
}

// Whether it's true of the trial, and no weakness that comes before it is.
spec fn Weakness.is_first_in(self, workshop: Workshop, trial: Trial) -> Bool {
  match self {
    :failed(fault) => not ran_workshop(workshop, trial) and fault.is_first_in(workshop, trial)
    :short_of_steam => ran_workshop(workshop, trial) and not had_steam_enough(workshop, trial)
    :slow => ran_workshop(workshop, trial)
      and had_steam_enough(workshop, trial)
      and not coped(workshop, trial)
  }
}

// It's none if the setting coped.
fn weakness(workshop: Workshop, trial: Trial) -> Weakness? {
  claim if trial.is_truthful(workshop) {
    (result is none) == coped(workshop, trial)
      and if result is some(found) { found.is_first_in(workshop, trial) } else { true }
  }

  if find_fault(workshop, trial) is some(fault) { return :failed(fault) }
  if is_short_of_steam(workshop, trial) { return :short_of_steam }
  if slow_stage(workshop, trial) is not none { return :slow }
  none
}

// How much is added to the file's own load. It's raised a tenth at a time, until it's doubled. The
// claims below state the 10 again on purpose, so that a slip in these constants fails a proof.
pub type Tenths = Size
pub const percent_a_tenth = 10
const most_tenths = 10

// Doubled, this is the most that a file could give.
const most_millinewton_meters = 25_000

pub fn check_torques(workshop: Workshop) {
  for each in workshop.engine.machines {
    if each.torque > 1000 * most_millinewton_meters {
      limit = "{most_millinewton_meters}mNm"
      fail Mistake { message: "the torque of {each.name} is over {limit}, so it can't be doubled" }
    }
  }
}

fn with_load_at(workshop: Workshop, tenths: Int) -> Workshop {
  // Each torque is raised by that many tenths, rounded down, and nothing else changes.
  claim result.engine.machines.size == workshop.engine.machines.size
  claim every index, each in workshop.engine.machines {
    spec raised = result.engine.machines[index]
    raised == machine.Design { ..each, torque: raised.torque }
      and raised.torque == each.torque * (10 + tenths) / 10
  }

  claim result == Workshop {
    ..workshop,
    engine: engine.Design { ..workshop.engine, machines: result.engine.machines },
  }

  machines = workshop.engine.machines.map(each => machine.Design {
    ..each,
    torque: each.torque * (100 + tenths * percent_a_tenth) / 100,
  })

  Workshop { ..workshop, engine: engine.Design { ..workshop.engine, machines } }
}

fn weakness_at(workshop: Workshop, timing: Timing, tenths: Int) -> Weakness? {
  spec raised = with_load_at(workshop, tenths)
  claim (result is none) == coped(raised, trial.run(raised, timing))
  claim if result is some(found) { found.is_first_in(raised, trial.run(raised, timing)) }

  loaded = with_load_at(workshop, tenths)
  weakness(loaded, trial.run(loaded, timing))
}

// `tenths` is the most that's coped with, or none if the file's own load isn't.
pub data Reserve { tenths: Tenths?, gives_way: Weakness? }

pub fn Reserve.percent(self) -> Int? { @tenths.map(tenths => tenths * percent_a_tenth) }

pub spec fn copes_at(workshop: Workshop, timing: Timing, tenths: Int) -> Bool {
  loaded = with_load_at(workshop, tenths)
  coped(loaded, trial.run(loaded, timing))
}

// Whether the setting copes at every raised load up to this one, and gives way as is said at the
// next, unless this is the last.
spec fn Reserve.is_true_of(self, workshop: Workshop, timing: Timing) -> Bool {
  @tenths is some(most)
    and most <= 10
    and (every tenths in 1..=most { copes_at(workshop, timing, tenths) })
    and match @gives_way {
      none => most == 10
      some(found) => {
        next = with_load_at(workshop, most + 1)
        most < 10 and found.is_first_in(next, trial.run(next, timing))
      }
    }
}

// How many trials to run side by side. It changes no answer.
pub type Cores = Size where it > 0

// The reserve of a setting that copes with the file's own load. The loads go in batches, so that
// even one setting has work for every core, and few are tried past the one that gives way.
fn climb(workshop: Workshop, timing: Timing, cores: Cores) -> Reserve {
  claim result.is_true_of(workshop, timing)

  var reached = 0
  while reached < most_tenths {
    // No load is counted unless it, and every one below it, was coped with.
    invariant every tenths in 1..=reached { copes_at(workshop, timing, tenths) }

    first = reached + 1
    batch = parallel.filled_by(min(cores, most_tenths - reached), index => {
      weakness_at(workshop, timing, first + index)
    })

    for index, gives_way in batch {
      invariant reached == first - 1 + index
      invariant every tenths in 1..=reached { copes_at(workshop, timing, tenths) }

      if gives_way is not none { return Reserve { tenths: reached, gives_way } }
      reached += 1
    }
  }

  Reserve { tenths: reached, gives_way: none }
}

// How a setting does at the file's own load, and its reserve.
pub data Rating {
  verdict: Verdict,
  burner_needed: BurnerNeed,
  losing_stage: Size?,
  reserve: Reserve,
}

// Whether the setting copes with the file's own load.
pub fn Rating.copes(self) -> Bool { @reserve.tenths is not none }

pub spec fn Rating.is_true_of(self, workshop: Workshop, timing: Timing) -> Bool {
  own = trial.run(workshop, timing)
  @verdict.is_fair_to(own, workshop, none)
    and @burner_needed == burner_needed(workshop, own)
    and @losing_stage == losing_stage(own)
    and if coped(workshop, own) {
      @reserve.is_true_of(workshop, timing)
    } else {
      @reserve.tenths is none
        and @reserve.gives_way is some(found)
        and found.is_first_in(workshop, own)
    }
}

fn rate(workshop: Workshop, timing: Timing, cores: Cores) -> Rating {
  claim result.is_true_of(workshop, timing)

  own = trial.run(workshop, timing)
  reserve = match weakness(workshop, own) {
    none => climb(workshop, timing, cores)
    gives_way => Reserve { tenths: none, gives_way }
  }

  Rating {
    verdict: comparison.judge(workshop, own),
    burner_needed: burner_needed(workshop, own),
    losing_stage: losing_stage(own),
    reserve,
  }
}

// A rating for each of the workshop's settings.
pub fn rate_settings(workshop: Workshop, cores: Cores) -> List<Rating> {
  claim result.size == workshop.settings.size
  claim every index, setting in workshop.settings {
    result[index].is_true_of(workshop, setting.timing)
  }

  parallel.map(workshop.settings, setting => rate(workshop, setting.timing, cores))
}
