// How much more load a valve setting could cope with, and what gives way next.
import parallel
import ./comparison { Verdict }
import ./engine
import ./line { Mistake }
import ./machine
import ./trial { BurnerNeed, Fault, Trial }
import ./valve { Timing }
import ./workshop { Workshop }

// Why a setting doesn't cope.
pub type Weakness = failed(Fault) | short_of_steam | slow

fn is_short_of_steam(workshop: Workshop, trial: Trial) -> Bool {
  match trial.burner_needed(workshop) {
    :watts(watts) => 1000 * watts > workshop.engine.boiler.burner_milliwatts
    :over(_) => true
  }
}

// It's none if the setting coped.
fn weakness(workshop: Workshop, trial: Trial) -> Weakness? {
  if trial.fault(workshop) is some(fault) { return :failed(fault) }
  if is_short_of_steam(workshop, trial) { return :short_of_steam }
  if trial.slow_stage(workshop) is not none { return :slow }
  none
}

// The load is raised in steps of a tenth of the file's, until it's doubled.
pub const percent_a_step = 10
pub const last_step = 10

// Doubled, this is the most that a file could give.
const most_millinewton_meters = 25_000

pub fn check_torques(workshop: Workshop) {
  for each in workshop.engine.machines {
    if each.torque > 1000 * most_millinewton_meters {
      limit = "{most_millinewton_meters}mNm"
      fail Mistake { message: "the torque of {each.name} is over {limit}, so it can't be doubled" }
    }
  }
}

fn with_load_at(workshop: Workshop, step: Int) -> Workshop {
  machines = workshop.engine.machines.map(each => machine.Design {
    ..each,
    torque: each.torque * (100 + step * percent_a_step) / 100,
  })

  Workshop { ..workshop, engine: engine.Design { ..workshop.engine, machines } }
}

fn weakness_at(workshop: Workshop, timing: Timing, step: Int) -> Weakness? {
  loaded = with_load_at(workshop, step)
  weakness(loaded, trial.run(loaded, timing))
}

// `steps` is the last step that's coped with, or -1 if the file's own load isn't.
pub data Reserve { steps: Int, gives_way: Weakness? }

pub fn Reserve.percent(self) -> Int? {
  if @steps < 0 { none } else { @steps * percent_a_step }
}

// How many trials to run side by side. It changes no answer.
pub type Cores = Size where it > 0

// The reserve of a setting that copes with the file's own load. The steps go in batches, so that
// even one setting has work for every core, and few are tried past the one that gives way.
fn climb(workshop: Workshop, timing: Timing, cores: Cores) -> Reserve {
  var coped = 0
  while coped < last_step {
    first = coped + 1
    batch = parallel.filled_by(min(cores, last_step - coped), index => {
      weakness_at(workshop, timing, first + index)
    })

    for gives_way in batch {
      if gives_way is not none { return Reserve { steps: coped, gives_way } }
      coped += 1
    }
  }

  Reserve { steps: coped, gives_way: none }
}

// How a setting does at the file's own load, and its reserve.
pub data Rating { verdict: Verdict, burner_needed: BurnerNeed, reserve: Reserve }

fn rate(workshop: Workshop, timing: Timing, cores: Cores) -> Rating {
  own = trial.run(workshop, timing)
  reserve = match weakness(workshop, own) {
    none => climb(workshop, timing, cores)
    gives_way => Reserve { steps: -1, gives_way }
  }

  Rating {
    verdict: comparison.judge(workshop, own),
    burner_needed: own.burner_needed(workshop),
    reserve,
  }
}

// A rating for each of the workshop's settings.
pub fn rate_settings(workshop: Workshop, cores: Cores) -> List<Rating> {
  parallel.map(workshop.settings, setting => rate(workshop, setting.timing, cores))
}
