// Runs the load script with every valve setting, and chooses among them.
import parallel
import ./judging {
  Fault, find_fault, is_faultless_through, kept_up, ran_through, ran_workshop, slow_stage,
}
import ./trial { StageResult, Stretch, Trial }
import ./units { Picograms, Speed, turn }
import ./workshop { Workshop }

// How a setting did over the whole script, leaving out the run-up, or else in one chosen stage.
pub data Score {
  swing: Size,           // from the slowest instant to the fastest, in millionths of the mean speed
  water_per_turn: Size,  // picograms. It's by the turn so that running slowly doesn't look thrifty.
  mean_speed: Speed,
  water_used: Picograms,
  is_slow: Bool,  // whether any stage, even one not chosen, averaged below the governor's band
}

// In hundredths of a percent, to the nearest.
pub fn Score.swing_as_shown(self) -> Int { (@swing + 50) / 100 }

pub type Verdict = ran(Score) | failed(Fault)

pub fn Verdict.is_slow(self) -> Bool { self is :ran(found) and found.is_slow }

// Whether it has the figures of those stages, taken together.
spec fn Score.measures(self, stages: [StageResult]) -> Bool {
  turned = stages.sum(stage => stage.stretch.turned)
  steps = stages.sum(stage => stage.stretch.steps)
  @water_used == stages.sum(stage => stage.stretch.water_used)
    and steps != 0
    and @mean_speed == turned / steps
    and @mean_speed != 0
    and @water_per_turn == @water_used * turn / max(turned, turn)
    and @swing == (fastest_of(stages) - slowest_of(stages)) * 1_000_000 / @mean_speed
}

spec fn slowest_of(stages: [StageResult]) -> Int {
  last = stages.last() else return Int.max_value()
  min(slowest_of(stages[..stages.size - 1]), last.stretch.slowest)
}

spec fn fastest_of(stages: [StageResult]) -> Int {
  last = stages.last() else return 0
  max(fastest_of(stages[..stages.size - 1]), last.stretch.fastest)
}

fn score(stages: [StageResult], is_slow: Bool) -> Score {
  claim result.measures(stages), result.is_slow == is_slow

  var steps = 0, water_used = 0, slowest = Int.max_value(), fastest = 0
  var turned: i128 = 0
  for index, stage in stages {
    invariant slowest == slowest_of(stages[..index])
    invariant fastest == fastest_of(stages[..index])

    steps += stage.stretch.steps
    turned += stage.stretch.turned
    water_used += stage.stretch.water_used
    slowest = min(slowest, stage.stretch.slowest)
    fastest = max(fastest, stage.stretch.fastest)
  }

  mean_speed = Int(turned / steps)
  Score {
    swing: (fastest - slowest) * 1_000_000 / mean_speed,
    // A script that's over within one turn is charged for one.
    water_per_turn: Int(i128(water_used) * turn / max(turned, turn)),
    mean_speed,
    water_used,
    is_slow,
  }
}

// Whether it says that the trial ran the workshop if it did, and otherwise what went wrong.
pub spec fn Verdict.is_fair_to(self, trial: Trial, workshop: Workshop, stage: Size?) -> Bool {
  match self {
    :ran(found) => ran_workshop(workshop, trial)
      and found.measures(trial.scored_stages(stage))
      and if trial.finished_every_stage(workshop) {
        found.is_slow == not kept_up(workshop, trial)
      } else {
        true
      }
    :failed(fault) => not ran_workshop(workshop, trial) and fault.is_first_in(workshop, trial)
  }
}

// Choosing a stage changes only the figures. The verdict is always on the whole script.
pub fn judge(workshop: Workshop, trial: Trial, stage: Size? = none) -> Verdict {
  claim result.is_fair_to(trial, workshop, stage)

  if find_fault(workshop, trial) is some(fault) { return :failed(fault) }
  :ran(score(trial.scored_stages(stage), is_slow: slow_stage(workshop, trial) is not none))
}

// Whether every figure comes from that stretch alone.
spec fn Score.is_of(self, own: Stretch) -> Bool {
  own.steps != 0
    and @mean_speed == own.turned / own.steps
    and @mean_speed != 0
    and @water_used == own.water_used
    and @water_per_turn == own.water_used * turn / max(own.turned, turn)
    and @swing == (max(own.fastest, 0) - own.slowest) * 1_000_000 / @mean_speed
}

// Whether it has that stage's figures if the trial got through the stage, and otherwise has none.
spec fn Verdict.is_row_for(self, trial: Trial, workshop: Workshop, stage: Size) -> Bool {
  match self {
    :ran(found) => ran_through(workshop, trial, stage) and found.is_of(trial.stages[stage].stretch)
    :failed(_) => not ran_through(workshop, trial, stage)
  }
}

// The verdict as it stood at the end of the chosen stage, if the trial failed only after that.
fn row_for(workshop: Workshop, trial: Trial, verdict: Verdict, stage: Size?) -> Verdict {
  claim if stage is none or verdict is :ran(_) { result == verdict }
  claim if stage is some(index)
      and index < workshop.stages.size
      and trial.is_truthful(workshop)
      and verdict.is_fair_to(trial, workshop, stage) {
    result.is_row_for(trial, workshop, index)
  }

  if verdict is :failed(_)
      and stage is some(index)
      and is_faultless_through(workshop, trial, index) {
    is_slow = slow_stage(workshop, trial) is some(slow) and slow <= index
    return :ran(score(trial.scored_stages(stage), is_slow))
  }

  verdict
}

// `both_at_speed` is like `both`, but puts the slow settings behind all the others.
pub type Aim = steady | thrifty | both | both_at_speed

// Lower is better. In the product, 1% less swing is worth the same as 1% less water. Each figure is
// rounded up there, so that one of 0 doesn't hide the other.
fn Score.cost(self, aim: Aim) -> i128 {
  match aim {
    :steady => @swing
    :thrifty => @water_per_turn
    :both | :both_at_speed => i128(@swing + 1) * (@water_per_turn + 1)
  }
}

pub fn Score.is_as_good_as(self, other: Score, aim: Aim) -> Bool {
  if aim is :both_at_speed and @is_slow != other.is_slow { return other.is_slow }
  @cost(aim) <= other.cost(aim)
}

spec fn is_best(verdicts: [Verdict], index: Size, aim: Aim) -> Bool {
  index < verdicts.size and verdicts[index] is :ran(chosen) and every verdict in verdicts {
    if verdict is :ran(other) { chosen.is_as_good_as(other, aim) }
  }
}

// The position of the setting that best meets the aim, or the first of those that tie.
pub fn best(verdicts: [Verdict], aim: Aim) -> Size? {
  claim (result is none) == every verdict in verdicts { verdict is :failed(_) }
  claim if result is some(index) { is_best(verdicts, index, aim) }

  var found: (Size, Score)? = none
  for index, verdict in verdicts {
    invariant if found is some((at, leader)) {
      is_best(verdicts[..index], at, aim) and verdicts[at] == :ran(leader)
    } else {
      every earlier in verdicts[..index] { earlier is :failed(_) }
    }

    :ran(candidate) = verdict else continue
    if found is some((_, leader)) and leader.is_as_good_as(candidate, aim) { continue }
    found = (index, candidate)
  }

  found.map(((index, _)) => index)
}

// Whether it's steadier or thriftier than the other, and no worse at either.
spec fn Score.beats(self, other: Score) -> Bool {
  @swing <= other.swing
    and @water_per_turn <= other.water_per_turn
    and (@swing < other.swing or @water_per_turn < other.water_per_turn)
}

// The lists have an item for each of the workshop's settings.
pub data Comparison {
  stage: Size?,  // the one that the figures are for, if not the whole script
  trials: List<Trial>,
  verdicts: List<Verdict>,
  rows: List<Verdict>,  // like `verdicts`, but with figures for those that failed after `stage`
  recommended: Size?,
}

// The whole script is run even if a stage is chosen, since a setting that fails later mustn't be
// recommended.
pub fn compare(workshop: Workshop, stage: Size? = none) -> Comparison {
  require stage is not some(index) or index < workshop.stages.size

  // A setting is recommended only if it kept turning through the whole load script.
  claim if result.recommended is some(index) {
    index < workshop.settings.size
      and trial.run(workshop, workshop.settings[index].timing).kept_turning(workshop)
  }

  // Each setting has its own trial, and a verdict that's true of it.
  claim result.trials.size == workshop.settings.size, result.verdicts.size == workshop.settings.size
  claim every index, setting in workshop.settings {
    result.trials[index] == trial.run(workshop, setting.timing)
      and result.verdicts[index].is_fair_to(result.trials[index], workshop, stage)
  }

  // With a stage, just the settings that got through it have figures, from that stage alone.
  claim result.stage == stage, result.rows.size == workshop.settings.size
  claim if stage is some(chosen) {
    every index, row in result.rows { row.is_row_for(result.trials[index], workshop, chosen) }
  }

  // A setting that ran the workshop is ranked by the figures in its row.
  claim every index, verdict in result.verdicts {
    if stage is none or verdict is :ran(_) { result.rows[index] == verdict }
  }

  // Nothing jammed or slipped badly for the recommended one, and there's none only if all failed.
  claim match result.recommended {
    some(index) => index < result.trials.size and ran_workshop(workshop, result.trials[index])
    none => every each in result.trials { not ran_workshop(workshop, each) }
  }

  // A slow setting is never recommended if one that isn't slow ran the workshop.
  claim every each in result.trials {
    if ran_workshop(workshop, each) and kept_up(workshop, each) {
      result.recommended is some(index) and kept_up(workshop, result.trials[index])
    }
  }

  // If any setting ran the workshop, one is recommended. No other beats it, except a slow one
  // that's passed over for one that isn't.
  claim every verdict in result.verdicts {
    if verdict is :ran(other) {
      result.recommended is some(index)
        and result.verdicts[index] is :ran(chosen)
        and (not other.beats(chosen) or (other.is_slow and not chosen.is_slow))
    }
  }

  trials = parallel.map(workshop.settings, setting => trial.run(workshop, setting.timing))
  verdicts = trials.map(each => judge(workshop, each, stage))
  rows = List.filled_by(trials.size, at => row_for(workshop, trials[at], verdicts[at], stage))
  Comparison { stage, trials, recommended: best(verdicts, :both_at_speed), verdicts, rows }
}
