// The signs that an engine which got through its script may still not be up to its work. None of
// them rules a setting out. This module decides which each command gives, and report.stet words
// them.
import ./judging { slow_stage }
import ./reserve { Rating }
import ./trial { Trial }
import ./units { Pascals, Speed, Steps }
import ./workshop { Workshop }

// They're given in this order. A stage is given by its position.
pub type Caution =
  | slow(stage: Size, mean_speed: Speed)
  | run_down(last_pressure: Pascals)
  | coasting(time: Steps?)  // none if the flywheel would never stop
  | losing_speed(stage: Size)

// For `run` and `compare`.
pub fn for_trial(workshop: Workshop, trial: Trial) -> List<Caution> {
  require trial.ending is :finished

  var found = List<Caution>()
  if slow_stage(workshop, trial) is some(stage) {
    found.push(:slow(stage: stage, mean_speed: trial.stages[stage].stretch.mean_speed()))
  }

  pressure = trial.stages[trial.stages.size - 1].boiler_pressure
  if workshop.engine.boiler.has_run_down(pressure) { found.push(:run_down(pressure)) }

  found + about_flywheel(workshop, losing_stage(trial))
}

// For `reserve` and `size`. Only the settings that cope count, and those are neither slow nor short
// of steam.
pub fn for_ratings(workshop: Workshop, ratings: [Rating]) -> List<Caution> {
  coping = ratings.filter(rating => rating.copes())
  if coping.is_empty() { return [] }
  about_flywheel(workshop, coping.filter_map(rating => rating.losing_stage).min())
}

// The signs that the flywheel, and not the engine, got the workshop through its script.
fn about_flywheel(workshop: Workshop, losing: Size?) -> List<Caution> {
  var found = List<Caution>()
  speed = max(workshop.start.flick, workshop.engine.governor.speed)
  time = workshop.engine.flywheel.coasting_time(speed)
  if time is not some(steps) or steps > workshop.script_steps() { found.push(:coasting(time)) }
  if losing is some(stage) { found.push(:losing_speed(stage)) }
  found
}

// An engine that slows by more than this late in a stage was still losing speed.
const most_loss_percent = 1

// The position of the first stage whose last quarter had an instant that much slower than any in
// its first three. The flywheel may have been carrying a load that the engine couldn't.
pub fn losing_stage(trial: Trial) -> Size? {
  trial.stages.find_where(stage => {
    100 * stage.stretch.slowest < (100 - most_loss_percent) * stage.slowest_early
  })
}
