// Only the last turn is drawn, so a trial runs at full speed with no indicator, and its end is then
// run again with one.
import ./engine { Engine }
import ./indicator { Indicator }
import ./trial { LegLength, Stretch, Watcher }
import ./units { Angle, Steps, turn }
import ./workshop { Workshop }

// A stretch of a trial that can be run again. It ends with the leg that takes it past a turn.
data Lap { start: Engine, began: Steps, turned: Angle = 0 }

// The latest lap may have only just begun, so the one before is kept too. That one is at least a
// whole turn, which writes every slot of an indicator, so nothing older could show in a diagram.
pub type LastLaps { latest: Lap? = none, previous: Lap? = none, now: Steps = 0, run_up: Steps = 0 }

pub fn LastLaps.new() -> LastLaps { LastLaps {} }

pub LastLaps is Watcher {
  fn before_leg(edit self, engine: Engine) -> LegLength {
    if @latest is not some(lap) or lap.turned >= turn {
      @previous = @latest
      @latest = Lap { start: engine, began: @now }
    }

    Int.max_value()
  }

  fn after_leg(edit self, leg: Stretch) {
    edit latest = @latest else panic("before_leg begins a lap")
    latest.turned += leg.turned
    @now += leg.steps
  }

  fn after_run_up(edit self) { @run_up = @now }
}

// `workshop` is the one whose trial was watched. A lap can span stages, so this has to change the
// belts at the very steps that `trial.run_watched` does, or it would draw a turn that never
// happened. It also sets them partway through a stage or the run-up, where they're already on, and
// that changes no motion.
pub fn LastLaps.replay(self, workshop: Workshop) -> Indicator {
  oldest = @previous else @latest else panic("a trial has at least one leg")
  var indicator = Indicator.new(workshop.engine.cylinders.size, oldest.start.angle)
  var engine = copy oldest.start, now = oldest.began, stage_end = @run_up
  for stage in workshop.stages {
    stage_end += stage.steps
    if now < stage_end { engine.set_belts(stage.working) }
    while now < min(stage_end, @now) {
      _ = engine.step()
      indicator.record(engine)
      now += 1
    }
  }

  indicator
}
