// The burner that a trial needed, and whether the file's own was enough.
import ./trial { Trial }
import ./workshop { Workshop }

// In whole watts. An engine that was short of steam would have used more, so its figure is only a
// lower limit.
pub type BurnerNeed = watts(Int) | over(Int)

// Whether the boiler ended every stage within a tenth of its pressure, and no stage needed more
// than the burner's whole watts. This and the claims below state the tenth again on purpose, so
// that a slip in `has_run_down` fails a proof.
pub spec fn had_steam_enough(workshop: Workshop, trial: Trial) -> Bool {
  boiler = workshop.engine.boiler
  boiler.burner_milliwatts >= 0 and every stage in trial.stages {
    100 * stage.boiler_pressure >= 90 * boiler.pressure
      and boiler.milliwatts_to_boil(stage.stretch.water_used, stage.stretch.steps)
        <= boiler.burner_milliwatts / 1000 * 1000
  }
}

// The burner for the hungriest stage, since a boiler can't save up the heat that's spare in others.
// If a stage is chosen, it's the burner for that one.
pub fn burner_needed(workshop: Workshop, trial: Trial, chosen: Size? = none) -> BurnerNeed {
  claim if chosen is none {
    had_steam_enough(workshop, trial)
      == (result is :watts(watts) and 1000 * watts <= workshop.engine.boiler.burner_milliwatts)
  }

  // No other stage has a say in the chosen one's figure, or in whether it's only a lower limit.
  claim if chosen is some(index) {
    spec own = trial.stages[index]
    spec used =
      max(workshop.engine.boiler.milliwatts_to_boil(own.stretch.water_used, own.stretch.steps), 0)
    spec has_run_down = 100 * own.boiler_pressure < 90 * workshop.engine.boiler.pressure
    match result {
      :watts(watts) => not has_run_down and 1000 * (watts - 1) < used <= 1000 * watts
      :over(watts) => has_run_down and 1000 * watts <= used < 1000 * (watts + 1)
    }
  }

  boiler = workshop.engine.boiler
  stages = trial.scored_stages(chosen)
  var milliwatts = 0
  for index, stage in stages {
    invariant if chosen is some(at) {
      spec own = trial.stages[at].stretch
      milliwatts
        == if index == 0 { 0 } else { max(boiler.milliwatts_to_boil(own.water_used, own.steps), 0) }
    }

    stretch = stage.stretch
    milliwatts = max(milliwatts, boiler.milliwatts_to_boil(stretch.water_used, stretch.steps))
  }

  if stages.any(stage => boiler.has_run_down(stage.boiler_pressure)) {
    :over(milliwatts / 1000)
  } else {
    :watts(milliwatts.ceil_div(1000))
  }
}

pub fn is_short_of_steam(workshop: Workshop, trial: Trial) -> Bool {
  match burner_needed(workshop, trial) {
    :watts(watts) => 1000 * watts > workshop.engine.boiler.burner_milliwatts
    :over(_) => true
  }
}
