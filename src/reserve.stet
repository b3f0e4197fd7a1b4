// How much more load a valve setting could cope with, and what gives way next.
import ./trial { Fault, Trial }
import ./workshop { Workshop }

// Why a setting doesn't cope.
pub type Weakness = failed(Fault) | short_of_steam | slow

fn is_short_of_steam(workshop: Workshop, trial: Trial) -> Bool {
  match trial.burner_needed(workshop) {
    :watts(watts) => 1000 * watts > workshop.engine.boiler.burner_milliwatts
    :over(_) => true
  }
}

// It's none if the setting coped.
fn weakness(workshop: Workshop, trial: Trial) -> Weakness? {
  if trial.fault(workshop) is some(fault) { return :failed(fault) }
  if is_short_of_steam(workshop, trial) { return :short_of_steam }
  if trial.slow_stage(workshop) is not none { return :slow }
  none
}
