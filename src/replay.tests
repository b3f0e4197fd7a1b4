import sim
import ./helpers { bench }
import ./small_shop { SmallShop, any_stages, any_valves }
import ./starts
import ./trial
import ./workshop

// Records every step of a trial.
data Recorder { indicator: Indicator }

Recorder is Watcher {
  fn before_leg(edit self, engine: Engine) -> LegLength {
    var ahead = copy engine
    _ = ahead.step()
    @indicator.record(ahead)
    1
  }

  fn after_leg(edit self, _leg: Stretch) {}
  fn after_run_up(edit self) {}
}

fn expect_as_recorded(text: Str) {
  shop = workshop.parse(text)
  began_at = starts.setting_off(shop, shop.settings[0].timing).angle
  var last_laps = LastLaps.new(), recorder = Recorder { indicator: Indicator.new(1, began_at) }
  _ = trial.run_watched(shop, shop.settings[0].timing, edit last_laps)
  _ = trial.run_watched(shop, shop.settings[0].timing, edit recorder)
  expect last_laps.replay(shop).samples(0) == recorder.indicator.samples(0)
  expect last_laps.replay(shop).has_whole_turn() == recorder.indicator.has_whole_turn()
}

test "replaying the last laps draws what recording every step does" {
  expect_as_recorded(
    each(
      bench,
      bench + "\nrun 0.1s",
      bench.replace("=600rpm", "=200rpm") + "\nrun 0.1s\nrun 0.1s saw".repeat(3),
      bench.replace("0.3s\nrun 0.5s saw", "0.1s saw\nrun 0.1s"),
      bench.replace("40mNm", "2000mNm").replace("5N", "100N"),
      bench.replace("=600rpm", "=100rpm").replace("0.5s", "2s"),
      bench.replace("flick=600rpm", "flick=0rpm"),
      bench.replace("600rpm run-up=0.2s", "300rpm").replace("0.5s", "0.1s"),
    )
  )
}

// The slowest of these take several stages over a turn, and some stall.
test "the replay changes the belts as the trial did, wherever the last turn falls" (_run: u8) {
  set_time_limit(120s)
  speed = "{sim.one_of([100, 200, 400, 800])}rpm"
  text = SmallShop {
    burner: "150W",
    flywheel_mass: "{100 + Sim.below(900)}g",
    governed_speed: speed,
    saw_torque: "{Sim.below(200)}mNm",
    drill_torque: "{Sim.below(34)}mNm",
    flick: speed,
    valves: any_valves(["a"]),
    stages: any_stages(() => "{100 + Sim.below(500)}e-3s"),
  }.file()

  trace(text)
  expect_as_recorded(text)
}
