// Records the pressure in each end of each cylinder, and its piston's position, through the
// engine's latest turn.
import ./cylinder { Reading }
import ./engine { Engine }
import ./trial { LegLength, Stretch, Watcher }
import ./units { Angle, Phase, Steps, turn }
import ./workshop { Workshop }

const slot_count = 1024

pub type End = head | rod
pub data Sample { head_end: Reading, rod_end: Reading }

// A card for each cylinder, with a slot for each small arc of the crank, which every turn
// overwrites.
pub type Indicator { cards: List<List<Sample?>>, latest: Size, slots_passed: Int = 0 }

fn slot_of(angle: Phase) -> Size { angle / (turn / slot_count) }

// `angle` is where the crank is to begin with.
pub fn Indicator.new(cylinder_count: Size, angle: Phase) -> Indicator {
  blank: Sample? = none
  Indicator {
    cards: List.filled(cylinder_count, List.filled(slot_count, blank)),
    latest: slot_of(angle),
  }
}

pub fn Indicator.record(edit self, engine: Engine) {
  claim never allocates

  if engine.drive.speed <= 0 { return }

  slot = slot_of(engine.angle)
  advance = (slot - @latest).floor_mod(slot_count)
  for index, edit card in @cards {
    // A fast engine jumps over some slots, which mustn't keep an earlier turn's samples.
    for ahead in 1..advance { card[(@latest + ahead) % slot_count] = none }
    cylinder = engine.cylinders()[index]
    card[slot] = Sample { head_end: cylinder.head_end, rod_end: cylinder.rod_end }
  }

  @latest = slot
  @slots_passed += advance
}

// A stretch of a trial that can be run again. It ends with the leg that takes it past a turn.
data Lap { start: Engine, began: Steps, turned: Angle = 0 }

// Only the last turn is drawn, so a trial runs with no indicator, and its end is then run again
// with one. This keeps the latest lap and the two before it, newest first.
pub type LastLaps { laps: [Lap?; 3] = [none; 3], now: Steps = 0, run_up: Steps = 0 }

pub fn LastLaps.new() -> LastLaps { LastLaps {} }

pub LastLaps is Watcher {
  fn before_leg(edit self, engine: Engine) -> LegLength {
    if (@laps[0]?.turned else turn) >= turn {
      @laps = [Lap { start: engine, began: @now }, @laps[0], @laps[1]]
    }

    Int.max_value()
  }

  fn after_leg(edit self, leg: Stretch) {
    edit latest = @laps[0] else panic("before_leg begins a lap")
    latest.turned += leg.turned
    @now += leg.steps
  }

  fn after_run_up(edit self) { @run_up = @now }
}

// `workshop` is the one whose trial was watched.
pub fn LastLaps.replay(self, workshop: Workshop) -> Indicator {
  oldest = @laps[2] else @laps[1] else @laps[0] else panic("a trial has at least one leg")
  var indicator = Indicator.new(workshop.engine.cylinders.size, oldest.start.angle)
  var engine = copy oldest.start, now = oldest.began, stage_end = @run_up
  for stage in workshop.stages {
    stage_end += stage.steps
    if now < stage_end { engine.set_belts(stage.working) }
    while now < min(stage_end, @now) {
      _ = engine.step()
      indicator.record(engine)
      now += 1
    }
  }

  indicator
}

pub fn Indicator.has_whole_turn(self) -> Bool { @slots_passed >= slot_count }

// One cylinder's samples, oldest first.
pub fn Indicator.samples(self, cylinder: Size) -> List<Sample> {
  card = @cards[cylinder]
  (card[@latest + 1..] + card[..@latest + 1]).filter_map(sample => sample)
}

// The readings from one end of one cylinder, oldest first.
pub fn Indicator.readings(self, cylinder: Size, end: End) -> List<Reading> {
  @samples(cylinder).map(sample => match end {
    :head => sample.head_end
    :rod => sample.rod_end
  })
}
