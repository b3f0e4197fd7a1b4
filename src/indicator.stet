// Records the pressure in each end of each cylinder, and its piston's position, through the
// engine's latest turn.
import ./cylinder { Reading }
import ./engine { Engine }
import ./units { Phase, turn }

const slot_count = 1024

pub type End = head | rod
pub data Sample { head_end: Reading, rod_end: Reading }

// A card for each cylinder, with a slot for each small arc of the crank, which every turn
// overwrites.
pub type Indicator { cards: List<List<Sample?>>, latest: Size, slots_passed: Int = 0 }

fn slot_of(angle: Phase) -> Size { angle / (turn / slot_count) }

// `angle` is where the crank is to begin with.
pub fn Indicator.new(cylinder_count: Size, angle: Phase) -> Indicator {
  blank: Sample? = none
  Indicator {
    cards: List.filled(cylinder_count, List.filled(slot_count, blank)),
    latest: slot_of(angle),
  }
}

pub fn Indicator.record(edit self, engine: Engine) {
  claim never allocates

  if engine.drive.speed <= 0 { return }

  slot = slot_of(engine.angle)
  advance = (slot - @latest).floor_mod(slot_count)
  for index, edit card in @cards {
    // A fast engine jumps over some slots, which mustn't keep an earlier turn's samples.
    for ahead in 1..advance { card[(@latest + ahead) % slot_count] = none }
    cylinder = engine.cylinders()[index]
    card[slot] = Sample { head_end: cylinder.head_end, rod_end: cylinder.rod_end }
  }

  @latest = slot
  @slots_passed += advance
}

pub fn Indicator.has_whole_turn(self) -> Bool { @slots_passed >= slot_count }

// One cylinder's samples, oldest first.
pub fn Indicator.samples(self, cylinder: Size) -> List<Sample> {
  card = @cards[cylinder]
  (card[@latest + 1..] + card[..@latest + 1]).filter_map(sample => sample)
}

// The readings from one end of one cylinder, oldest first.
pub fn Indicator.readings(self, cylinder: Size, end: End) -> List<Reading> {
  @samples(cylinder).map(sample => match end {
    :head => sample.head_end
    :rod => sample.rod_end
  })
}
