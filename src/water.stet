// The ledger of water. It's the engine's only record of how much water or steam is anywhere, and
// the only way to change it is to move some from one place to another.
import ./units { Amount, Picograms }

// A chamber is one working end of a cylinder.
pub const max_chambers = 16
pub type ChamberIndex = Int where 0 <= it < max_chambers

pub type Place =
  | boiler
  | exhaust
  | safety_valve
  | chest  // the space between the throttle and the cylinders' valves
  | steam(ChamberIndex)
  | condensate(ChamberIndex)

const first_chamber_slot = 4
const slot_count = first_chamber_slot + 2 * max_chambers

inline fn Place.slot(self) -> Int {
  match self {
    :boiler => 0
    :exhaust => 1
    :safety_valve => 2
    :chest => 3
    :steam(chamber) => first_chamber_slot + chamber
    :condensate(chamber) => first_chamber_slot + max_chambers + chamber
  }
}

pub type Ledger { pub readonly filled: Picograms, slots: [Picograms; slot_count] }
  // No water appears or vanishes, and no place holds less than none.
  claim @slots[..].sum() == @filled
  claim every amount in @slots { amount >= 0 }

pub fn Ledger.new(filled: Picograms) -> Ledger {
  require filled >= 0
  claim result.filled == filled, result.held(:boiler) == filled

  var slots = [0; slot_count]
  slots[Place.boiler.slot()] = filled
  Ledger { filled, slots }
}

pub inline fn Ledger.held(self, place: Place) -> Amount { @slots[place.slot()] }

// A chamber's steam and its condensate.
pub spec fn Ledger.chamber(self, index: ChamberIndex) -> (Int, Int) {
  (@held(:steam(index)), @held(:condensate(index)))
}

// Whether the same has been filled, is in the boiler and has been blown off.
pub spec fn Ledger.has_boiler_of(self, other: Ledger) -> Bool {
  @filled == other.filled
    and @held(:boiler) == other.held(:boiler)
    and @held(:safety_valve) == other.held(:safety_valve)
}

// Whether the two have the same in every place but the boiler and the safety valve.
pub spec fn Ledger.has_engine_of(self, other: Ledger) -> Bool {
  every slot in 0..slot_count {
    if slot != Place.boiler.slot() and slot != Place.safety_valve.slot() {
      @slots[slot] == other.slots[slot]
    }
  }
}

// Whether all that has happened since the earlier one is that steam has been blown off.
pub spec fn Ledger.is_blown_from(self, earlier: Ledger) -> Bool {
  @filled == earlier.filled
    and @has_engine_of(earlier)
    and @held(:boiler) <= earlier.held(:boiler)
    and @held(:boiler) + @held(:safety_valve) == earlier.held(:boiler) + earlier.held(:safety_valve)
}

// The water in that many of the first cylinders, which have two chambers each.
pub spec fn Ledger.in_cylinders(self, count: Int) -> Int {
  require 0 <= 2 * count <= max_chambers

  range_list(0, count).sum(index => {
    @held(:steam(2 * index))
      + @held(:condensate(2 * index))
      + @held(:steam(2 * index + 1))
      + @held(:condensate(2 * index + 1))
  })
}

// The water in the chest, that many cylinders and their exhaust.
pub spec fn Ledger.past_throttle(self, count: Int) -> Int {
  require 0 <= 2 * count <= max_chambers

  @held(:chest) + @held(:exhaust) + @in_cylinders(count)
}

pub inline fn Ledger.move(edit self, from: Place, to: Place, amount: Picograms) {
  require from != to, 0 <= amount <= @held(from)
  claim @filled == old @filled
  claim @held(from) == (old self).held(from) - amount, @held(to) == (old self).held(to) + amount
  claim never panics

  @slots[from.slot()] -= amount
  @slots[to.slot()] += amount
}

pub fn Ledger.empty(edit self, from: Place, to: Place) {
  require from != to
  claim @filled == old @filled

  @move(from, to, @held(from))
}

// Takes what's wanted from the boiler, or all that it has left.
pub inline fn Ledger.draw(edit self, to: Place, wanted: Picograms) {
  require to != :boiler, wanted >= 0
  claim @filled == old @filled

  @move(:boiler, to, min(wanted, @held(:boiler)))
}

// Where the water is. `cylinders` includes the steam chest, and `exhaust` includes `blown_off`,
// which left by the safety valve.
pub data Account {
  boiler: Picograms,
  cylinders: Picograms,
  exhaust: Picograms,
  blown_off: Picograms,
}

pub spec fn Account.adds_up_to(self, filled: Int) -> Bool {
  @boiler + @cylinders + @exhaust == filled
    and @boiler >= 0
    and @cylinders >= 0
    and 0 <= @blown_off <= @exhaust
}

// The water that the engine itself took from the boiler.
pub fn Account.used(self) -> Picograms { @cylinders + @exhaust - @blown_off }

pub fn Ledger.account(self) -> Account {
  claim result.adds_up_to(@filled), result.boiler == @held(:boiler)

  Account {
    boiler: @held(:boiler),
    cylinders: @held(:chest) + @slots[first_chamber_slot..].sum(),
    exhaust: @held(:exhaust) + @held(:safety_valve),
    blown_off: @held(:safety_valve),
  }
}

test "each place is counted under its own heading" {
  var ledger = Ledger.new(1000)
  ledger.move(:boiler, :chest, 500)
  ledger.move(:chest, :steam(15), 300)
  ledger.move(:steam(15), :condensate(15), 100)
  ledger.move(:steam(15), :exhaust, 50)
  ledger.move(:exhaust, :steam(0), 20)
  ledger.move(:boiler, :safety_valve, 7)
  expect ledger.account() == Account { boiler: 493, cylinders: 470, exhaust: 37, blown_off: 7 }
  expect ledger.account().used() == 500
}
