// A boiler full of boiling water. The burner warms it, the steam that's drawn off cools it, and its
// temperature sets its pressure.
import ./steam { Band, BoilingDensity }
import ./units { Amount, Milligrams, Pascals, Picograms, Steps, Temperature, steps_per_second }
import ./water { Ledger }

pub data Design {
  water: Milligrams,
  shell: Milligrams,       // the metal, which stores heat too
  burner_milliwatts: Int,  // the heat that reaches the water
  pressure: Pascals,       // where the safety valve lifts, above the open air
}

pub fn Design.fill(self) -> Picograms { @water * 1_000_000_000 }

// The heat that raises this much steam in this time, at full pressure.
pub fn Design.milliwatts_to_boil(self, mass: Picograms, steps: Steps) -> Int {
  mass / steps * steam.latent_heat(@blow_off_temperature()) / picojoules_per_milliwatt_step
}

// Whether a gauge that shows this is more than a tenth below full pressure.
pub fn Design.has_run_down(self, gauge: Pascals) -> Bool { 10 * gauge < 9 * @pressure }

fn Design.blow_off_temperature(self) -> Temperature {
  steam.boiling_point(steam.open_air_pressure + @pressure)
}

const picojoules_per_milliwatt_step = 1_000_000_000 / steps_per_second

// One millijoule warms this much water by a degree.
const water_per_millijoule: Picograms = 235_000_000
const copper_millijoules_per_gram = 385

type Heat = Int where 0 <= it < 1 << 40
type HeatCapacity = Int where 0 < it < 1 << 32  // millijoules for a degree

// The steam of one step.
pub type Puff = Picograms where 0 <= it < 1 << 44

// What holds until the temperature leaves a band, which is all on one side of blowing off.
data Regime {
  band: Band,
  boiled: Puff,       // by the burner, rounded down
  blows_below: Puff,  // the safety valve is open in a step that draws less than this
} where blows_below <= boiled + 1

pub type Boiler {
  temperature: Temperature,
  pub readonly density: BoilingDensity,
  regime: Regime,
  blow_off_temperature: Temperature,
  picojoules_per_step: Heat,
  shell_heat_capacity: HeatCapacity,
}

fn Regime.at(temperature: Temperature, blow_off: Temperature, picojoules: Heat) -> Regime {
  band = Band.around(temperature)
  if temperature < blow_off {
    return Regime {
      band: Band { ..band, high: min(band.high, blow_off) },
      boiled: 0,
      blows_below: 0,
    }
  }

  Regime {
    band: Band { ..band, low: max(band.low, blow_off) },
    boiled: picojoules / band.latent_heat,
    blows_below: picojoules.ceil_div(band.latent_heat),
  }
}

// It begins with steam up, and the safety valve about to lift.
pub fn Boiler.new(design: Design) -> Boiler {
  temperature = design.blow_off_temperature()
  picojoules_per_step = design.burner_milliwatts * picojoules_per_milliwatt_step
  Boiler {
    temperature,
    density: steam.boiling_density(temperature),
    regime: Regime.at(temperature, temperature, picojoules_per_step),
    blow_off_temperature: temperature,
    picojoules_per_step,
    shell_heat_capacity: design.shell * copper_millijoules_per_gram / 1000,
  }
}

// What the gauge shows.
pub fn Boiler.pressure(self) -> Pascals { steam.pressure(@density) - steam.open_air_pressure }

// Sends the steam that's wanted to the steam chest, or as much as there is.
pub inline fn Boiler.step(edit self, edit ledger: Ledger, wanted: Puff) {
  claim ledger.filled == old ledger.filled

  drawn = min(wanted, ledger.held(:boiler))
  ledger.move(:boiler, :chest, drawn)

  if @blow_off(drawn) is some(spare) {
    ledger.draw(:safety_valve, spare)
  } else {
    @warm(drawn, ledger.held(:boiler))
  }
}

// What the safety valve lets out in a step that draws this much, or none if it's shut. While it's
// open, the temperature stands still.
pub inline fn Boiler.blow_off(self, drawn: Puff) -> Puff? {
  if drawn < @regime.blows_below { @regime.boiled - drawn } else { none }
}

// Warms or cools it for a step with the safety valve shut. `water` is what's left after the draw.
pub inline fn Boiler.warm(edit self, drawn: Puff, water: Amount) {
  spare_picojoules = @picojoules_per_step - drawn * @regime.band.latent_heat
  @temperature += spare_picojoules * 1000 / (water / water_per_millijoule + @shell_heat_capacity)
  if not @regime.band.low <= @temperature < @regime.band.high {
    @regime = Regime.at(@temperature, @blow_off_temperature, @picojoules_per_step)
  }

  @density = @regime.band.density(@temperature)
}
