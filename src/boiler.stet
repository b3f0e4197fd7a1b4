// A boiler full of boiling water. The burner warms it, the steam that's drawn off cools it, and its
// temperature sets its pressure.
import ./divisor { Divisor }
import ./steam { LatentHeat }
import ./units {
  Amount, Density, Milligrams, Pascals, Picograms, Steps, Temperature, steps_per_second,
}
import ./water { Ledger }

pub data Design {
  water: Milligrams,
  shell: Milligrams,       // the metal, which stores heat too
  burner_milliwatts: Int,  // the heat that reaches the water
  pressure: Pascals,       // where the safety valve lifts, above the open air
}

pub fn Design.fill(self) -> Picograms { @water * 1_000_000_000 }

// The heat that raises this much steam in this time, at full pressure.
pub fn Design.milliwatts_to_boil(self, mass: Picograms, steps: Steps) -> Int {
  mass / steps * steam.latent_heat(@blow_off_temperature()) / picojoules_per_milliwatt_step
}

fn Design.blow_off_temperature(self) -> Temperature {
  steam.boiling_point(steam.open_air_pressure + @pressure)
}

const picojoules_per_milliwatt_step = 1_000_000_000 / steps_per_second

// One millijoule warms this much water by a degree.
const water_per_millijoule: Picograms = 235_000_000
const copper_millijoules_per_gram = 385

type Heat = Int where 0 <= it < 1 << 40

pub type Boiler {
  temperature: Temperature,
  blow_off_temperature: Temperature,
  picojoules_per_step: Heat,
  shell_millijoules_per_degree: u32,

  // These follow from the temperature, which stands still while the safety valve is blowing.
  pub readonly density: Density,
  latent_heat: LatentHeat,
  per_latent_heat: Divisor,
}

// It begins with steam up, and the safety valve about to lift.
pub fn Boiler.new(design: Design) -> Boiler {
  temperature = design.blow_off_temperature()
  Boiler {
    temperature,
    blow_off_temperature: temperature,
    picojoules_per_step: design.burner_milliwatts * picojoules_per_milliwatt_step,
    shell_millijoules_per_degree: u32(design.shell * copper_millijoules_per_gram / 1000),
    density: steam.boiling_density(temperature),
    latent_heat: steam.latent_heat(temperature),
    per_latent_heat: Divisor.new(steam.latent_heat(temperature)),
  }
}

// What the gauge shows.
pub fn Boiler.pressure(self) -> Pascals { steam.pressure(@density) - steam.open_air_pressure }

// Sends the steam that's wanted to the steam chest, or as much as there is.
pub inline fn Boiler.step(edit self, edit ledger: Ledger, wanted: Amount) {
  claim ledger.filled == old ledger.filled

  drawn = min(wanted, ledger.held(:boiler))
  ledger.move(:boiler, :chest, drawn)

  ledger.draw(:safety_valve, @burn(drawn, ledger.held(:boiler)))
}

// Heats the boiler for a step in which it gave up `drawn`, and was left with `water`. Returns the
// steam that the safety valve would let out.
pub inline fn Boiler.burn(edit self, drawn: Amount, water: Amount) -> Amount {
  spare_picojoules = @picojoules_per_step - drawn * @latent_heat
  if @temperature >= @blow_off_temperature and spare_picojoules > 0 {
    return Int(@per_latent_heat.divide(spare_picojoules))
  }

  millijoules_per_degree = water / water_per_millijoule + @shell_millijoules_per_degree
  @warm(spare_picojoules * 1000 / millijoules_per_degree)
  0
}

inline fn Boiler.warm(edit self, rise: Temperature) {
  @temperature += rise
  @density = steam.boiling_density(@temperature)

  latent_heat = steam.latent_heat(@temperature)
  if latent_heat != @latent_heat {
    (@latent_heat, @per_latent_heat) = (latent_heat, Divisor.new(latent_heat))
  }
}
