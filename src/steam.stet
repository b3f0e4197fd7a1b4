// Saturated steam. All steam in the engine is taken to be saturated, so its density alone gives its
// pressure, and it flows from the denser vessel to the thinner.
import ./tables { interpolate, lines, tabulate }
import ./units {
  Amount, Density, Fraction, HoleArea, Nanoliters, Pascals, Temperature, UnsignedDensity, Volume,
  degree_celsius, share, steps_per_second, whole,
}

// The density of steam at the pressure of the open air.
pub const open_air_density = 597_700
pub const open_air_pressure: Pascals = pressure(open_air_density)

// Saturated steam's pressure is close to this power of its density.
const expansion_index = 1.0646
const standard_atmosphere = 101_325.0

pub const density_bits = 14
const pressure_entries = 1024

const pressures: List<i32> = tabulate(pressure_entries, at => {
  standard_atmosphere * (at * F64(1 << density_bits) / F64(open_air_density)).pow(expansion_index)
})

// A `Line` of this table, in types that have its ranges.
pub data PressureLine { slope: PressureSlope, intercept: PressureIntercept }
pub type PressureSlope = Int where 0 <= it < 1 << 12
pub type PressureIntercept = Int where -(1 << 33) < it <= 0

pub const pressure_lines = narrow_pressure_lines()

fn narrow_pressure_lines() -> [PressureLine; pressure_entries] {
  var made = [PressureLine { slope: 0, intercept: 0 }; pressure_entries]
  for index, line in lines<pressure_entries>(pressures, density_bits) {
    made[index] = PressureLine { slope: line.slope, intercept: line.intercept }
  }

  made
}

// Wagner and Pruss's equation for the pressure of boiling water.
fn boiling_pascals(celsius: F64) -> F64 {
  reduced = (celsius + 273.15) / 647.096
  gap = 1.0 - reduced
  series = -7.85951783 * gap
    + 1.84408259 * gap.pow(1.5)
    - 11.7866497 * gap.powi(3)
    + 22.6807411 * gap.pow(3.5)
    - 15.9618719 * gap.powi(4)
    + 1.80122502 * gap.pow(7.5)
  22_064_000.0 * (series / reduced).exp()
}

const hottest_celsius = 200

const boiling_densities: List<i32> = tabulate(hottest_celsius, celsius => {
  // Ice gives no steam, so no suction can cool a boiler off the bottom of the table.
  if celsius == 0.0 { return 0.0 }
  F64(open_air_density)
    * (boiling_pascals(celsius) / standard_atmosphere).pow(1.0 / expansion_index)
})

// Watson's rule, fitted between 100 and 180 degrees.
const latent_heats: List<i32> =
  tabulate(hottest_celsius, celsius => { 2256.5 * ((373.95 - celsius) / 273.95).pow(0.329) })

// The share of its choked flow that a hole passes, by the share of the density that's lost across
// it. It's a quarter of an ellipse, which levels off where the steam reaches the speed of sound.
const drop_bits = 9
const flow_entries = whole >> drop_bits
const choking_drop = 0.42

const flow_shares: List<i32> = tabulate(flow_entries + 1, at => {
  unchoked = 1.0 - min(at / F64(flow_entries) / choking_drop, 1.0)
  F64(whole) * (1.0 - unchoked * unchoked).sqrt()
})

const flow_line_count = flow_entries + 1  // The last is for a hole into a vacuum.

// A `Line` of this table, in types that have its ranges.
pub data FlowLine { slope: FlowSlope, intercept: FlowIntercept }
pub type FlowSlope = u64 where it <= 51_200
pub type FlowIntercept = u64 where it <= whole << drop_bits

const flow_lines = narrow_flow_lines()

fn narrow_flow_lines() -> [FlowLine; flow_line_count] {
  var made = [FlowLine { slope: 0, intercept: 0 }; flow_line_count]
  for index, line in lines<flow_line_count>(flow_shares, drop_bits) {
    made[index] = FlowLine { slope: u64(line.slope), intercept: u64(line.intercept) }
  }

  made
}

pub type FlowShare = u64 where it < 1 << 27

pub inline fn share_for_loss(lost: u64) -> FlowShare {
  line = flow_lines[Int(lost >> drop_bits)]
  (line.slope * lost + line.intercept) >> drop_bits
}

// A hole is choked once three sevenths of the density is lost across it.
pub proof fn is_choked(lost: u64) {
  require 3 * whole / 7 <= lost <= whole
  claim share_for_loss(lost) == whole

  prove every index in 877..flow_line_count {
    flow_lines[index].slope == 0 and flow_lines[index].intercept == whole << drop_bits
  }
}

// A choked hole drains the vessel behind it at 190 m/s: 70% of what a perfect nozzle would.
const choked_micrometers_per_step = 190_000_000 / steps_per_second

// The absolute pressure. Past the end of the table, its last line carries on.
pub fn pressure(density: Density) -> Pascals {
  line = pressure_lines[min(density >> density_bits, pressure_entries - 1)]
  (line.slope * density + line.intercept) >> density_bits
}

pub fn density_of(mass: Amount, volume: Volume) -> Density {
  require volume > 0

  Int(UnsignedDensity(u64(mass * 1000) / u64(volume)))
}

pub inline fn mass_of(density: Density, volume: Nanoliters) -> Amount {
  thousandth(density * volume)
}

fn thousandth(amount: Amount) -> Amount { amount / 1000 }

// The density of the steam above boiling water.
pub inline fn boiling_density(temperature: Temperature) -> Density {
  interpolate(boiling_densities, degree_celsius, temperature)
}

// The heat that boils water away, in joules per gram, which is also picojoules per picogram.
pub type LatentHeat = Int where 0 < it < 4096

pub inline fn latent_heat(temperature: Temperature) -> LatentHeat {
  interpolate(latent_heats, degree_celsius, temperature)
}

type Celsius = Temperature where 0 <= it <= hottest_celsius * degree_celsius
type WithinDegree = Temperature where 0 <= it < degree_celsius
type DensityPerDegree = Int where 0 <= it < 1 << 18
pub type BoilingDensity = Density where it < 1 << 24

// A range of temperatures within one degree, and with one latent heat. It leaves out `high`.
pub data Band {
  low: Celsius,
  high: Celsius,
  latent_heat: LatentHeat,
  degree: Celsius,
  density_at_degree: BoilingDensity,
  density_per_degree: DensityPerDegree,
}

pub fn Band.around(temperature: Temperature) -> Band {
  (index, past) = (temperature / degree_celsius, temperature % degree_celsius)
  degree = temperature - past
  fall = Int(latent_heats[index] - latent_heats[index + 1])
  fallen = fall * past / degree_celsius
  Band {
    low: degree + (fallen * degree_celsius).ceil_div(fall),
    high: degree + ((fallen + 1) * degree_celsius).ceil_div(fall),
    latent_heat: latent_heats[index] - fallen,
    degree,
    density_at_degree: boiling_densities[index],
    density_per_degree: boiling_densities[index + 1] - boiling_densities[index],
  }
}

// The `boiling_density` at a temperature in this band.
pub inline fn Band.density(self, temperature: Temperature) -> BoilingDensity {
  @density_at_degree + @density_per_degree * WithinDegree(temperature - @degree) / degree_celsius
}

// The lowest temperature at which water's steam reaches this absolute pressure.
pub fn boiling_point(absolute: Pascals) -> Temperature {
  var low = 0, high = hottest_celsius * degree_celsius
  while low < high {
    middle = (low + high) / 2
    if pressure(boiling_density(middle)) < absolute { low = middle + 1 } else { high = middle }
  }

  low
}

// The volume that a hole passes in one step when it's choked.
pub type Throughput = Nanoliters where 0 <= it < 1 << 24

pub fn throughput(hole: HoleArea) -> Throughput { hole * choked_micrometers_per_step / 1_000_000 }

fn flow_share(from: Density, drop: Density) -> Fraction {
  require 0 < drop <= from

  Int(share_for_loss(u64(drop * whole) / u64(from)))
}

fn choked_flow(from: Density, hole: Throughput) -> Amount { from * hole / 1000 }

// The steam that passes through a hole in one step. A small vessel can fill in less than a step, so
// the flow stops at what would level the densities in `volume`.
pub inline fn flow(from: Density, to: Density, hole: Throughput, volume: Nanoliters) -> Amount {
  require from > to

  drop = from - to
  min(share(choked_flow(from, hole), flow_share(from, drop)), mass_of(drop, volume))
}
