// Saturated steam. All steam in the engine is taken to be saturated, so its density alone gives its
// pressure, and it flows from the denser vessel to the thinner.
import ./tables { interpolate, tabulate }
import ./units {
  Area, Density, Nanoliters, Pascals, Picograms, Temperature, degree_celsius, share,
  steps_per_second, whole,
}

// The density of steam at the pressure of the open air.
pub const open_air_density = 597_700
pub const open_air_pressure: Pascals = pressure(open_air_density)

// Saturated steam's pressure is close to this power of its density.
const expansion_index = 1.0646
const standard_atmosphere = 101_325.0

const density_spacing = 1 << 14

const pressures: List<i32> = tabulate(1024, at => {
  standard_atmosphere * (at * F64(density_spacing) / F64(open_air_density)).pow(expansion_index)
})

// Wagner and Pruss's equation for the pressure of boiling water.
fn boiling_pascals(celsius: F64) -> F64 {
  reduced = (celsius + 273.15) / 647.096
  gap = 1.0 - reduced
  series = -7.85951783 * gap
    + 1.84408259 * gap.pow(1.5)
    - 11.7866497 * gap.powi(3)
    + 22.6807411 * gap.pow(3.5)
    - 15.9618719 * gap.powi(4)
    + 1.80122502 * gap.pow(7.5)
  22_064_000.0 * (series / reduced).exp()
}

const hottest_celsius = 200

const boiling_densities: List<i32> = tabulate(hottest_celsius, celsius => {
  // Ice gives no steam, so no suction can cool a boiler off the bottom of the table.
  if celsius == 0.0 { return 0.0 }
  F64(open_air_density)
    * (boiling_pascals(celsius) / standard_atmosphere).pow(1.0 / expansion_index)
})

// Watson's rule, fitted between 100 and 180 degrees.
const latent_heats: List<i32> =
  tabulate(hottest_celsius, celsius => { 2256.5 * ((373.95 - celsius) / 273.95).pow(0.329) })

// The share of its choked flow that a hole passes, by the share of the density that's lost across
// it. It's a quarter of an ellipse, which levels off where the steam reaches the speed of sound.
const flow_entries = 2048
const choking_drop = 0.42

const flow_shares: List<i32> = tabulate(flow_entries, at => {
  unchoked = 1.0 - min(at / F64(flow_entries) / choking_drop, 1.0)
  F64(whole) * (1.0 - unchoked * unchoked).sqrt()
})

// A choked hole drains the vessel behind it at 190 m/s: 70% of what a perfect nozzle would.
const choked_micrometers_per_step = 190_000_000 / steps_per_second

// The absolute pressure.
pub inline fn pressure(density: Density) -> Pascals {
  interpolate(pressures, density_spacing, density)
}

pub inline fn density_of(mass: Picograms, volume: Nanoliters) -> Density { mass * 1000 / volume }
pub inline fn mass_of(density: Density, volume: Nanoliters) -> Picograms { density * volume / 1000 }

// The density of the steam above boiling water.
pub inline fn boiling_density(temperature: Temperature) -> Density {
  interpolate(boiling_densities, degree_celsius, temperature)
}

// The heat that boils water away, in joules per gram, which is also picojoules per picogram.
pub inline fn latent_heat(temperature: Temperature) -> Int {
  interpolate(latent_heats, degree_celsius, temperature)
}

// The lowest temperature at which water's steam reaches this absolute pressure.
pub fn boiling_point(absolute: Pascals) -> Temperature {
  var low = 0, high = hottest_celsius * degree_celsius
  while low < high {
    middle = (low + high) / 2
    if pressure(boiling_density(middle)) < absolute { low = middle + 1 } else { high = middle }
  }

  low
}

// The steam that passes through a hole in one step, which is negative if it goes from `to` to
// `from`. A small vessel can fill in less than a step, so the flow stops at what would level the
// densities in `volume`.
pub inline fn flow(from: Density, to: Density, hole: Area, volume: Nanoliters) -> Picograms {
  if from == to { return 0 }

  upstream = max(from, to)
  drop = (from - to).abs()
  choked = mass_of(upstream, hole * choked_micrometers_per_step / 1_000_000)
  passed = share(choked, interpolate(flow_shares, whole / flow_entries, drop * whole / upstream))
  amount = min(passed, mass_of(drop, volume))
  if from > to { amount } else { -amount }
}
