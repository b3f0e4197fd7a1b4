import ./helpers { is_near }
import ./plain

// Rows of a published steam table.
table Published | pascals: Int | celsius: F64 | grams_per_liter: F64 | joules_per_gram: F64 {
  half_bar      | 50_000       | 81.32        | 0.3086               | 2304.7
  one_bar       | 100_000      | 99.61        | 0.5903               | 2257.4
  two_bar       | 200_000      | 120.21       | 1.1291               | 2201.5
  five_bar      | 500_000      | 151.83       | 2.6680               | 2108.0
  ten_bar       | 1_000_000    | 179.88       | 5.1450               | 2014.6
}

test "the tables agree with a published steam table" {
  row = each(Published.all)
  temperature = boiling_point(row.pascals)
  expect is_near(F64(temperature) / F64(degree_celsius), row.celsius, 0.05)
  expect is_near(F64(boiling_density(temperature)) / 1e6, row.grams_per_liter, 0.5)
  expect is_near(F64(latent_heat(temperature)), row.joules_per_gram, 0.5)
}

test "a choked hole passes no more when the far side is emptied" {
  expect flow(2_000_000, 1_000_000, throughput(1_000_000), 1 << 30) == 19_000_000
  expect flow(2_000_000, 0, throughput(1_000_000), 1 << 30) == 19_000_000
}

test "steam flows downhill, and never past level" (a: u16, b: u16, hole: u16, volume: u16) {
  (high, low) = (Int(max(a, b)) * 100 + 1, Int(min(a, b)) * 100)
  amount = flow(high, low, throughput(Int(hole) * 1000), volume)
  expect 0 <= amount * 1000 <= (high - low) * volume
  expect amount == plain.flow(high, low, Int(hole) * 1000, volume)
}

test "the pressure is the plain table's, even past its end" (density: Density, halvings: u8) {
  thinner = density >> (halvings % 16)
  expect pressure(thinner) - open_air_pressure == plain.gauge_pressure(thinner)
}

test "a band has one latent heat from end to end, and gives the table's densities" (part: u32) {
  temperature = each(0..hottest_celsius) * degree_celsius + Int(part) * 232
  band = Band.around(temperature)
  expect band.low <= temperature < band.high
  for inside in [band.low, temperature, band.high - 1] {
    expect (band.latent_heat, band.density(inside))
      == (latent_heat(inside), boiling_density(inside))
  }
}
