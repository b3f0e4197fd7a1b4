import ./plain

test "a gauge gives the quotient, right up to its ceiling" (
  size: Volume,
  thin: Density,
  halvings: u8,
) {
  volume = max(size >> (halvings % 18), 1001)
  top = Int(ceiling(volume))
  density = each(top - 2, thin % (top - 1))
  mass = max((density * volume).ceil_div(1000) - each(0, 1), 0)
  expect Gauge.new(volume).density(u64(mass), ceiling(volume)) == mass * 1000 / volume

  too_much = u64((top * volume).ceil_div(1000))
  expect Gauge.new(volume).density(too_much, ceiling(volume)) fails OutOfRange {}
}

test "a flow is the plain one" (a: Density, b: Density, hole: u32, volume: Volume, halvings: u8) {
  (from, area) = (max(a, 1), Int(hole >> 5) >> (halvings % 16))
  to = each(b % from, from - 1 - b % min(from, 1000))
  expect flow(from, to, steam.throughput(area), volume) == plain.flow(from, to, area, volume)
}

test "venting is the plain flow to the open air, within its table and past it" {
  for from in open_air_density..open_air_density + gentle_drops + 10 {
    expect vent(from, steam.throughput(3_000_000), 1 << 22)
      == plain.flow(from, open_air_density, 3_000_000, 1 << 22)
  }
}
