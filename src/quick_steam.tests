import ./plain

test "a gauge gives the quotient, right up to its ceiling" (
  size: Volume,
  thin: Density,
  halvings: u8,
) {
  volume = max(size >> (halvings % 18), 1001)
  (gauge, top) = (Gauge.new(volume), ceiling(volume))
  density = each(top - 2, thin % (top - 1))
  mass = (density * volume).ceil_div(1000).saturating_sub(each(0, 1))
  expect trusted(gauge.read(mass), top) == mass * 1000 / volume
  expect trusted(gauge.read((top * volume).ceil_div(1000)), top) fails OutOfRange {}
}

test "a flow is the plain one" (a: Density, b: Density, hole: u32, room: Room, halvings: u8) {
  (from, area) = (max(a, 1), Int(hole >> 3) >> (halvings % 16))
  to = each(b % from, from - 1 - b % min(from, 1000))
  expect flow(from, to, u64(steam.throughput(area)), room)
    == plain.flow(Int(from), Int(to), area, Int(room))
}

test "venting gently is the plain flow to the open air" {
  expect not is_gentle(open_air - 1) and not is_gentle(open_air + gentle_drops)
  for from in open_air_density..open_air_density + gentle_drops {
    expect vent_gently(u64(from), u64(steam.throughput(3_000_000)), 1 << 22)
      == plain.flow(from, open_air_density, 3_000_000, 1 << 22)
  }
}

test "a throttled flow is the same as any other, on both sides of choking" (
  a: Density,
  b: Density,
  hole: Throughput,
  room: Room,
) {
  from = max(a, 10)
  to = each(b % from, from * 4 / 7, from * 4 / 7 + 1)
  expect throttled_flow(from, to, hole, room) == flow(from, to, hole, room)
}

test "the pressure is the general one" (density: Density) {
  expect pressure(density) == steam.pressure(Int(density))
}
