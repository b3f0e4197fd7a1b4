// Integer tables of smooth curves. Floats fill them while the program is built, and only integers
// read them while it runs.
import math { tau }
import ./units { Angle, Fraction, turn, whole, within_turn }

// Samples `curve` at 0, 1 and so on, up to and including `last`.
pub fn tabulate(last: Size, curve: fn(F64) -> F64) -> List<i32> {
  List.filled_by(last + 1, index => {
    i32(curve(F64(index)).round().to_int() else panic("a table's curve is finite"))
  })
}

// Reads a table whose entries are `spacing` apart, along the straight line between the nearest two.
// Past the end of the table, its last line carries on.
pub inline fn interpolate(entries: [i32], spacing: Int, at: Int) -> Int {
  require entries.size >= 2, spacing > 0, at >= 0

  index = min(at / spacing, entries.size - 2)
  below = Int(entries[index])
  below + (Int(entries[index + 1]) - below) * (at - index * spacing) / spacing
}

const sine_entries = 1024

const sines: List<i32> =
  tabulate(sine_entries, at => F64(whole) * (tau * at / F64(sine_entries)).sin())

pub inline fn sine(angle: Angle) -> Fraction {
  interpolate(sines, turn / sine_entries, within_turn(angle))
}

pub inline fn cosine(angle: Angle) -> Fraction { sine(angle + turn / 4) }

expect interpolate([0, 100, 400], 10, 15) == 250
expect interpolate([0, 100, 400], 10, 30) == 700

test "sines and cosines are right to five places" (part: i32) {
  angle = Int(part) * 101
  radians = tau * F64(angle) / F64(turn)
  expect (F64(sine(angle)) / F64(whole) - radians.sin()).abs() < 0.00001
  expect (F64(cosine(angle)) / F64(whole) - radians.cos()).abs() < 0.00001
}
