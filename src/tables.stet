// Integer tables of smooth curves. Floats fill them while the program is built, and only integers
// read them while it runs.
import math { tau }
import ./units { Angle, Fraction, Portion, share, turn, whole, within_turn }

// Samples `curve` at 0, 1 and so on, up to and including `last`.
pub fn tabulate(last: Size, curve: fn(F64) -> F64) -> List<i32> {
  List.filled_by(last + 1, index => {
    i32(curve(F64(index)).round().to_int() else panic("a table's curve is finite"))
  })
}

// Reads a table whose entries are `spacing` apart, along the straight line between the nearest two.
// Past the end of the table, its last line carries on.
pub inline fn interpolate(entries: [i32], spacing: Int, at: Int) -> Int {
  require entries.size >= 2, spacing > 0, at >= 0

  index = min(at / spacing, entries.size - 2)
  below = Int(entries[index])
  below + (Int(entries[index + 1]) - below) * (at - index * spacing) / spacing
}

type Slope = Int where -(1 << 16) < it < 1 << 16
type Intercept = Int where -(1 << 52) < it < 1 << 52

// The stretch between two entries of a table, in a form that takes one multiplication to read.
pub type Line { pub readonly slope: Slope, pub readonly intercept: Intercept }

// The lines between entries that are `1 << bits` apart. They give just what `interpolate` does.
pub fn lines<count>(entries: [i32], bits: Int) -> [Line; count] {
  var made = [Line { slope: 0, intercept: 0 }; count]
  for index, edit line in made {
    slope = Int(entries[index + 1]) - entries[index]
    toward_zero = if slope < 0 { (1 << bits) - 1 } else { 0 }
    line = Line { slope, intercept: (entries[index] - slope * index) * (1 << bits) + toward_zero }
  }

  made
}

pub inline fn Line.read(self, bits: Int, at: Int) -> Int { (@slope * at + @intercept) >> bits }

const arc_bits = 26
const arc_count = turn >> arc_bits

// It goes a quarter of a turn further, for the cosines.
const wave: List<i32> =
  tabulate(arc_count * 5 / 4, at => F64(whole) * (tau * at / F64(arc_count)).sin())

const arcs = [lines<arc_count>(wave, arc_bits), lines<arc_count>(wave[arc_count / 4..], arc_bits)]

pub inline fn sine(angle: Angle) -> Fraction {
  phase = within_turn(angle)
  arcs[0][phase >> arc_bits].read(arc_bits, phase)
}

pub inline fn cosine(angle: Angle) -> Fraction {
  phase = within_turn(angle)
  arcs[1][phase >> arc_bits].read(arc_bits, phase)
}

pub data Bearing { sine: Fraction, cosine: Fraction }

pub inline fn Bearing.of(angle: Angle) -> Bearing {
  Bearing { sine: sine(angle), cosine: cosine(angle) }
}

const quarter_bits = arc_bits - 14
const quarter_arcs = lines<257>(wave, quarter_bits)

// The sine of that share of a right angle.
pub inline fn quarter_sine(portion: Portion) -> Portion {
  quarter_arcs[portion >> quarter_bits].read(quarter_bits, portion)
}

test "the sine of a share of a right angle is the sine of that angle" (portion: Portion) {
  for at in [portion, whole] { expect quarter_sine(at) == sine(share(turn / 4, at)) }
}

expect interpolate([0, 100, 400], 10, 15) == 250
expect interpolate([0, 100, 400], 10, 30) == 700

test "sines and cosines are right to five places" (part: i32) {
  angle = Int(part) * 101
  radians = tau * F64(angle) / F64(turn)
  expect (F64(sine(angle)) / F64(whole) - radians.sin()).abs() < 0.00001
  expect (F64(cosine(angle)) / F64(whole) - radians.cos()).abs() < 0.00001
}
