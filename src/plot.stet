// A line graph for the terminal, drawn in Braille characters, each of which has 2 by 4 dots.
import ./figures
import ./units { Fraction, whole }

pub const columns = 61
pub const margin = 8  // the width of what's left of the first column

pub data Point { x: Fraction, y: Int }

// The bit of each dot in a Braille character, by row and then column.
const dot_bits: [[u8; 2]; 4] = [[0x01, 0x08], [0x02, 0x10], [0x04, 0x20], [0x40, 0x80]]
const most_gaps = 6
const most_rows = 12

// The vertical axis, which has a label every `tick`, counting down from `top`.
data Axis { top: Int, tick: Int, gaps: Int }

// Uses the smallest tick that fits, out of 1, 2 or 5 times `least_tick` times a power of ten.
fn Axis.covering(low: Int, high: Int, least_tick: Int) -> Axis {
  var power = least_tick
  loop {
    for tick in [power, 2 * power, 5 * power] {
      gaps = max(high.ceil_div(tick) - low.floor_div(tick), 1)
      if gaps <= most_gaps {
        return Axis { top: (low.floor_div(tick) + gaps) * tick, tick, gaps }
      }
    }

    power *= 10
  }
}

fn Axis.rows_per_tick(self) -> Int { most_rows / @gaps }

// A labeled value is on the second of its row's four dots.
fn Axis.dot(self, y: Int) -> Int { 1 + ((@top - y) * 4 * @rows_per_tick() + @tick / 2) / @tick }

fn horizontal_dot(x: Fraction) -> Int { (x * (2 * columns - 1) + whole / 2) / whole }

pub fn column(x: Fraction) -> Int { horizontal_dot(x) / 2 }

fn draw_line(edit cells: List<[u8; columns]>, axis: Axis, from: Point, to: Point) {
  (from_x, from_y) = (horizontal_dot(from.x), axis.dot(from.y))
  (to_x, to_y) = (horizontal_dot(to.x), axis.dot(to.y))
  length = max(max((to_x - from_x).abs(), (to_y - from_y).abs()), 1)
  for done in 0..=length {
    x = (from_x * (length - done) + to_x * done + length / 2) / length
    y = (from_y * (length - done) + to_y * done + length / 2) / length
    cells[y / 4][x / 2] |= dot_bits[y % 4][x % 2]
  }
}

fn braille(row: [u8]) -> Text {
  var text = ""
  for dots in row {
    text.push_char(
      if dots == 0 {
        ' '
      } else {
        Char.of(0x2800 + u32(dots)) else panic("Braille has all 256")
      }
    )
  }

  text.trim_end()
}

// Joins the points in order. The labels show y divided by `y_unit`, to `places` decimal places, and
// `x_labels` go under the left end, the middle and the right end.
pub fn draw(points: [Point], y_unit: Int, places: Size, x_labels: [Text; 3]) -> Text {
  require points.size > 0

  heights = points.map(point => point.y).sorted()
  axis = Axis.covering(heights[0], heights[heights.size - 1], y_unit / Int(10).pow(places))
  var cells = List.filled(axis.gaps * axis.rows_per_tick() + 1, [u8(0); columns])
  for index, point in points {
    draw_line(edit cells, axis, points[max(index - 1, 0)], point)
  }

  var text = ""
  for index, row in cells {
    if index % axis.rows_per_tick() == 0 {
      label = figures.decimal(axis.top - index / axis.rows_per_tick() * axis.tick, y_unit, places)
      text.add("{label.pad_start(margin - 2)} ┤")
    } else {
      text.add("{" ".repeat(margin - 1)}│")
    }

    text.add("{braille(row)}\n")
  }

  [left, middle, right] = x_labels
  half = "─".repeat(columns / 2 - 1)
  before_middle = (columns - middle.size) / 2
  text.add("{" ".repeat(margin - 1)}└┬{half}┬{half}┬\n")
  text.add("{" ".repeat(margin)}{left.pad_end(before_middle)}{middle}")
  text + "{right.pad_start(columns - before_middle - middle.size)}\n"
}

expect Axis.covering(-3, 197, 1) == Axis { top: 200, tick: 50, gaps: 5 }
expect Axis.covering(0, 0, 10) == Axis { top: 10, tick: 10, gaps: 1 }

test "a level line is drawn beside its label, from end to end" {
  text = draw([Point { x: 0, y: 150 }, Point { x: whole, y: 150 }], 100, 1, ["a", "b", "c"])
  expect text.lines()[12] == "   1.5 ┤" + "⠒".repeat(columns)
  expect text.lines()[14] == "        a" + "b".pad_start(30) + "c".pad_start(30)
}

test "any points fit in the frame" (first: i32, rest: List<(u8, i32)>) {
  points = [Point { x: 0, y: first }] + rest.map(((x, y)) => Point { x: Int(x) * whole / 255, y })
  text = draw(points, 100_000, 0, ["", "", ""])
  expect text.lines().size <= most_rows + 3
  expect text.lines().all(line => line.char_count() <= margin + columns)
}
