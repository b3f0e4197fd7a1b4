// Draws indicator diagrams: the pressure in each end of each cylinder against its piston's
// position, over a strip of what the valve did in each stroke.
import ./cylinder { Reading }
import ./engine
import ./figures
import ./indicator { End, Indicator }
import ./plot { Point }
import ./units { Fraction, Pascals, Phase, whole }
import ./valve { Port, Timing }

// The area inside the loop, over the length of the stroke.
fn mean_effective_pressure(readings: [Reading]) -> Pascals {
  var area = 0
  for index, reading in readings {
    next = readings[(index + 1) % readings.size]
    area += (reading.pressure + next.pressure) * (next.travel - reading.travel)
  }

  area / (2 * whole)
}

table mark(port: Port) -> Str {
  :steam   => "="
  :shut    => "-"
  :exhaust => "."
}

pub const legend = "Under each diagram is the valve:  = steam   - shut   . exhaust\n"

// The piston goes out from the end that's drawn, and then comes back to it.
type Stroke = out | back

// How much of this stroke is done when the piston is there.
fn Stroke.progress(self, reading: Reading) -> Fraction {
  match self {
    :out => reading.travel
    :back => whole - reading.travel
  }
}

// A turn's readings from one dead center to the other. The turn may have begun partway through.
fn Stroke.within(self, readings: [Reading]) -> List<Reading> {
  first = readings.find_min_by(each => @progress(each)) else panic("a turn has readings")
  in_order = readings[first..] + readings[..first]
  last = in_order.find_max_by(each => @progress(each)) else panic("a turn has readings")
  in_order[..last + 1]
}

// What the valve did as the piston left each column of the graph, in one stroke's readings.
fn valve_marks(stroke: [Reading]) -> List<Str> {
  var marks: List<Str> = List.filled(plot.columns, " ")
  for index in 1..stroke.size {
    (from, to) = (stroke[index - 1].travel, stroke[index].travel)
    for column in plot.column(min(from, to))..=plot.column(max(from, to)) {
      marks[column] = mark(stroke[index - 1].port)
    }
  }

  marks
}

fn out_strip(readings: [Reading]) -> Text {
  valve_marks(Stroke.out.within(readings)).join("").trim_end()
}

// A small lead can fall between two readings, so it's marked from the setting.
fn back_strip(readings: [Reading], lead: Phase) -> Text {
  var marks = valve_marks(Stroke.back.within(readings))
  if lead > 0 { marks[0] = mark(:steam) }
  marks.join("").trim_end()
}

fn draw_end(title: Str, readings: [Reading], timing: Timing) -> Text {
  require readings.size > 0

  points = readings.map(reading => Point { x: reading.travel, y: reading.pressure })
  mean = figures.bar(mean_effective_pressure(readings))
  "{title}, in bar. The mean effective pressure is {mean}.\n"
    + plot.draw(points, 100_000, 2, ["0", "half stroke", "full"])
    + "  out → {out_strip(readings)}\n"
    + " back ← {back_strip(readings, timing.lead)}\n"
}

// A diagram for each working end of each cylinder. The indicator has to have a whole turn.
pub fn draw_all(design: engine.Design, timing: Timing, indicator: Indicator) -> List<Text> {
  var diagrams = List<Text>()
  for index, each in design.cylinders {
    ends: List<End> = if each.is_double_acting { [:head, :rod] } else { [:head] }
    for end in ends {
      title = "Cylinder {index + 1}, {end.name} end"
      diagrams.push(draw_end(title, indicator.readings(index, end), timing))
    }
  }

  diagrams
}
