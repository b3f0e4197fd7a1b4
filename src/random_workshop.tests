// Generates workshop files. Most of their numbers are near those of a toy that runs, and the rest
// are anywhere in their ranges, or at an end.
import sim

// `wildness` is the percentage of numbers that aren't near their usual value.
data Picker { wildness: Int }

fn between(low: F64, high: F64) -> F64 { low * (high / low).pow(F64(Sim.below(1001)) / 1000.0) }

fn Picker.number(self, least: F64, usual: F64, most: F64) -> F64 {
  picked = if Sim.below(100) >= @wildness {
    between(usual / 2.0, usual * 2.0)
  } else {
    sim.one_of([least, most, between(max(least, usual / 100.0), most)])
  }

  ((picked * 100.0).round() / 100.0).clamp(least, most)
}

fn Picker.cylinder(self) -> Text {
  (bore, stroke) = (@number(2.0, 12.0, 100.0), @number(2.0, 16.0, 150.0))
  "cylinder bore={bore}mm stroke={stroke}mm rod={@number(stroke, 2.5 * stroke, 1000.0)}mm"
    + " port={@number(0.2, bore / 6.0, min(bore, 25.0))}mm clearance={@number(2.0, 10.0, 50.0)}%"
    + " condensation={@number(0.0, 30.0, 80.0)}% crank={Sim.below(361)}deg"
    + " acting={sim.one_of(["double", "double", "single"])}\n"
}

fn Picker.machine(self, name: Str) -> Text {
  "machine {name} action={sim.one_of(["hammer", "saw", "press", "steady"])}"
    + " torque={@number(0.0, 20.0, 50_000.0)}mNm drive={@number(4.0, 12.0, 200.0)}mm"
    + " pulley={@number(4.0, 30.0, 200.0)}mm grip={@number(0.01, 3.0, 1000.0)}N"
    + " mass={@number(1.0, 60.0, 5000.0)}g\n"
}

// It has one valve setting, and two stages of a tenth of a second.
pub fn any_workshop() -> Text {
  pick = Picker { wildness: sim.one_of([0, 5, 20, 70]) }
  var text = "boiler water={pick.number(1.0, 100.0, 20_000.0)}ml"
    + " burner={pick.number(0.0, 200.0, 20_000.0)}W pressure={pick.number(0.1, 2.0, 10.0)}bar"
    + " shell={pick.number(10.0, 200.0, 50_000.0)}g\n"
    + "flywheel mass={pick.number(10.0, 350.0, 20_000.0)}g"
    + " diameter={pick.number(20.0, 90.0, 500.0)}mm"
    + " friction={pick.number(0.0, 6.0, 50_000.0)}mNm\n"
    + "governor speed={pick.number(30.0, 900.0, 6000.0)}rpm band={pick.number(2.0, 20.0, 100.0)}%"
    + " throttle={pick.number(0.2, 1.5, 25.0)}mm\n"
    + "start flick={pick.number(0.0, 800.0, 3000.0)}rpm run-up=0s\n"

  cutoff = pick.number(1.0, 50.0, 100.0)
  text.add("valve only cutoff={cutoff}% release={pick.number(max(cutoff, 50.0), 80.0, 100.0)}%")
  text.add(" lead={pick.number(0.0, 4.0, 45.0)}deg compression={pick.number(0.0, 10.0, 50.0)}%\n")
  for _ in 0..sim.one_of([1, 1, 2, 2, 3, 8]) { text.add(pick.cylinder()) }

  names = List.filled_by(sim.one_of([0, 1, 2, 4, 8, 16]), index => "m{index}")
  for name in names { text.add(pick.machine(name)) }
  for _ in 0..2 {
    text.add("run 0.1s")
    for name in names {
      if Sim.below(3) > 0 { text.add(" {name}") }
    }

    text.add("\n")
  }

  text
}
