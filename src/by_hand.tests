// Checks `reserve` and `size` against a builder who edits the file's text for every size, load and
// setting, and goes only by what `compare` prints.
import sim
import ./commands
import ./comparison
import ./helpers { read_number }
import ./report
import ./sizing { Candidate, Demands }
import ./small_shop { SmallShop, any_valves }
import ./workshop { Part }

// A workshop file with blanks for its two torques, and without its valve lines.
data Sketch { text: Text, saw_torque: Int, drill_torque: Int, burner: F64 }

// It can show each weakness, at its own load or a raised one.
fn any_sketch() -> Sketch {
  burner = F64(3000 + Sim.below(15_000)) / 100.0
  text = SmallShop {
    water: "{1 + Sim.below(3)}ml",
    burner: "{burner}W",
    cylinder_extras: sim.one_of(["", "port=2mm", "rod=30mm"]),
    governed_speed: "{600 + Sim.below(600)}rpm",
    saw_torque: "SAW",
    saw_grip: "{3 + Sim.below(9)}N",
    drill_torque: "DRILL",
    stages: ["0.2s drill", "0.4s saw drill"],
  }.file()

  Sketch { text, saw_torque: Sim.below(140_000), drill_torque: Sim.below(24_000), burner }
}

fn Sketch.file(self, valves: [Text], more_percent: Int) -> Text {
  @text
      .replace("SAW", "{@saw_torque * (100 + more_percent) / 100}e-3mNm")
      .replace("DRILL", "{@drill_torque * (100 + more_percent) / 100}e-3mNm")
    + valves.map(valve => "\nvalve {valve}").join("")
}

// What `compare` prints, up to its starting positions.
fn printed_comparison(file: Str) -> Text {
  shop = workshop.parse(file)
  compared = comparison.compare(shop)
  report.settings(shop, compared).join("") + report.recommendation(shop, compared)
}

// What's read off `compare` for a file with one setting. `gives_way` is "-" if it coped.
data CompareOutput { gives_way: Text, swing: Text = "-", needs: Text = "-" }

fn Sketch.read_off(self, valve: Text, more_percent: Int) -> CompareOutput {
  printed = printed_comparison(@file([valve], more_percent))
  for fault in ["stalled", "ran away", "boiled dry", "saw jammed", "drill jammed"] {
    if printed.contains(fault) { return CompareOutput { gives_way: fault } }
  }

  for fault in ["saw slipped", "drill slipped"] {
    if printed.contains(fault) { return CompareOutput { gives_way: fault } }
  }

  cells = printed.lines()[1].words().list()
  gives_way = if cells[6] == "over" or read_number(cells[6]) > @burner {
    "short of steam"
  } else if printed.contains("below the governor's band") {
    "slow"
  } else {
    "-"
  }

  CompareOutput { gives_way, swing: cells[3], needs: cells[6..].join(" ") }
}

// `reserve` is a percentage, or -10 for none.
data Finding { valve: Text, own: CompareOutput, reserve: Int, gives_way: Text }

fn Sketch.find_reserve(self, valve: Text) -> Finding {
  own = @read_off(valve, 0)
  var reserve = -10, gives_way = copy own.gives_way
  while gives_way == "-" {
    reserve += 10
    if reserve == 100 { break }
    gives_way = @read_off(valve, reserve + 10).gives_way
  }

  Finding { valve, own, reserve, gives_way }
}

fn Finding.name(self) -> Text { @valve.cut(' ').0 }

fn Finding.last_cells(self) -> Text {
  if @reserve < 0 { "none {@gives_way}" } else { "{@reserve}% {@gives_way}" }
}

fn unpadded_lines(text: Str) -> List<Text> {
  text.lines().map(line => line.words().list().join(" "))
}

test "each reserve is what's found by editing the file" (_run: u8) {
  set_time_limit(120s)
  (sketch, valves) = (any_sketch(), any_valves(["a", "b", "c"]))
  trace(sketch.file(valves, 0))
  findings = valves.map(valve => sketch.find_reserve(valve))

  answer = commands.list_reserves(workshop.parse(sketch.file(valves, 0)), 1 + Sim.below(4))
  expect unpadded_lines(answer.text)[1..4] == findings.map(it => "{it.name()} {it.last_cells()}")
  expect answer.is_success == findings.any(finding => finding.reserve >= 0)
}

// The one that `compare` recommends from a file with just these, or else the first in the file.
fn Sketch.choose(self, eligible: [Finding], first: Finding) -> Finding {
  printed = printed_comparison(@file(eligible.map(finding => finding.valve), 0))
  eligible.first_where(finding => printed.contains("Recommended: {finding.name()}")) else first
}

// The file's setting for that part, and some sizes to put there, from the smallest up.
fn Sketch.sizes_for(self, part: Part) -> (Text, [Str; 3]) {
  match part {
    :bore => ("bore=10mm", ["0.25in", "9mm", "0.5in"])
    :stroke => ("stroke=16mm", ["8mm", "0.5in", "22mm"])
    :pressure => ("pressure=2bar", ["1bar", "22psi", "3bar"])
    :burner => ("burner={@burner}W", ["60W", "90.5W", "200W"])
    :flywheel => ("mass=100g", ["2oz", "0.1kg", "400g"])
  }
}

test "each size's row, and the size that's named, are what's found by editing the file" (_run: u8) {
  set_time_limit(120s)
  (sketch, valves, part) = (any_sketch(), any_valves(["a", "b", "c"]), sim.one_of(Part.all))
  (least_reserve, most_swing) = (10 * Sim.below(6), sim.one_of([15, 30, 100]))
  (setting, rising) = sketch.sizes_for(part)
  sizes = List.filled_by(3, _ => sim.one_of(rising))
  trace((sketch.file(valves, 0), part, sizes, least_reserve, most_swing))

  var rows = List<Text>(), doing = Map<Text, Text>()
  for size in sizes {
    resized = Sketch {
      ..sketch,
      text: sketch.text.replace(setting, "{setting.cut('=').0}={size}"),
      burner: if part is :burner { read_number(size.trim_suffix("W")) } else { sketch.burner },
    }

    findings = valves.map(valve => resized.find_reserve(valve))
    var eligible = findings.filter(finding => {
      finding.reserve >= least_reserve and read_number(finding.own.swing) <= F64(most_swing)
    })

    will_do = not eligible.is_empty()
    if not will_do {
      eligible = findings.filter(finding => findings.all(other => other.reserve <= finding.reserve))
    }

    shown = resized.choose(eligible, findings[0])
    figures = "{shown.own.swing} {shown.own.needs} {shown.last_cells()}"
    rows.push("{size} {if will_do { "yes" } else { "no" }} {shown.name()} {figures}")
    if will_do { doing[size] = shown.name() }
  }

  candidates = sizes.map(size => Candidate.read(sketch.file(valves, 0), part, size))
  answer = commands.size(part, candidates, Demands.read("{least_reserve}%", "{most_swing}%"), 2)
  lines = unpadded_lines(answer.text)
  expect lines[1..4] == rows
  expect answer.is_success == not doing.is_empty()
  if rising.first_where(size => doing.has(size)) is some(size) {
    expect lines[5] == "Smallest that will do: {part.name} {size}, with valve {doing[size]}."
  } else {
    expect lines[5..] == ["None of these will do."]
  }
}
