// A workshop file: the engine, its machines, the valve settings to try, and the load script.
import ./boiler
import ./cylinder
import ./drive { Flywheel }
import ./engine { max_cylinders }
import ./governor
import ./line { Line, Mistake }
import ./machine { Action, max_machines }
import ./quantity { Quantity }
import ./units { Angle, Fraction, Speed, Steps, degrees, percent, rpm, steps_per_second }
import ./valve { Timing }

pub data Setting { name: Text, timing: Timing }

// A stretch of the script, and the positions of the machines whose belts are on.
pub data Stage { steps: Steps, working: List<Size> } where steps > 0

// The flywheel is flicked to a speed, and the engine runs up under the first stage's load. If no
// time is given for that, it has as long as it takes to gather speed.
pub data Start { flick: Speed, run_up: Steps? } where run_up is not some(given) or given >= 0

pub data Workshop {
  engine: engine.Design,
  settings: List<Setting>,
  start: Start,
  stages: List<Stage>,
} where settings.size > 0 and stages.size > 0

// How long the script takes, without the run-up.
pub fn Workshop.script_steps(self) -> Steps { @stages.sum(stage => stage.steps) }

// Each of these converts from the thousandths that a Quantity is read in.
fn fraction(thousandths: Int) -> Fraction { percent(thousandths) / 1000 }
fn angle(thousandths: Int) -> Angle { degrees(thousandths) / 1000 }
fn speed(thousandths: Int) -> Speed { rpm(thousandths) / 1000 }
fn steps(thousandths: Int) -> Steps { thousandths * steps_per_second / 1000 }

fn read_boiler(edit line: Line) -> boiler.Design {
  water = line.required("water", :water)
  boiler.Design {
    water,
    shell: line.optional("shell", :shell) else max(2 * water, 10_000),
    burner_milliwatts: line.required("burner", :burner),
    pressure: line.required("pressure", :pressure),
  }
}

fn read_cylinder(edit line: Line) -> cylinder.Design {
  bore = line.required("bore", :bore)
  stroke = line.required("stroke", :stroke)
  rod = line.optional("rod", :rod) else (stroke * 5 / 2)
  port = line.optional("port", :passage) else (bore / 6)
  acting = line.text("acting") else "double"
  if rod < stroke {
    fail Mistake { message: "the rod is shorter than the stroke" }
  }

  if port > bore { fail Mistake { message: "the port is wider than the bore" } }
  if acting != "single" and acting != "double" {
    fail Mistake { message: "acting={acting} should be single or double" }
  }

  cylinder.Design {
    bore,
    stroke,
    rod,
    port,
    clearance: fraction(line.optional("clearance", :clearance) else 10_000),
    condensation: fraction(line.optional("condensation", :condensation) else 40_000),
    crank: angle(line.optional("crank", :crank) else 0),
    is_double_acting: acting == "double",
  }
}

fn read_flywheel(edit line: Line) -> Flywheel {
  Flywheel {
    mass: line.required("mass", :flywheel_mass),
    diameter: line.required("diameter", :flywheel_diameter),
    friction: line.required("friction", :torque),
  }
}

fn read_governor(edit line: Line) -> governor.Design {
  governor.Design {
    speed: speed(line.required("speed", :governed_speed)),
    band: fraction(line.optional("band", :band) else 20_000),
    throttle: line.required("throttle", :passage),
  }
}

fn read_name(edit line: Line, is_taken: fn(Str) -> Bool) -> Text {
  name = line.word() else fail Mistake { message: "the name is missing" }
  if is_taken(name) { fail Mistake { message: "the name \"{name}\" is taken" } }
  name
}

fn read_machine(edit line: Line, earlier: [machine.Design]) -> machine.Design {
  machine.Design {
    name: read_name(edit line, name => earlier.any(each => each.name == name)),
    action: Action.from_name(line.text("action") else "")
      else fail Mistake { message: "action= should be hammer, saw, press or steady" },
    torque: line.required("torque", :torque),
    drive_pulley: line.required("drive", :pulley),
    pulley: line.required("pulley", :pulley),
    grip_millinewtons: line.required("grip", :grip),
    mass: line.required("mass", :machine_mass),
  }
}

fn read_setting(edit line: Line, earlier: [Setting]) -> Setting {
  name = read_name(edit line, wanted => earlier.any(each => each.name == wanted))
  cutoff = line.required("cutoff", :cutoff)
  release = line.optional("release", :release) else max(cutoff, 95_000)
  if release < cutoff {
    fail Mistake { message: "the release comes before the cutoff" }
  }

  timing = Timing {
    lead: angle(line.optional("lead", :lead) else 0),
    cutoff: fraction(cutoff),
    release: fraction(release),
    compression: fraction(line.optional("compression", :compression) else 10_000),
  }

  Setting { name, timing }
}

const usual_start = Start { flick: rpm(300), run_up: none }

fn read_start(edit line: Line) -> Start {
  Start {
    flick: line.optional("flick", :flick).map(speed) else usual_start.flick,
    run_up: line.optional("run-up", :run_up).map(steps),
  }
}

fn read_stage(edit line: Line, machines: [machine.Design]) -> Stage {
  time = Quantity.stage.read(line.word() else "")
    else fail Mistake { message: "run needs a time {Quantity.stage.expectation()}" }

  var working = List<Size>()
  while line.word() is some(name) {
    index = machines.find_where(each => each.name == name)
      else fail Mistake { message: "there's no machine \"{name}\" above this line" }
    if working.has(index) { fail Mistake { message: "\"{name}\" is given twice" } }
    working.push(index)
  }

  Stage { steps: steps(time), working }
}

// What can be tried in other sizes, and where the file gives its size.
pub table Part | keyword: Str | key: Str   | quantity: Quantity {
  bore         | "cylinder"   | "bore"     | :bore
  stroke       | "cylinder"   | "stroke"   | :stroke
  pressure     | "boiler"     | "pressure" | :pressure
  burner       | "boiler"     | "burner"   | :burner
  flywheel     | "flywheel"   | "mass"     | :flywheel_mass
}

// A size, such as "7mm", to read in place of the file's own.
pub data Resizing { part: Part, size: Text }

// What the lines so far have said.
type Draft {
  boiler: boiler.Design? = none,
  flywheel: Flywheel? = none,
  governor: governor.Design? = none,
  start: Start? = none,
  cylinders: List<cylinder.Design> = [],
  machines: List<machine.Design> = [],
  settings: List<Setting> = [],
  stages: List<Stage> = [],
}

fn set_once<T>(edit slot: T?, take value: T, keyword: Str) {
  if slot is not none { fail Mistake { message: "there's already a {keyword} line" } }
  slot = value
}

fn Draft.read(edit self, text: Str, resizing: Resizing?) {
  var line = Line.parse(text)
  keyword = line.word() else return line.check_all_read()
  if resizing is some(change) and change.part.keyword == keyword {
    line.set(change.part.key, change.size)
  }

  match keyword {
    "boiler" => set_once(edit @boiler, read_boiler(edit line), keyword)
    "flywheel" => set_once(edit @flywheel, read_flywheel(edit line), keyword)
    "governor" => set_once(edit @governor, read_governor(edit line), keyword)
    "start" => set_once(edit @start, read_start(edit line), keyword)
    "cylinder" => @cylinders.push(read_cylinder(edit line))
    "machine" => @machines.push(read_machine(edit line, @machines))
    "valve" => @settings.push(read_setting(edit line, @settings))
    "run" => @stages.push(read_stage(edit line, @machines))
    else => {
      known = "boiler, cylinder, flywheel, governor, machine, valve, start or run"
      fail Mistake { message: "\"{keyword}\" should be {known}" }
    }
  }

  line.check_all_read()
  if @cylinders.size > max_cylinders {
    fail Mistake { message: "there can be at most {max_cylinders} cylinders" }
  }

  if @machines.size > max_machines {
    fail Mistake { message: "there can be at most {max_machines} machines" }
  }
}

fn missing(keyword: Str) -> Mistake { Mistake { message: "there's no {keyword} line" } }

pub fn parse(text: Str, resizing: Resizing? = none) -> Workshop {
  var draft = Draft {}

  // Some editors begin a file with a byte-order mark.
  for index, line_text in text.trim_prefix("\u{feff}").lines() {
    draft.read(line_text, resizing) catch e {
      fail Mistake { message: "line {index + 1}: {e.message}" }
    }
  }

  boiler = draft.boiler else fail missing("boiler")
  flywheel = draft.flywheel else fail missing("flywheel")
  governor = draft.governor else fail missing("governor")
  if draft.cylinders.is_empty() { fail missing("cylinder") }
  if draft.settings.is_empty() { fail missing("valve") }
  if draft.stages.is_empty() { fail missing("run") }

  Workshop {
    engine: engine.Design {
      boiler,
      cylinders: draft.cylinders,
      flywheel,
      governor,
      machines: draft.machines,
    },
    settings: draft.settings,
    start: draft.start else usual_start,
    stages: draft.stages,
  }
}
