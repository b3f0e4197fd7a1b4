// The workshop of the tests that check a command against a builder's own working. It's small and
// light, so that any trouble can show within a short script. Each test draws the parts that bring
// on the troubles that it's about.
import sim

// Each part is as it's written in the file, with its unit.
pub data SmallShop {
  water: Text = "20ml",
  burner: Text,
  cylinder_extras: Text = "",
  flywheel_mass: Text = "100g",
  governed_speed: Text = "800rpm",
  saw_torque: Text,
  saw_grip: Text = "9N",
  drill_torque: Text,
  drill_grip: Text = "3N",
  flick: Text = "800rpm",
  valves: List<Text> = [],  // what follows `valve` in each such line
  stages: List<Text>,       // what follows `run` in each such line
}

pub fn SmallShop.file(self) -> Text {
  saw = "torque={@saw_torque} grip={@saw_grip}"
  drill = "torque={@drill_torque} grip={@drill_grip}"
  parts = """
    boiler water={@water} burner={@burner} pressure=2bar
    cylinder bore=10mm stroke=16mm {@cylinder_extras}
    flywheel mass={@flywheel_mass} diameter=70mm friction=3mNm
    governor speed={@governed_speed} band=40% throttle=1mm
    machine saw action=saw {saw} drive=14mm pulley=28mm mass=20g
    machine drill action=steady {drill} drive=10mm pulley=20mm mass=20g
    start flick={@flick} run-up=0.1s
    """
  ([parts] + @valves.map(valve => "valve {valve}") + @stages.map(stage => "run {stage}")).join("\n")
}

// A setting for each name, with any of these cutoffs. Two of them may be alike.
pub fn any_valves(names: [Str], cutoffs: [Int] = [15, 30, 50, 70, 90]) -> List<Text> {
  names.map(name => "{name} cutoff={sim.one_of(cutoffs)}%")
}

// Three stages, each with any of the machines.
pub fn any_stages(any_time: fn() -> Text) -> List<Text> {
  List.filled_by(3, _ => "{any_time()} {sim.one_of(["", "drill", "saw", "saw drill"])}")
}
