import sim
import ./helpers { Diary, bench }
import ./judging { find_fault }
import ./plain { PlainEngine }
import ./quantity { Quantity }
import ./random_workshop { any_workshop }
import ./units { rpm }
import ./workshop { Stage, Start }

test "the governor holds the bench in its band, and the saw costs water" {
  shop = workshop.parse(bench)
  trial = run(shop, shop.settings[0].timing)
  expect find_fault(shop, trial) is none
  expect trial.steps == 20_000

  (idle, sawing) = (trial.stages[0].stretch, trial.stages[1].stretch)
  expect rpm(540) < sawing.mean_speed() < idle.mean_speed() < rpm(660)
  expect sawing.water_used / sawing.steps > idle.water_used / idle.steps
}

// Whether the plain engine, let go from rest, gets two turns within 2 s, and then keeps going
// forward under steam for as long as the first stage.
fn runs_from_rest(shop: Workshop) -> Bool {
  var plain = PlainEngine.new(shop.engine, shop.settings[0].timing, 0, 0), turned = 0
  plain.drive.set_belts(shop.stages[0].working)
  for _ in 0..40_000 {
    if plain.step() is :too_fast { return false }
    turned += plain.drive.speed
    if turned >= 2 * turn { break }
  }

  if turned < 2 * turn { return false }
  for _ in 0..shop.stages[0].steps {
    if plain.step() is not :forward or plain.boiler == 0 { return false }
  }

  true
}

test "any engine that runs from rest gets through its trial with no flick" (_run: u8) {
  set_time_limit(120s)
  for _ in 0..200 {
    text = any_workshop()
    parsed = workshop.parse(text)
    shop = Workshop {
      ..parsed,
      start: Start { flick: 0, run_up: 0 },
      stages: [Stage { steps: 10_000, working: parsed.stages[0].working }],
    }

    if not runs_from_rest(shop) { continue }

    trace(text)
    expect run(shop, shop.settings[0].timing).ending == :finished
    return
  }

  panic("many generated engines run from rest")
}

// How long a run-up someone would give the plain engine, who noted its speed at every instant.
fn seconds_to_gather_speed(shop: Workshop) -> Int {
  var plain = PlainEngine.new(shop.engine, shop.settings[0].timing, 0, shop.start.flick)
  plain.drive.set_belts(shop.stages[0].working)

  var earlier = 0
  for second in 1..120 {
    var fastest = 0
    for _ in 0..20_000 {
      if plain.step() is not :forward or plain.boiler == 0 { return second }
      fastest = max(fastest, plain.drive.speed)
    }

    if second % 5 == 0 and F64(fastest) <= 1.005 * F64(earlier) { return second }
    earlier = max(earlier, fastest)
  }

  120
}

// The bench with any flywheel, flick and valve, and no run-up of its own. Some stall or boil dry.
fn any_unsettled_bench() -> Text {
  bench
    .replace("100ml", sim.one_of(["1ml", "100ml", "100ml"]))
    .replace("500g", "{200 + Sim.below(6000)}g")
    .replace("50%", "{10 + Sim.below(80)}%")
    .replace("flick=600rpm run-up=0.2s", "flick={100 + Sim.below(600)}rpm")
    .replace("run 0.3s", sim.one_of(["run 0.3s", "run 0.3s saw"]))
}

test "with no run-up given, the script waits just as long as the engine gathers speed" (_run: u8) {
  set_time_limit(120s)
  text = any_unsettled_bench()
  trace(text)
  shop = workshop.parse(text)
  given = workshop.parse(text.replace("start", "start run-up={seconds_to_gather_speed(shop)}s"))
  expect run(shop, shop.settings[0].timing) == run(given, given.settings[0].timing)
}

test "a run-up that's given is kept exactly, and any other ends at 2 min" {
  set_time_limit(120s)
  (run_up, steps) = each(("run-up=0s", 0), ("run-up=5s", 100_000), ("", 2_400_000))
  shop = workshop.parse(
    bench
      .replace("500g diameter=110mm", "20kg diameter=300mm")
      .replace("flick=600rpm run-up=0.2s", "flick=30rpm {run_up}")
  )
  expect run(shop, shop.settings[0].timing).steps == steps + 16_000
}

type Extreme = usual | least | most

// Fills each ? in a line with a quantity, which is the usual one or an end of its range.
fn filled_in(line: Str, blanks: [(Quantity, Str)], edit choices: List<Extreme>) -> Text {
  var text = ""
  for index, piece in line.split('?').list() {
    text.add(piece)
    (quantity, usual) = blanks.get(index) else break
    text.add(match choices.pop() else :usual {
      :usual => usual
      :least => quantity.least
      :most => quantity.most
    })
  }

  text + "\n"
}

fn extreme_workshop(take choices: List<Extreme>, is_crowded: Bool) -> Text {
  var text = filled_in(
    """
      boiler water=? burner=? pressure=? shell=?
      flywheel mass=? diameter=? friction=?
      governor speed=? band=? throttle=?
      valve v lead=? cutoff=? compression=?
      start flick=? run-up=0s
      """,
    [
      (:water, "100ml"),
      (:burner, "200W"),
      (:pressure, "2bar"),
      (:shell, "200g"),
      (:flywheel_mass, "250g"),
      (:flywheel_diameter, "80mm"),
      (:torque, "1mNm"),
      (:governed_speed, "900rpm"),
      (:band, "20%"),
      (:passage, "2mm"),
      (:lead, "5deg"),
      (:cutoff, "60%"),
      (:compression, "10%"),
      (:flick, "300rpm"),
    ],
    edit choices,
  )

  cylinder = filled_in(
    "cylinder bore=? stroke=? port=? clearance=? condensation=? crank=?",
    [
      (:bore, "25mm"),
      (:stroke, "16mm"),
      (:passage, "2mm"),
      (:clearance, "10%"),
      (:condensation, "40%"),
      (:crank, "300deg"),
    ],
    edit choices,
  )
  machine = filled_in(
    "action=hammer torque=? drive=? pulley=? grip=? mass=?",
    [
      (:torque, "20mNm"),
      (:pulley, "10mm"),
      (:pulley, "40mm"),
      (:grip, "3N"),
      (:machine_mass, "50g"),
    ],
    edit choices,
  )

  names = List.filled_by(if is_crowded { 16 } else { 1 }, index => "m{index}")
  text.add(cylinder.repeat(if is_crowded { 8 } else { 1 }))
  for name in names { text.add("machine {name} {machine}") }
  text + "run 0.1s {names.join(" ")}\nrun 0.1s"
}

test "at the ends of every range, nothing overflows and the ending is truthful" (
  choices: [Extreme; 25],
  is_crowded: Bool,
) {
  shop = workshop.parse(extreme_workshop(copy choices[..], is_crowded)) catch e {
    expect e.message.ends_with("the port is wider than the bore")
    return
  }

  var diary = Diary {}
  trial = run_watched(shop, shop.settings[0].timing, edit diary)
  forward_steps = diary.speeds.count(speed => speed > 0)
  if trial.ending is :finished { expect forward_steps == 4000 }
  if trial.ending is :stalled { expect forward_steps == trial.steps - 1 }
}
