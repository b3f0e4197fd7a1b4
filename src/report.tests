import math { tau }
import sim
import ./helpers { bench }
import ./plain { PlainEngine }
import ./random_workshop { any_workshop }
import ./workshop

// An engine that slows down from its flick, with presses that need speed to get over their peaks.
// Each stage names some of them, in any order.
fn any_press_shop() -> Text {
  var text = bench
    .replace("500g", "{200 + Sim.below(100)}g")
    .replace("speed=600rpm", "speed={200 + Sim.below(100)}rpm")
    .replace("run-up=0.2s\nrun 0.3s\nrun 0.5s saw", "run-up=0.4s\n")
  for name in ["a", "b", "c"] {
    text.add("machine {name} action=press torque={43 + Sim.below(8)}mNm drive=10mm pulley=50mm")
    text.add(" grip=1.5N mass={150 + Sim.below(150)}g\n")
  }

  for _ in 0..=Sim.below(3) {
    working = sim.one_of(["", "a", "c", "a b", "b a", "a b c", "c b a", "b c a"])
    text.add("run {1 + Sim.below(20)}e-1s {working}\n")
  }

  text
}

// What someone would say of the machines, who looked at the plain engine's after each stage. It's
// none if the engine didn't get to the end.
fn watched_verdict(shop: Workshop) -> Text? {
  var plain = PlainEngine.new(shop.engine, shop.settings[0].timing, 0, shop.start.flick)
  run_up = shop.start.run_up else panic("these workshops give their own")
  _ = try plain.run(shop.stages[0].working, run_up)

  var faults = List<Text>()
  for index, stage in shop.stages {
    turned = try plain.run(stage.working, stage.steps)
    working = stage.working.map(machine => plain.drive.machines[machine])
    for machine in working.filter(each => each.speed() == 0) {
      faults.push("{machine.design.name} jammed in stage {index + 1}")
    }

    for machine in working.filter(each => 4 * (turned - each.followed) > turned) {
      faults.push("the belt to {machine.design.name} slipped badly in stage {index + 1}")
    }
  }

  if faults.first() is some(fault) { "kept turning, but {fault}" } else { "ran the whole workshop" }
}

test "the verdict is that of someone who looked at the machines after each stage" (_run: u8) {
  set_time_limit(120s)
  for text in [any_press_shop(), any_workshop().replace("flick=0rpm", "flick=1rpm")] {
    trace(text)
    shop = workshop.parse(text)
    compared = comparison.compare(shop)
    seen = watched_verdict(shop)
    expect (compared.recommended is not none) == (seen == "ran the whole workshop")

    said = verdict(shop, "v", compared.trials[0])
    if seen is some(words) {
      expect said.starts_with("With valve v, the engine {words}.\n")
    } else {
      expect ["stalled", "ran away", "boiled dry"].any(ending => said.contains(ending))
    }
  }
}

// The bench with any light flywheel, whose coasting may be shorter or longer than the script.
fn any_coaster() -> Text {
  var text = bench
    .replace("500g", "{100 + Sim.below(200)}g")
    .replace("friction=6mNm", "friction={Sim.below(16)}mNm")
    .replace("speed=600rpm", "speed={400 + Sim.below(600)}rpm")
    .replace("flick=600rpm", "flick={400 + Sim.below(600)}rpm")
    .replace("0.2s\nrun 0.3s\nrun 0.5s saw", "{Sim.below(3)}s\n")
  for _ in 0..=Sim.below(3) { text.add("run {1 + Sim.below(30)}e-1s\n") }
  text
}

// By Newton, for a spoked wheel. It's infinite if there's no friction.
fn coasting_seconds(shop: Workshop) -> F64 {
  wheel = shop.engine.flywheel
  inertia = 0.7 * (F64(wheel.mass) / 1e6) * (F64(wheel.diameter) / 2e6).powi(2)
  rpm = F64(max(shop.start.flick, shop.engine.governor.speed)) / F64(units.rpm(1))
  inertia * (rpm * tau / 60.0) / (F64(wheel.friction) / 1e6)
}

test "a caution gives the coasting time, exactly if the script is shorter" (_run: u8) {
  set_time_limit(120s)
  for text in [any_coaster(), any_workshop()] {
    trace(text)
    shop = workshop.parse(text)
    compared = comparison.compare(shop)
    if compared.recommended is none { continue }

    // In integers, the smallest flywheel's inertia is right only to one part in 700.
    (least, most) = (coasting_seconds(shop) * 0.998, coasting_seconds(shop) * 1.002)
    script = F64(shop.stages.sum(stage => stage.steps)) / 20_000.0
    for said in [verdict(shop, "v", compared.trials[0]), recommendation(shop, compared)] {
      (_, some(rest)) = said.cut_text("Caution: the flywheel could coast for ") else {
        expect script >= least
        continue
      }

      expect script < most

      // Only the caution about losing speed comes after it.
      (line, after) = rest.cut('\n')
      expect after is some(others)
        and others.lines().all(other => other.contains("still losing speed"))
      if shop.engine.flywheel.friction == 0 {
        expect line == "ever, which is longer than the script."
      } else {
        shown = line.strip_suffix(" s, which is longer than the script.")?.to_int()
        expect shown is some(seconds) and least.round() <= F64(seconds) <= most.round()
      }
    }
  }
}

// The bench coasts for 11.087 s, and its own stages take 0.8 s.
test "the coasting time is compared before it's rounded" {
  expect coasting_caution(workshop.parse(bench + "\nrun 10.287s")).contains(" for 11 s,")
  expect coasting_caution(workshop.parse(bench + "\nrun 10.288s")) == ""
}

test "the largest flywheel's coasting time fits, with the least friction or the most" {
  largest = bench
    .replace("500g diameter=110mm", "20kg diameter=500mm")
    .replace("speed=600rpm", "speed=6000rpm")
  expect coasting_caution(workshop.parse(largest.replace("=6mNm", "=0.001mNm"))) != ""

  stiff = largest.replace("=6mNm", "=50000mNm")
  expect coasting_caution(workshop.parse(stiff)).contains(" for 11 s,")
  expect coasting_caution(workshop.parse(stiff + "\nrun 120min")) == ""
}
