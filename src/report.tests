import sim
import ./helpers { bench }
import ./plain { PlainEngine }
import ./random_workshop { any_workshop }
import ./workshop

// An engine that slows down from its flick, with presses that need speed to get over their peaks.
// Each stage names some of them, in any order.
fn any_press_shop() -> Text {
  var text = bench
    .replace("500g", "{200 + Sim.below(100)}g")
    .replace("speed=600rpm", "speed={200 + Sim.below(100)}rpm")
    .replace("run-up=0.2s\nrun 0.3s\nrun 0.5s saw", "run-up=0.4s\n")
  for name in ["a", "b", "c"] {
    text.add("machine {name} action=press torque={43 + Sim.below(8)}mNm drive=10mm pulley=50mm")
    text.add(" grip=1.5N mass={150 + Sim.below(150)}g\n")
  }

  for _ in 0..=Sim.below(3) {
    working = sim.one_of(["", "a", "c", "a b", "b a", "a b c", "c b a", "b c a"])
    text.add("run {1 + Sim.below(20)}e-1s {working}\n")
  }

  text
}

// What someone would say of the machines, who looked at the plain engine's after each stage. It's
// none if the engine didn't get to the end.
fn watched_verdict(shop: Workshop) -> Text? {
  var plain = PlainEngine.new(shop.engine, shop.settings[0].timing, 0, shop.start.flick)
  run_up = shop.start.run_up else panic("these workshops give their own")
  _ = try plain.run(shop.stages[0].working, run_up)

  var faults = List<Text>()
  for index, stage in shop.stages {
    turned = try plain.run(stage.working, stage.steps)
    working = stage.working.map(machine => plain.drive.machines[machine])
    for machine in working.filter(each => each.speed() == 0) {
      faults.push("{machine.design.name} jammed in stage {index + 1}")
    }

    for machine in working.filter(each => 4 * (turned - each.followed) > turned) {
      faults.push("the belt to {machine.design.name} slipped badly in stage {index + 1}")
    }
  }

  if faults.first() is some(fault) { "kept turning, but {fault}" } else { "ran the whole workshop" }
}

test "the verdict is that of someone who looked at the machines after each stage" (_run: u8) {
  set_time_limit(120s)
  for text in [any_press_shop(), any_workshop().replace("flick=0rpm", "flick=1rpm")] {
    trace(text)
    shop = workshop.parse(text)
    compared = comparison.compare(shop)
    seen = watched_verdict(shop)
    expect (compared.recommended is not none) == (seen == "ran the whole workshop")

    said = verdict(shop, "v", compared.trials[0])
    if seen is some(words) {
      expect said.starts_with("With valve v, the engine {words}.\n")
    } else {
      expect ["stalled", "ran away", "boiled dry"].any(ending => said.contains(ending))
    }
  }
}
