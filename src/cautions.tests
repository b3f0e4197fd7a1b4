// The caution about losing speed has its tests in losing_speed.tests.
import math { tau }
import sim
import ./comparison
import ./helpers { bench }
import ./random_workshop { any_workshop }
import ./report { caution_lines, recommendation, verdict }

// The bench with any light flywheel, whose coasting may be shorter or longer than the script.
fn any_coaster() -> Text {
  var text = bench
    .replace("500g", "{100 + Sim.below(200)}g")
    .replace("friction=6mNm", "friction={Sim.below(16)}mNm")
    .replace("speed=600rpm", "speed={400 + Sim.below(600)}rpm")
    .replace("flick=600rpm", "flick={400 + Sim.below(600)}rpm")
    .replace("0.2s\nrun 0.3s\nrun 0.5s saw", "{Sim.below(3)}s\n")
  for _ in 0..=Sim.below(3) { text.add("run {1 + Sim.below(30)}e-1s\n") }
  text
}

// By Newton, for a spoked wheel. It's infinite if there's no friction.
fn coasting_seconds(shop: Workshop) -> F64 {
  wheel = shop.engine.flywheel
  inertia = 0.7 * (F64(wheel.mass) / 1e6) * (F64(wheel.diameter) / 2e6).powi(2)
  rpm = F64(max(shop.start.flick, shop.engine.governor.speed)) / F64(units.rpm(1))
  inertia * (rpm * tau / 60.0) / (F64(wheel.friction) / 1e6)
}

test "a caution gives the coasting time, exactly if the script is shorter" (_run: u8) {
  set_time_limit(120s)
  for text in [any_coaster(), any_workshop()] {
    trace(text)
    shop = workshop.parse(text)
    compared = comparison.compare(shop)
    if compared.recommended is none { continue }

    // In integers, the smallest flywheel's inertia is right only to one part in 700.
    (least, most) = (coasting_seconds(shop) * 0.998, coasting_seconds(shop) * 1.002)
    script = F64(shop.stages.sum(stage => stage.steps)) / 20_000.0
    for said in [verdict(shop, "v", compared.trials[0]), recommendation(shop, compared)] {
      (_, some(rest)) = said.cut_text("Caution: the flywheel could coast for ") else {
        expect script >= least
        continue
      }

      expect script < most

      // Only the caution about losing speed comes after it.
      (line, after) = rest.cut('\n')
      expect after is some(others)
        and others.lines().all(other => other.contains("still losing speed"))
      if shop.engine.flywheel.friction == 0 {
        expect line == "ever, which is longer than the script."
      } else {
        shown = line.strip_suffix(" s, which is longer than the script.")?.to_int()
        expect shown is some(seconds) and least.round() <= F64(seconds) <= most.round()
      }
    }
  }
}

fn coasting_caution(text: Str) -> Text { caution_lines(about_flywheel(workshop.parse(text), none)) }

// The bench coasts for 11.087 s, and its own stages take 0.8 s.
test "the coasting time is compared before it's rounded" {
  expect coasting_caution(bench + "\nrun 10.287s").contains(" for 11 s,")
  expect coasting_caution(bench + "\nrun 10.288s") == ""
}

test "the largest flywheel's coasting time fits, with the least friction or the most" {
  largest = bench
    .replace("500g diameter=110mm", "20kg diameter=500mm")
    .replace("speed=600rpm", "speed=6000rpm")
  expect coasting_caution(largest.replace("=6mNm", "=0.001mNm")) != ""

  stiff = largest.replace("=6mNm", "=50000mNm")
  expect coasting_caution(stiff).contains(" for 11 s,")
  expect coasting_caution(stiff + "\nrun 120min") == ""
}
