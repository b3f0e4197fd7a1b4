import ./helpers { bench, racer }
import ./workshop { Stage }

fn fault_of(text: Str) -> Fault? {
  shop = workshop.parse(text)
  find_fault(shop, trial.run(shop, shop.settings[0].timing))
}

test "each way of failing is told apart" {
  jammed = bench.replace("40mNm", "2000mNm")
  expect fault_of(jammed.replace("5N", "100N")) == :stalled
  expect fault_of(jammed.replace("5N", "1N")) == :jammed(stage: 1, machine: 0)
  expect fault_of(bench.replace("80g", "5kg")) == :slipped(stage: 1, machine: 0)
  expect fault_of(bench.replace("100ml burner=200W", "1ml burner=2500W")) == :boiled_dry
  expect fault_of(bench.replace("flick=600rpm", "flick=0rpm")) == :stalled
  expect fault_of(racer) == :ran_away
}

// The vise and the clamp are too stiff for their belts, and the stone is slow to gather speed.
fn awkward_shop(script: Str) -> Text {
  shop = bench.replace(
    "run 0.3s\nrun 0.5s saw",
    """
      machine vise action=steady torque=90mNm drive=10mm pulley=20mm grip=1N mass=50g
      machine clamp action=steady torque=90mNm drive=10mm pulley=20mm grip=1N mass=50g
      machine stone action=steady torque=1mNm drive=10mm pulley=20mm grip=0.5N mass=5kg
      machine brake action=steady torque=9000mNm drive=20mm pulley=20mm grip=500N mass=50g

      """,
  )
  shop + script
}

test "the fault is the engine's, or else the earliest, a jam before a slip, and the first named" {
  (script, fault) = each(
    ("run 0.3s vise\nrun 1s brake", Fault.stalled),
    ("run 0.3s stone\nrun 0.3s vise", Fault.slipped(stage: 0, machine: 3)),
    ("run 0.3s vise\nrun 0.3s", Fault.jammed(stage: 0, machine: 1)),
    ("run 0.3s stone vise", Fault.jammed(stage: 0, machine: 1)),
    ("run 0.3s\nrun 0.3s saw clamp vise", Fault.jammed(stage: 1, machine: 2)),
  )
  expect fault_of(awkward_shop(script)) == fault
}

test "a trial is faultless through a stage exactly if a script that ended there would run" {
  for_stage = ["", "saw", "vise", "stone", "brake"]
  script = "run 0.3s {each(for_stage)}\nrun 0.3s {each(for_stage)}\nrun 0.3s {each(for_stage)}"
  shop = workshop.parse(awkward_shop(script))
  whole = trial.run(shop, shop.settings[0].timing)
  for stage in 0..3 {
    so_far = Workshop { ..shop, stages: shop.stages[..stage + 1] }
    expect is_faultless_through(shop, whole, stage)
      == (find_fault(so_far, trial.run(so_far, shop.settings[0].timing)) is none)
  }
}

test "an engine that stalls in a stage's very last step hasn't got through it" {
  // This brake is light enough for its belt, so it turns for as long as the engine does.
  shop = workshop.parse(awkward_shop("run 0.3s\nrun 1s brake").replace("9000mNm", "900mNm"))
  stalling = trial.run(shop, shop.settings[0].timing).stages[1].stretch.steps
  for (steps, is_through) in [(stalling - 1, true), (stalling, false)] {
    cut = Workshop { ..shop, stages: [shop.stages[0], Stage { ..shop.stages[1], steps }] }
    expect is_faultless_through(cut, trial.run(cut, shop.settings[0].timing), 1) == is_through
  }
}
