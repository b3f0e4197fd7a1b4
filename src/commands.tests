import sim
import ./helpers { bench }
import ./random_workshop { any_workshop }
import ./workshop

test "draw succeeds exactly if the engine ran the script as far as that stage" (_run: u8) {
  set_time_limit(120s)
  text = any_workshop()
  trace(text)
  shop = workshop.parse(text)
  for stage in 0..shop.stages.size {
    so_far = Workshop { ..shop, stages: shop.stages[..stage + 1] }
    expect draw(shop, shop.settings[0], stage).is_success
      == (comparison.compare(so_far).recommended is not none)
  }
}

// A small lead at a high speed is narrower than one step of the crank.
test "each back strip begins with steam exactly if there's lead, however a turn falls" (_run: u8) {
  set_time_limit(120s)
  (lead, rpm) = (sim.one_of(["0", "0.1", "1", "4", "45"]), 300 + Sim.below(2700))
  text = bench
    .replace("600rpm", "{rpm}rpm")
    .replace("50%", "50% lead={lead}deg")
    .replace("0.5s saw", "{100 + Sim.below(200)}e-3s")
  trace(text)
  shop = workshop.parse(text)
  expect draw(shop, shop.settings[0], 1).text.count(" back ← =") == if lead == "0" { 0 } else { 2 }
}
