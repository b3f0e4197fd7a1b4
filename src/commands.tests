import ./random_workshop { any_workshop }
import ./workshop

test "draw succeeds exactly if the engine ran the script as far as that stage" (_run: u8) {
  set_time_limit(120s)
  text = any_workshop()
  trace(text)
  shop = workshop.parse(text)
  for stage in 0..shop.stages.size {
    so_far = Workshop { ..shop, stages: shop.stages[..stage + 1] }
    expect draw(shop, shop.settings[0], stage).is_success
      == (comparison.compare(so_far).recommended is not none)
  }
}
