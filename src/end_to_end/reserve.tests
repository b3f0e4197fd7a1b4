// The `reserve` command.
import server/scenarios
import ../helpers { bench, racer }
import ../main { expect_answer }
import ./workshops { coasting_lathe, hammer_and_saw, idle_racer, twin_lathe }

test "reserve lists each setting's reserve, and what gives way next" with scenarios {
  set_time_limit(120s)
  expect_answer(hammer_and_saw, "reserve shop", 0, """
    valve  reserve  gives way
    early      60%  hammer jammed
    half       60%  hammer jammed
    full        0%  short of steam
    """)
}

test "a reserve runs from none to 100%, and any coasting caution follows" with scenarios {
  set_time_limit(120s)
  expect_answer(twin_lathe, "reserve shop", 0, """
    valve   reserve  gives way
    short        0%  slow
    middle     100%  -
    late       none  short of steam

    Caution: the flywheel could coast for 7 s, which is longer than the script.
    """)
}

test "reserve exits with 1, and adds no caution, if no setting copes" with scenarios {
  (text, gives_way) = each(
    (bench.replace("flick=600rpm", "flick=0rpm"), "stalled"),
    (racer, "ran away"),
    (bench.replace("100ml", "1ml").replace("200W", "20000W"), "boiled dry"),
    (bench.replace("40mNm", "25000mNm"), "saw jammed"),
    (bench.replace("5N mass=80g", "5N mass=5kg"), "saw slipped"),
  )
  expect_answer(text, "reserve shop", 1, "valve  reserve  gives way\nhalf      none  {gives_way}")
}

test "an engine that runs away with no load has no reserve" with scenarios {
  expect_answer(idle_racer, "reserve shop", 1, """
    valve  reserve  gives way
    half      none  ran away
    """)
}

test "the caution about losing speed follows the one about coasting" with scenarios {
  set_time_limit(120s)
  expect_answer(coasting_lathe, "reserve shop", 0, """
    valve  reserve  gives way
    short      50%  slow
    late      100%  -
    full      none  short of steam

    Caution: the flywheel could coast for 40 s, which is longer than the script.
    Caution: the engine was still losing speed in stage 2, so lengthen that stage.
    """)
}
