// The `compare` command, on the whole script.
import server/scenarios { CommandResult, run_command }
import ../helpers { bench }
import ../main { expect_answer, with_shop }
import ./workshops { coaster, hard_lathe, heavy_mill, heavy_wheel, saw_again, slow_grinder }

test "compare passes over a setting that stalls, and lists the winner's dead positions"
    with scenarios {
  two = bench.replace("valve half", "valve wisp cutoff=1%\nvalve half")
  with_shop(two.replace("40mNm", "120mNm").replace("5N", "20N") + "\nrun 3s saw", () => {
    compared = run_command("compare shop")
    expect compared.exit_code == 0
    expect compared.stdout.contains("With valve wisp, the engine stalled ")
    expect compared.stdout.contains("Steadiest:   half\nLeast water: half\nRecommended: half\n")
    expect compared.stdout.contains("It failed to move from 0-1, 85-182, 276-359.\n")
  })
}

test "compare recommends nothing if nothing ran" with scenarios {
  with_shop(bench.replace("flick=600rpm", "flick=0rpm"), () => {
    stdout = """
      With valve half, the engine stalled 0.0 s into the run-up.

      No valve setting ran the whole workshop, so none is recommended.

      """
    expect run_command("compare shop") == CommandResult { exit_code: 1, stdout }
  })
}

test "a heavy flywheel is scored once it has gathered speed" with scenarios {
  set_time_limit(120s)
  expect_answer(heavy_mill(), "compare shop", 0, """
    valve  cutoff  rpm  swing  water g  mg a turn  needs W
    early     35%  958  1.29%    7.724      2.304       83
    half      50%  958  1.09%    8.993      2.683       96
    late      70%  955  1.11%   10.881      3.257      116
    full      95%  946  1.31%   15.649      4.728      166

    With valve short, the engine stalled 98.0 s into stage 4.

    Steadiest:   half
    Least water: early
    Recommended: half

    It starts by itself from 176 of 360 positions of the crank, in degrees.
      It failed to move from 0-1, 85-176, 178-182, 276-356, 359.
      It moved, but didn't get going, from 177, 357-358.
    """)
}

test "a machine hasn't jammed if it stands with its belt off, or gathers speed" with scenarios {
  expect_answer(slow_grinder, "compare shop", 0, """
    valve  cutoff  rpm  swing  water g  mg a turn  needs W
    late      70%  960  1.95%    1.384      2.470       87

    Steadiest:   late
    Least water: late
    Recommended: late

    It starts by itself from 226 of 360 positions of the crank, in degrees.
      It failed to move from 0-1, 109-176, 178-182, 299-356, 359.
    """)
}

test "a saw that's used again after a rest starts as it did the first time" with scenarios {
  set_time_limit(120s)
  expect_answer(saw_again(), "compare shop", 0, """
    valve  cutoff  rpm  swing  water g  mg a turn  needs W
    early     35%  960  9.18%    2.922      2.029       83
    half      50%  960  6.86%    3.408      2.367       97
    late      70%  957  5.70%    4.160      2.898      117
    full      95%  949  5.18%    5.972      4.195      167

    With valve short, the engine stalled 4.5 s into stage 4.

    Steadiest:   full
    Least water: early
    Recommended: half

    It starts by itself from 176 of 360 positions of the crank, in degrees.
      It failed to move from 0-1, 85-176, 178-182, 276-356, 359.
      It moved, but didn't get going, from 177, 357-358.
    """)
}

test "it doesn't matter where that saw came to rest" with scenarios {
  set_time_limit(120s)
  with_shop(saw_again().replace("30s hammer", "35s hammer"), () => {
    compared = run_command("compare shop")
    expect compared.exit_code == 0 and not compared.stdout.contains("jammed")
  })
}

test "a slow setting is passed over for one that reaches the band, and is named" with scenarios {
  expect_answer(hard_lathe + "\nvalve late cutoff=70% lead=4deg", "compare shop", 0, """
    valve  cutoff   rpm  swing  water g  mg a turn  needs W
    short     20%   776  6.37%    0.846      2.179       61
    late      70%  1208  8.26%    2.191      3.626      158

    Steadiest:   short
    Least water: short
    Recommended: late
    Valve short scores better, but it ran below the governor's band.

    It starts by itself from 202 of 360 positions of the crank, in degrees.
      It failed to move from 0-9, 109-194, 299-359.
      It moved, but didn't get going, from 108.
    """)
}

test "a slow setting is recommended, with a caution, if no other ran" with scenarios {
  expect_answer(hard_lathe, "compare shop", 0, """
    valve  cutoff  rpm  swing  water g  mg a turn  needs W
    short     20%  776  6.37%    0.846      2.179       61

    Steadiest:   short
    Least water: short
    Recommended: short
    Caution: it averaged 776 rpm in stage 1, below the governor's band.

    It starts by itself from 40 of 360 positions of the crank, in degrees.
      It failed to move from 0-9, 49-194, 239-359.
      It moved, but didn't get going, from 27-48, 218-238.
    """)
}

test "the setting that was passed over is named before any caution" with scenarios {
  with_shop(hard_lathe.replace("30s", "5s") + "\nvalve late cutoff=70% lead=4deg", () => {
    expect run_command("compare shop").stdout.contains("""
      Recommended: late
      Valve short scores better, but it ran below the governor's band.
      Caution: the flywheel could coast for 10 s, which is longer than the script.
      """)
  })
}

test "a script that the flywheel could coast through comes with a caution" with scenarios {
  expect_answer(coaster, "compare shop", 0, """
    valve  cutoff  rpm   swing  water g  mg a turn  needs W
    late      70%  281  19.88%    0.009      0.406        5

    Steadiest:   late
    Least water: late
    Recommended: late
    Caution: the flywheel could coast for 55 s, which is longer than the script.
    Caution: the engine was still losing speed in stage 1, so lengthen that stage.

    It starts by itself from 0 of 360 positions of the crank, in degrees.
      It failed to move from 0-359.
    """)
}

test "a flywheel with no friction could coast for ever" with scenarios {
  set_time_limit(120s)
  expect_answer(coaster.replace("friction=6mNm", "friction=0mNm"), "compare shop", 0, """
    valve  cutoff  rpm  swing  water g  mg a turn  needs W
    late      70%  318  6.89%    0.010      0.385        5

    Steadiest:   late
    Least water: late
    Recommended: late
    Caution: the flywheel could coast for ever, which is longer than the script.
    Caution: the engine was still losing speed in stage 1, so lengthen that stage.

    It starts by itself from 0 of 360 positions of the crank, in degrees.
      It failed to move from 0-40, 109-236, 299-359.
      It moved, but didn't get going, from 41-108, 237-298.
    """)
}

test "a script that a heavy machine carried comes with a caution" with scenarios {
  set_time_limit(120s)
  expect_answer(heavy_wheel, "compare shop", 0, """
    valve  cutoff  rpm   swing  water g  mg a turn  needs W
    late      70%  841  28.24%    0.913      5.922      190

    Steadiest:   late
    Least water: late
    Recommended: late
    Caution: the engine was still losing speed in stage 2, so lengthen that stage.

    It starts by itself from 224 of 360 positions of the crank, in degrees.
      It failed to move from 0-1, 109-176, 178-182, 299-356, 359.
      It moved, but didn't get going, from 108, 177.
    """)
}
