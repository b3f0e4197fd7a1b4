// The `compare` command, with `--stage`.
import server/scenarios { run_command }
import ../helpers { bench, mill, twin, without_valve }
import ../main { expect_answer, refusal, with_shop }
import ./workshops { flagging_press, hard_lathe, stiff_saw }

test "compare scores just the chosen stage" with scenarios {
  set_time_limit(120s)
  expect_answer(without_valve(mill, "short"), "compare shop --stage 3", 0, """
    These figures are for stage 3.
    valve  cutoff  rpm  swing  water g  mg a turn  needs W
    early     35%  957  7.11%    0.340      2.130       74
    half      50%  959  5.04%    0.396      2.474       86
    late      70%  956  4.32%    0.481      3.021      105
    full      95%  948  3.79%    0.687      4.350      149

    Steadiest:   full
    Least water: early
    Recommended: half

    It starts by itself from 176 of 360 positions of the crank, in degrees.
      It failed to move from 0-1, 85-176, 178-182, 276-356, 359.
      It moved, but didn't get going, from 177, 357-358.
    """)
}

test "the first stage's figures leave out the run-up" with scenarios {
  set_time_limit(120s)
  expect_answer(without_valve(mill, "short"), "compare shop --stage 1", 0, """
    These figures are for stage 1.
    valve  cutoff  rpm  swing  water g  mg a turn  needs W
    early     35%  968  4.53%    0.126      1.556       55
    half      50%  966  3.58%    0.143      1.779       62
    late      70%  962  0.57%    0.184      2.292       80
    full      95%  955  0.27%    0.257      3.234      112

    Steadiest:   full
    Least water: early
    Recommended: full

    It starts by itself from 299 of 360 positions of the crank, in degrees.
      It failed to move from 0-1, 152-182, 337-359.
      It moved, but didn't get going, from 149-151, 335-336.
    """)
}

test "a setting that fails in the chosen stage has no row" with scenarios {
  set_time_limit(120s)
  expect_answer(mill, "compare shop --stage 4", 0, """
    These figures are for stage 4.
    valve  cutoff  rpm  swing  water g  mg a turn  needs W
    early     35%  954  7.82%    1.142      2.396       83
    half      50%  955  5.62%    1.335      2.797       97
    late      70%  953  4.82%    1.616      3.391      117
    full      95%  944  4.97%    2.309      4.890      167

    With valve short, the engine stalled 7.4 s into stage 4.

    Steadiest:   late
    Least water: early
    Recommended: half

    It starts by itself from 176 of 360 positions of the crank, in degrees.
      It failed to move from 0-1, 85-176, 178-182, 276-356, 359.
      It moved, but didn't get going, from 177, 357-358.
    """)
}

test "with no rows, there's no line about the stage" with scenarios {
  set_time_limit(120s)
  expect_answer("{flagging_press}\nrun 120s press", "compare shop --stage 1", 1, """
    With valve late, the engine kept turning, but press jammed in stage 1.

    No valve setting ran the whole workshop, so none is recommended.
    """)
}

test "the best setting for a stage is passed over if it stalls later" with scenarios {
  set_time_limit(120s)
  expect_answer(mill, "compare shop --stage 2", 0, """
    These figures are for stage 2.
    valve  cutoff  rpm  swing  water g  mg a turn  needs W
    short     15%  952  3.72%    0.224      1.412       49
    early     35%  962  6.11%    0.294      1.831       64
    half      50%  963  4.98%    0.345      2.151       75
    late      70%  959  2.17%    0.421      2.631       91
    full      95%  952  2.14%    0.600      3.783      130

    Steadiest:   full
    Least water: short
    Recommended: late
    Valve short is passed over, since it failed later in the script.
    With valve short, the engine stalled 7.4 s into stage 4.

    It starts by itself from 226 of 360 positions of the crank, in degrees.
      It failed to move from 0-1, 109-176, 178-182, 299-356, 359.
    """)
}

test "a setting that stalls later is explained, even if it wouldn't have won" with scenarios {
  set_time_limit(120s)
  expect_answer(mill, "compare shop --stage 3", 0, """
    These figures are for stage 3.
    valve  cutoff  rpm   swing  water g  mg a turn  needs W
    short     15%  869  11.49%    0.240      1.657       52
    early     35%  957   7.11%    0.340      2.130       74
    half      50%  959   5.04%    0.396      2.474       86
    late      70%  956   4.32%    0.481      3.021      105
    full      95%  948   3.79%    0.687      4.350      149

    Steadiest:   full
    Least water: short
    Recommended: half
    Valve short is passed over, since it failed later in the script.
    With valve short, the engine stalled 7.4 s into stage 4.

    It starts by itself from 176 of 360 positions of the crank, in degrees.
      It failed to move from 0-1, 85-176, 178-182, 276-356, 359.
      It moved, but didn't get going, from 177, 357-358.
    """)
}

test "nothing is recommended for a stage if every setting fails later" with scenarios {
  with_shop(bench.replace("40mNm", "2000mNm"), () => {
    compared = run_command("compare shop --stage 1")
    expect compared.exit_code == 1
    expect compared.stdout.starts_with("These figures are for stage 1.\nvalve ")
    expect compared.stdout.ends_with("""

      Steadiest:   half
      Least water: half
      Valve half is passed over, since it failed later in the script.
      With valve half, the engine kept turning, but saw jammed in stage 2.
      No valve setting ran the whole workshop, so none is recommended.

      """)
  })
}

test "each setting that fails later is explained, in the file's order" with scenarios {
  set_time_limit(120s)
  expect_answer(stiff_saw, "compare shop --stage 1", 1, """
    These figures are for stage 1.
    valve  cutoff  rpm  swing  water g  mg a turn  needs W
    short     15%  968  1.06%    0.094      1.160       41
    late      70%  962  0.57%    0.184      2.292       80

    Steadiest:   late
    Least water: short
    Valve short is passed over, since it failed later in the script.
    With valve short, the engine stalled 1.0 s into stage 2.
    Valve late is passed over, since it failed later in the script.
    With valve late, the engine kept turning, but saw jammed in stage 2.
    No valve setting ran the whole workshop, so none is recommended.
    """)
}

test "a slow setting is passed over for a stage too" with scenarios {
  set_time_limit(120s)
  staged = hard_lathe + "\nvalve late cutoff=70% lead=4deg\nrun 10s lathe"
  expect_answer(staged, "compare shop --stage 2", 0, """
    These figures are for stage 2.
    valve  cutoff   rpm  swing  water g  mg a turn  needs W
    short     20%   785  2.28%    0.285      2.182       62
    late      70%  1208  8.24%    0.727      3.612      158

    Steadiest:   short
    Least water: short
    Recommended: late
    Valve short scores better, but it ran below the governor's band.

    It starts by itself from 202 of 360 positions of the crank, in degrees.
      It failed to move from 0-9, 109-194, 299-359.
      It moved, but didn't get going, from 108.
    """)
}

test "a setting that's slow only in another stage is still passed over" with scenarios {
  set_time_limit(120s)
  two = hard_lathe.replace("run 30s", "valve late cutoff=70% lead=4deg\nrun 10s\nrun 30s")
  with_shop(two, () => {
    stdout = run_command("compare shop --stage 1").stdout
    expect stdout.contains("\nshort     20%  1218  5.78% ")
    expect stdout.contains(
      "Recommended: late\nValve short scores better, but it ran below the governor's band.\n\n"
    )
  })
}

test "a slow setting that would have won is named, though one that fails later scores better still"
    with scenarios {
  set_time_limit(120s)
  expect_answer(mill + "\nvalve trim cutoff=18% lead=20deg", "compare shop --stage 2", 0, """
    These figures are for stage 2.
    valve  cutoff  rpm  swing  water g  mg a turn  needs W
    short     15%  952  3.72%    0.224      1.412       49
    early     35%  962  6.11%    0.294      1.831       64
    half      50%  963  4.98%    0.345      2.151       75
    late      70%  959  2.17%    0.421      2.631       91
    full      95%  952  2.14%    0.600      3.783      130
    trim      18%  958  3.42%    0.253      1.584       55

    Steadiest:   full
    Least water: short
    Recommended: late
    Valve trim scores better, but it ran below the governor's band.
    Valve short is passed over, since it failed later in the script.
    With valve short, the engine stalled 7.4 s into stage 4.

    It starts by itself from 226 of 360 positions of the crank, in degrees.
      It failed to move from 0-1, 109-176, 178-182, 299-356, 359.
    """)
}

test "needs W says over if the boiler ran down in the chosen stage" with scenarios {
  set_time_limit(120s)
  expect_answer(twin, "compare shop --stage 2", 0, """
    These figures are for stage 2.
    valve   cutoff   rpm   swing  water g  mg a turn   needs W
    early      40%  1038   5.03%    4.947      2.383   over 89
    middle     65%  1014  16.76%    6.696      3.303  over 120
    late       90%   750  96.57%    6.804      4.536  over 122

    Steadiest:   early
    Least water: early
    Recommended: early
    Caution: the burner didn't keep up, and the boiler ended at 1.54 bar.

    It starts by itself from 298 of 360 positions of the crank, in degrees.
      It failed to move from 0-3, 74-93, 164-185, 265-275, 355-359.
    """)
}

test "a boiler that runs down later brings a caution, but no over" with scenarios {
  set_time_limit(120s)
  expect_answer(without_valve(twin, "late"), "compare shop --stage 1", 0, """
    These figures are for stage 1.
    valve   cutoff   rpm  swing  water g  mg a turn  needs W
    early      40%  1050  4.06%    0.304      1.736       66
    middle     65%  1041  1.76%    0.453      2.610       98

    Steadiest:   middle
    Least water: early
    Recommended: middle
    Caution: the burner didn't keep up, and the boiler ended at 0.46 bar.
    Caution: the engine was still losing speed in stage 2, so lengthen that stage.

    It starts by itself from all 360 positions of the crank.
    """)
}

test "compare refuses a stage just as draw does" with scenarios {
  with_shop(mill, () => {
    for stage in [6, 0, -1, Int.min_value(), Int.max_value()] {
      expect run_command("compare shop --stage {stage}") == refusal("--stage should be from 1 to 5")
    }

    for stage in ["two", "1.5", "99999999999999999999"] {
      refused = run_command("compare shop --stage {stage}")
      expect refused.exit_code == 2 and refused.stdout == ""
      expect refused.stderr.lines()[0]
        == run_command("draw shop --stage {stage}").stderr.lines()[0].replace("draw", "compare")
    }
  })
}
