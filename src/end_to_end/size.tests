// The `size` command.
import server/scenarios { run_command }
import ../helpers { bench }
import ../main { expect_answer, refusal, with_shop }
import ./workshops { brief_lathe, hammer_and_saw, twin_lathe }

test "size names the smallest that will do, of sizes in any order and units" with scenarios {
  set_time_limit(120s)
  expect_answer(hammer_and_saw, "size shop bore 12mm 6mm 0.375in 7mm 30mm", 0, """
    bore     will do  valve   swing   needs W  reserve  gives way
    12mm     yes      early   4.95%        65      60%  hammer jammed
    6mm      no       full    4.21%        78      20%  slow
    0.375in  yes      early   5.48%        50      30%  slow
    7mm      yes      half    4.56%        52      30%  slow
    30mm     no       full   10.04%  over 536     none  short of steam

    Smallest that will do: bore 7mm, with valve half.

    It starts by itself from 154 of 360 positions of the crank, in degrees.
      It failed to move from 0-10, 85-195, 276-359.
    """)
}

test "of equal sizes in different units, the first typed is named" with scenarios {
  (first, second) = each(("0.5in", "12.7mm"), ("12.7mm", "0.5in"))
  with_shop(bench, () => {
    expect run_command("size shop bore 13mm {first} {second}").stdout
      .contains("Smallest that will do: bore {first}, with valve half.\n")
  })
}

test "size holds swing to a limit, and gives the caution of the engine that it names"
    with scenarios {
  set_time_limit(120s)
  expect_answer(hammer_and_saw, "size shop flywheel 50g 12oz 2kg --swing 5%", 0, """
    flywheel  will do  valve   swing  needs W  reserve  gives way
    50g       no       early  41.29%       65      60%  hammer jammed
    12oz      no       early   5.19%       65      60%  hammer jammed
    2kg       yes      half    0.80%       85      60%  hammer jammed

    Smallest that will do: flywheel 2kg, with valve half.
    Caution: the flywheel could coast for 45 s, which is longer than the script.

    It starts by itself from 171 of 360 positions of the crank, in degrees.
      It failed to move from 0-3, 85-185, 276-359.
    """)
}

test "a size whose flywheel carried a brief stage comes with a caution" with scenarios {
  set_time_limit(120s)
  expect_answer(brief_lathe, "size shop bore 12mm 7mm", 0, """
    bore  will do  valve   swing  needs W  reserve  gives way
    12mm  no       late   14.87%      186     none  short of steam
    7mm   yes      late   17.33%       73      60%  lathe jammed

    Smallest that will do: bore 7mm, with valve late.
    Caution: the engine was still losing speed in stage 2, so lengthen that stage.

    It starts by itself from 216 of 360 positions of the crank, in degrees.
      It failed to move from 0-4, 109-186, 299-359.
    """)
}

test "a reserve of none is less than 0%" with scenarios {
  set_time_limit(120s)
  expect_answer(twin_lathe, "size shop pressure 0.3bar 1bar 30psi --reserve 0%", 0, """
    pressure  will do  valve   swing  needs W  reserve  gives way
    0.3bar    no       late    1.04%       96     none  slow
    1bar      yes      middle  0.14%      111     100%  -
    30psi     yes      short   1.47%       45       0%  slow

    Smallest that will do: pressure 1bar, with valve middle.
    Caution: the flywheel could coast for 7 s, which is longer than the script.

    It starts by itself from 347 of 360 positions of the crank, in degrees.
      It failed to move from 102-104, 192-201.
    """)
}

test "a size can be asked to carry double the load" with scenarios {
  set_time_limit(120s)
  expect_answer(twin_lathe, "size shop stroke 5mm 8mm 0.5in --reserve 100%", 0, """
    stroke  will do  valve   swing  needs W  reserve  gives way
    5mm     yes      middle  0.09%       58     100%  -
    8mm     yes      late    0.09%      106     100%  -
    0.5in   yes      middle  2.64%      109     100%  -

    Smallest that will do: stroke 5mm, with valve middle.
    Caution: the flywheel could coast for 7 s, which is longer than the script.

    It starts by itself from 334 of 360 positions of the crank, in degrees.
      It failed to move from 102-108, 192-206, 293-296.
    """)
}

test "size exits with 1 if none will do" with scenarios {
  set_time_limit(120s)
  expect_answer(hammer_and_saw, "size shop burner 30W 70W --reserve 50%", 1, """
    burner  will do  valve  swing  needs W  reserve  gives way
    30W     no       early  4.82%       65     none  short of steam
    70W     no       early  4.95%       65      30%  short of steam

    None of these will do.
    """)
}

test "a size at which no setting ran shows the first, with no swing or burner" with scenarios {
  two = bench.replace("valve half", "valve wisp cutoff=1%\nvalve half").replace("40mNm", "2000mNm")
  expect_answer(two, "size shop bore 12mm", 1, """
    bore  will do  valve  swing  needs W  reserve  gives way
    12mm  no       wisp       -        -     none  saw jammed

    None of these will do.
    """)
}

test "size refuses a bad part, size or option, and names it" with scenarios {
  parts = "bore, stroke, pressure, burner, flywheel"
  with_shop(hammer_and_saw.replace("16mm", "16mm rod=30mm"), () => {
    for (arguments, message) in [
      ("piston 7mm", "the part \"piston\" should be one of: {parts}"),
      ("bore", "there are no sizes to try"),
      ("bore 7mm 8", "bore 8 should be from 2mm to 100mm, in mm or in"),
      ("bore -7mm", "bore -7mm should be from 2mm to 100mm, in mm or in"),
      ("flywheel 90mm", "flywheel 90mm should be from 10g to 20kg, in g or kg or oz"),
      ("stroke 16mm 32mm", "with stroke 32mm, line 2: the rod is shorter than the stroke"),
    ] {
      expect run_command("size shop {arguments}") == refusal(message)
    }

    for bad in ["35%", "30.0001%", "110%", "-10%", "30", "none"] {
      expect run_command("size shop bore 7mm --reserve {bad}")
        == refusal("--reserve {bad} should be from 0% to 100%, in tens")
    }

    for bad in ["100.0001%", "-1%", "5", "%"] {
      expect run_command("size shop bore 7mm --swing {bad}")
        == refusal("--swing {bad} should be from 0% to 100%")
    }
  })
}
