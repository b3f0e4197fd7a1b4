// The `run` command.
import server/scenarios { run_command }
import ../helpers { bench, mill }
import ../main { expect_answer, refusal, with_shop }
import ./workshops { self_starter, thimble_boiler }

test "run accounts for the water, and lists the dead positions" with scenarios {
  with_shop(bench, () => {
    ran = run_command("run shop")
    expect ran.exit_code == 0
    expect ran.stdout.starts_with("With valve half, the engine ran the whole workshop.\n")
    expect ran.stdout.contains("Speed through the script, in rpm\n")
    expect ran.stdout.contains("It failed to move from 0-1, 85-182, 276-359.\n")

    exact = ran.stdout.words()
      .filter(word => word.size > 13)
      .filter_map(word => word.replace(".", "").to_int())
    expect exact.size == 4
    expect exact[..3].sum() == 100_000_000_000_000 and exact[3] == 100_000_000_000_000
  })
}

test "a jammed saw is a failure, though the engine keeps turning" with scenarios {
  with_shop(bench.replace("40mNm", "2000mNm"), () => {
    ran = run_command("run shop --valve half")
    expect ran.exit_code == 1
    expect ran.stdout.contains("kept turning, but saw jammed in stage 2.\n")
    expect ran.stdout.contains("saw (slip 100%)\n")
  })
}

test "an engine that starts by itself needs no flick" with scenarios {
  quartered = bench.replace("50%", "80%") + "\ncylinder bore=12mm stroke=16mm crank=90deg"
  with_shop(quartered.replace("flick=600rpm", "flick=0rpm"), () => {
    ran = run_command("run shop")
    expect ran.stdout.ends_with("It starts by itself from all 360 positions of the crank.\n")
    expect ran.stdout.starts_with("With valve half, the engine ran the whole workshop.\n")
    expect run_command("compare shop").stdout.contains("Recommended: half\n")
  })
}

test "run shows each stage, the speed, the water and the starting positions" with scenarios {
  set_time_limit(120s)
  expect_answer(mill, "run shop --valve half", 0, """
    With valve half, the engine ran the whole workshop.

    stage  seconds  rpm  low  high   bar  water g  machines
        1      5.0  966  948   983  2.00    0.143  -
        2     10.0  963  938   986  2.00    0.345  hammer
        3     10.0  959  929   977  2.00    0.396  hammer, saw
        4     30.0  955  919   972  2.00    1.335  hammer, saw, grinder, press
        5      5.0  965  941   987  2.00    0.158  grinder

    Speed through the script, in rpm
      1000 ┤
           │     ⡀                                                 ⢀⡄
       980 ┤⣿⣿⣿⣿⣿⣷⣆⣄⣀⣠⣄⣀⣀⣀⣄⣄⣀⣀⣀⣀⣀⣀⣀⣀⣀⡀                             ⢸⣷⣾⣷⣶⣷
           │⣿⣿⣿⣿⣿⣿⣿⣿⣿⣿⣿⣿⣿⣿⣿⣿⣿⣿⣿⣿⣿⣿⣿⣿⣿⣷⣷⣾⣾⣶⣷⣾⣾⣶⣷⣧⣾⣾⣴⣷⣧⣾⣶⣷⣷⣾⣾⣴⣷⣧⣾⣾⣴⣷⣾⣾⣿⣿⣿⣿⣿
       960 ┤⣿⣿⣿⣿⣿⣿⣿⣿⣿⣿⣿⣿⣿⣿⣿⣿⣿⣿⣿⣿⣿⣿⣿⣿⣿⣿⣿⣿⣿⣿⣿⣿⣿⣿⣿⣿⣿⣿⣿⣿⣿⣿⣿⣿⣿⣿⣿⣿⣿⣿⣿⣿⣿⣿⣿⣿⣿⣿⣿⣿⣿
           │⠛⠟⠛⠟⠻⣿⡟⣿⣿⢿⡟⣿⣿⣿⢿⣿⣿⣿⣿⣿⣿⣿⣿⣿⣿⣿⣿⣿⣿⣿⣿⣿⣿⣿⣿⣿⣿⣿⣿⣿⣿⣿⣿⣿⣿⣿⣿⣿⣿⣿⣿⣿⣿⣿⣿⣿⣿⠿⣿⠿⣿
       940 ┤     ⠟⠃⠋ ⠈⠁⠉ ⠈⠈⡇⠉⠉⠉⠉⠉⠉⠉⠉⠉⣿⣿⣿⢿⣿⡿⣿⣿⢿⣿⡿⣿⣿⣿⣿⣿⣿⣿⣿⣿⣿⣿⣿⣿⣿⣿⣿⣿⣿⣿⣿⠁
           │               ⠇         ⣿⡿⠻⠘⠟⠇⠻⠻⠸⠿⠇⠿⠿⠿⠇⠻⠻⠘⠟⠇⠻⠛⠘⠟⠛⠛⠘⠛⠃⠛⠛
       920 ┤                         ⠋
           │
       900 ┤
           └┬─────────────────────────────┬─────────────────────────────┬
            0                           30.0                       60.0 s

    Water in the boiler  144.883168498919  g
      in the cylinders     0.003433033130  g
      in the exhaust       5.113398467951  g, 2.582 g of it by the safety valve
      as filled          150.000000000000  g

    It starts by itself from 176 of 360 positions of the crank, in degrees.
      It failed to move from 0-1, 85-176, 178-182, 276-356, 359.
      It moved, but didn't get going, from 177, 357-358.
    """)
}

test "a twin with no flick runs from rest, and a small slip is shown" with scenarios {
  set_time_limit(120s)
  expect_answer(self_starter, "run shop --valve late", 0, """
    With valve late, the engine ran the whole workshop.

    stage  seconds   rpm   low  high   bar  water g  machines
        1      4.0  1030  1030  1031  2.01    0.277  lathe
        2      6.0  1028  1021  1032  1.96    0.445  lathe, grinder (slip 2%)

    Speed through the script, in rpm
      1035 ┤
           │
           │                          ⣤
           │⣤⣤⣤⣤⣤⣤⣤⣤⣤⣤⣤⣤⣤⣤⣤⣤⣤⣤⣤⣤⣠⣤⣄⣤⡄ ⣿⢀
      1030 ┤⠛⠛⠛⠛⠛⠛⠛⠛⠛⠛⠛⠛⠛⠛⠛⠻⠻⠻⠻⠟⠟⠿⠻⢿⡇⡀⣿⣼⢰⢀
           │                        ⡇⣿⣿⣿⣸⣼⣶⣦⣦⣦⣤⣤⣤⣤⣤⣤⣤⣤⣤⣤⣤⣤⣤⣤⣤⣠⣀⣄⣀⣀⣀⣀⣀⣀⣀⣀⣀
           │                        ⣧⣿⣿⡿⡇⡟⡿⠿⠻⠻⠿⠟⠿⠿⠿⠿⠿⠿⠿⠿⠿⠿⠿⠿⠿⠿⡿⢿⠿⣿⣿⣿⣿⣿⣿⣿⣿
           │                        ⢻⣿⣿⡇⡇⠃
      1025 ┤                        ⢸⣿⡟⠇
           │                        ⢸⣿⠇
           │                        ⢸⠁
           │                        ⠸
      1020 ┤
           └┬─────────────────────────────┬─────────────────────────────┬
            0                            5.0                       10.0 s

    Water in the boiler  58.919648618540  g
      in the cylinders    0.003208178278  g
      in the exhaust      1.077143203182  g, 0.003 g of it by the safety valve
      as filled          60.000000000000  g

    It starts by itself from all 360 positions of the crank.
    """)
}

test "an engine that boils dry is shown as far as it got" with scenarios {
  set_time_limit(120s)
  expect_answer(thimble_boiler, "run shop", 1, """
    With valve late, the engine boiled dry 10.4 s into stage 2.

    stage  seconds  rpm  low  high   bar  water g  machines
        1     10.0  962  959   964  2.00    0.367  -
        2     10.4  959  946   968  2.00    0.438  hammer

    Speed through the script, in rpm
       970 ┤
           │            ⣰⣶⣶⣶⣶⣶⣶⣶⣶⣶⣶⣶⣶
       965 ┤⣄⣀⣀⣀⣀⣠⣀⣀⣠⣄⣤⣀⣿⣿⣿⣿⣿⣿⣿⣿⣿⣿⣿⣿⣿
           │⣿⣿⣿⣿⣿⣿⣿⣿⣿⣿⣿⣿⣿⣿⣿⣿⣿⣿⣿⣿⣿⣿⣿⣿⣿
       960 ┤⣿⣿⣿⣿⣿⣿⣿⣿⣿⣿⣿⣿⣿⣿⣿⣿⣿⣿⣿⣿⣿⣿⣿⣿⣿
           │           ⢸⣿⣿⣿⣿⣿⣿⣿⣿⣿⣿⣿⣿⣿
       955 ┤           ⠈⣿⣿⣿⣿⣿⣿⣿⣿⣿⣿⣿⣿⣿
           │            ⣿⣿⣿⣿⣿⣿⣿⣿⣿⣿⣿⣿⣿
       950 ┤            ⣿⣿⣿⣿⣿⣿⣿⣿⣿⣿⣿⣿⣿
           │            ⢿⢿⡿⣿⣿⣿⣿⣿⣿⣿⣿⣿⣿
       945 ┤
           └┬─────────────────────────────┬─────────────────────────────┬
            0                           25.0                       50.0 s

    Water in the boiler  0.000000000000  g
      in the cylinders   0.003831596393  g
      in the exhaust     1.996168403607  g, 0.996 g of it by the safety valve
      as filled          2.000000000000  g

    It starts by itself from 226 of 360 positions of the crank, in degrees.
      It failed to move from 0-1, 109-176, 178-182, 299-356, 359.
    """)
}

test "a stage that names an unknown machine is refused" with scenarios {
  with_shop(thimble_boiler.replace("30s hammer", "30s hammer drill"), () => {
    expect run_command("run shop")
      == refusal("line 8: there's no machine \"drill\" above this line")
  })
}
