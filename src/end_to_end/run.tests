// The `run` command.
import server/scenarios { run_command }
import ../helpers { bench }
import ../main { with_shop }

test "run accounts for the water, and lists the dead positions" with scenarios {
  with_shop(bench, () => {
    ran = run_command("run shop")
    expect ran.exit_code == 0
    expect ran.stdout.starts_with("With valve half, the engine ran the whole workshop.\n")
    expect ran.stdout.contains("Speed through the script, in rpm\n")
    expect ran.stdout.contains("It failed to move from 0-1, 85-182, 276-359.\n")

    exact = ran.stdout.words()
      .filter(word => word.size > 13)
      .filter_map(word => word.replace(".", "").to_int())
    expect exact.size == 4
    expect exact[..3].sum() == 100_000_000_000_000 and exact[3] == 100_000_000_000_000
  })
}

test "a jammed saw is a failure, though the engine keeps turning" with scenarios {
  with_shop(bench.replace("40mNm", "2000mNm"), () => {
    ran = run_command("run shop --valve half")
    expect ran.exit_code == 1
    expect ran.stdout.contains("kept turning, but saw jammed in stage 2.\n")
    expect ran.stdout.contains("saw (slip 100%)\n")
  })
}

test "an engine that starts by itself needs no flick" with scenarios {
  quartered = bench.replace("50%", "80%") + "\ncylinder bore=12mm stroke=16mm crank=90deg"
  with_shop(quartered.replace("flick=600rpm", "flick=0rpm"), () => {
    ran = run_command("run shop")
    expect ran.stdout.ends_with("It starts by itself from all 360 positions of the crank.\n")
    expect ran.stdout.starts_with("With valve half, the engine ran the whole workshop.\n")
    expect run_command("compare shop").stdout.contains("Recommended: half\n")
  })
}
