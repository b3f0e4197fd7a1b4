// The `draw` command.
import server/scenarios { CommandResult, run_command }
import ../helpers { bench, mill }
import ../main { expect_answer, with_shop }
import ./workshops { overloaded_single }

test "draw has a diagram for each working end" with scenarios {
  with_shop(bench + "\ncylinder bore=8mm stroke=8mm acting=single crank=90deg", () => {
    drawn = run_command("draw shop")
    expect drawn.exit_code == 0
    expect drawn.stdout.starts_with("This is the last turn of stage 2, with valve half.\n")

    titles = drawn.stdout.lines().filter(text => text.starts_with("Cylinder"))
    expect titles.map(title => title.cut_text(", in bar").0)
      == ["Cylinder 1, head end", "Cylinder 1, rod end", "Cylinder 2, head end"]
    expect run_command("draw shop --stage 1").stdout.starts_with("This is the last turn of stage 1")
  })
}

// This turn begins just as the head end's piston is coming home.
test "draw shows the lead at both ends" with scenarios {
  with_shop(mill, () => {
    drawn = run_command("draw shop --valve half --stage 3").stdout
    expect drawn.count(" back ← =------{".".repeat(54)}\n") == 2
    expect drawn.contains("head end, in bar. The mean effective pressure is 0.05.\n")
    expect drawn.contains("rod end, in bar. The mean effective pressure is 0.19.\n")
  })
}

test "draw says so if the engine never turned" with scenarios {
  with_shop(bench.replace("flick=600rpm", "flick=0rpm"), () => {
    drawn = run_command("draw shop")
    expect drawn.exit_code == 1
    expect drawn.stdout.ends_with(
      "run-up.\nIt didn't make a whole turn, so there's nothing to draw.\n"
    )
  })
}

test "draw exits with 0 for a stage that ran, even if it was over within a turn" with scenarios {
  with_shop(bench.replace("600rpm run-up=0.2s\nrun 0.3s", "300rpm run-up=0s\nrun 0.1s"), () => {
    stdout = "It didn't make a whole turn, so there's nothing to draw.\n"
    expect run_command("run shop").exit_code == 0
    expect run_command("draw shop --stage 1") == CommandResult { exit_code: 0, stdout }
  })
}

// Its lead sends it backward from here, so it sets off from the far end of a turn.
test "draw counts a whole turn from where an engine set off, after a kick backward" with scenarios {
  kicked = bench
    .replace("16mm", "16mm crank=3deg")
    .replace("50%", "70% lead=4deg")
    .replace("flick=600rpm run-up=0.2s", "flick=0rpm run-up=0s")
    .replace("run 0.3s\nrun 0.5s saw", "run 0.3s\nrun 2s")
  with_shop(kicked, () => {
    expect run_command("draw shop --stage 1").stdout
      == "It didn't make a whole turn, so there's nothing to draw.\n"
    expect run_command("draw shop").stdout.starts_with("This is the last turn of stage 2")
  })
}

test "draw shows the last turn of an engine that stalled" with scenarios {
  expect_answer(overloaded_single, "draw shop", 1, """
    With valve half, the engine stalled 1.1 s into stage 2.
    This is its last turn.
    Under each diagram is the valve:  = steam   - shut   . exhaust

    Cylinder 1, head end, in bar. The mean effective pressure is 1.48.
      2.00 ┤⡖⠒⠒⠒⠒⠒⠒⠒⠒⠒⠒⠒⠒⠒⠒⠒⠒⠒⠒⠒⠒⠒⠒⠒⠢⠤⠤⠤⠤⠤⠤⣄
           │⡇                              ⠈⠙⠢⣄⡀
      1.50 ┤⡇                                  ⠉⠓⠦⣄⡀
           │⡇                                      ⠉⠑⠲⠤⣄⡀
      1.00 ┤⢳⡀                                          ⠉⠙⠒⠦⠤⣀⣀
           │ ⢳⡀                                               ⠈⠉⠙⠒⠢⠤⢤⣀
      0.50 ┤  ⠳⡄                                                     ⢸
           │   ⠙⢦⡀                                                   ⠘⡄
      0.00 ┤     ⠉⠒⠒⠒⠒⠒⠒⠒⠒⠒⠒⠒⠒⠒⠒⠒⠒⠒⠒⠒⠒⠒⠒⠒⠒⠒⠒⠒⠒⠒⠒⠒⠒⠒⠒⠒⠒⠒⠒⠒⠒⠒⠒⠒⠒⠒⠒⠒⠒⠒⠒⠒⠒⠓⠒⠒
           │
     -0.50 ┤
           └┬─────────────────────────────┬─────────────────────────────┬
            0                        half stroke                     full
      out → ==============================---------------------------....
     back ← -------......................................................
    """)
}
