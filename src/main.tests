// These tests run the real main on a simulated machine. Here are the helpers for that, and the
// tests that span several commands. Each command's own tests are in end_to_end/.
import server/scenarios { CommandResult, run_command }
import ./end_to_end/workshops { flagging_press, slow_grinder }
import ./helpers { bench }

// Runs a test's commands on a machine where the file `shop` has this text.
pub fn with_shop(text: Str, scene: fn()) {
  scenarios.run(main, autostart: false, files: [("shop", text)], scene)
}

pub fn refusal(message: Str) -> CommandResult {
  CommandResult { exit_code: 2, stderr: "steam: {message}\n" }
}

pub fn expect_answer(text: Str, command: Str, exit_code: u8, lines: Str) {
  with_shop(text, () => {
    expect run_command(command) == CommandResult { exit_code, stdout: "{lines}\n" }
  })
}

// Checks that `compare`, `run` and `draw` each fail, and give this reason.
fn expect_ruled_out(text: Str, reason: Str) {
  verdict = "With valve late, the engine kept turning, but {reason}.\n"
  with_shop(text, () => {
    stdout = "{verdict}\nNo valve setting ran the whole workshop, so none is recommended.\n"
    expect run_command("compare shop") == CommandResult { exit_code: 1, stdout }
    for command in ["run shop", "draw shop"] {
      ran = run_command(command)
      expect ran.exit_code == 1 and ran.stdout.starts_with(verdict)
      expect not ran.stdout.contains("Caution")
    }
  })
}

test "a press that jams late rules a setting out, however the work is staged" with scenarios {
  set_time_limit(120s)
  (script, stage) = each(("run 120s press", 1), ("run 60s press\nrun 60s press", 2))
  expect_ruled_out("{flagging_press}\n{script}", "press jammed in stage {stage}")
}

test "a machine that's turning, but lost over a quarter of its turns, has slipped" with scenarios {
  expect_ruled_out(
    slow_grinder.replace("30s", "5s"),
    "the belt to grinder slipped badly in stage 2",
  )
}

test "an engine that only just gets through comes with a caution" with scenarios {
  command = each("run shop", "compare shop")
  with_shop(bench + "\nrun 11s", () => {
    expect not run_command(command).stdout.contains("Caution")

    scenarios.write_file(
      "shop",
      bench.replace("100ml burner=200W", "1ml burner=0W").replace("speed=600", "speed=3000"),
    )
    ran = run_command(command)
    expect ran.exit_code == 0
    expect ran.stdout.contains(
      " rpm in stage 1, below the governor's band.\nCaution: the burner didn't keep up"
    )
    expect ran.stdout.contains(" bar.\nCaution: the flywheel could coast for 55 s,")
  })
}

test "bad input is refused with 2" with scenarios {
  with_shop(bench, () => {
    expect run_command("run nothing") == refusal("\"nothing\": no such file or folder")
    expect run_command("run shop --valve full") == refusal("--valve should be one of: half")
    expect run_command("draw shop --stage {each(0, 3)}") == refusal("--stage should be from 1 to 2")
    scenarios.write_file("shop", "boiler water=1ml")
    expect run_command("run shop") == refusal("line 1: burner= is missing")
  })
}

test "a torque that couldn't be doubled is refused, even if no stage uses it" with scenarios {
  with_shop(bench.replace("40mNm", "25000.001mNm").replace("0.5s saw", "0.5s"), () => {
    expect run_command(each("reserve shop", "size shop bore 7mm"))
      == refusal("the torque of saw is over 25000mNm, so it can't be doubled")
    expect run_command("compare shop").exit_code == 0
  })
}

test "reserve and size don't take a stage" with scenarios {
  with_shop(bench, () => {
    refused = run_command("{each("reserve shop", "size shop bore 12mm")} --stage 1")
    expect refused.exit_code == 2 and refused.stdout == "" and refused.stderr.contains("--stage")
  })
}
