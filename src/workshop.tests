import ./helpers { bench }

const mill: Str = embed "../examples/mill.txt"

test "the example is read, with defaults for what it leaves out" {
  workshop = parse(mill)
  expect workshop.engine.boiler == boiler.Design {
    water: 150_000,
    shell: 300_000,
    burner_milliwatts: 170_000,
    pressure: 200_000,
  }

  expect workshop.engine.cylinders[0] == cylinder.Design {
    bore: 12_000,
    stroke: 16_000,
    rod: 40_000,
    port: 2000,
    clearance: percent(10),
    condensation: percent(40),
    crank: 0,
    is_double_acting: true,
  }

  expect workshop.engine.machines[1] == machine.Design {
    name: "saw",
    action: :saw,
    torque: 40_000,
    drive_pulley: 14_000,
    pulley: 28_000,
    grip_millinewtons: 5000,
    mass: 80_000,
  }

  expect workshop.settings[2].timing == Timing {
    lead: degrees(4),
    cutoff: percent(50),
    release: percent(95),
    compression: percent(10),
  }

  expect workshop.stages[2] == Stage { steps: 200_000, working: [0, 1] }
}

test "a file from Notepad reads the same" {
  expect parse("\u{feff}" + bench.replace("\n", "\r\n")) == parse(bench)
}

fn mistake(right: Str, wrong: Str) -> Text {
  _ = parse(bench.replace(right, wrong)) catch e { return e.message }
  "accepted"
}

test "each mistake is explained, with its line" {
  expect mistake("12mm", "12") == "line 2: bore=12 should be from 2mm to 100mm, in mm or in"
  expect mistake("16mm", "16mm rod=15mm") == "line 2: the rod is shorter than the stroke"
  expect mistake("16mm", "16mm port=13mm") == "line 2: the port is wider than the bore"
  expect mistake("16mm", "16mm acting=up") == "line 2: acting=up should be single or double"
  expect mistake("16mm", "16mm prot=2mm") == "line 2: prot= doesn't belong here"
  expect mistake("action=saw", "") == "line 5: action= should be hammer, saw, press or steady"
  expect mistake("half", "") == "line 6: the name is missing"
  expect mistake("50%", "70% release=60%") == "line 6: the release comes before the cutoff"
  expect mistake("run 0.3s", "valve half") == "line 8: the name \"half\" is taken"
  expect mistake("run 0.3s", "start") == "line 8: there's already a start line"
  expect mistake("0.3s", "0s") == "line 8: run needs a time from 0.1s to 120min, in s or min"
  expect mistake("0.3s", "1s drill") == "line 8: there's no machine \"drill\" above this line"
  expect mistake("0.3s", "1s saw saw") == "line 8: \"saw\" is given twice"
  expect mistake("boiler", "kettle").starts_with("line 1: \"kettle\" should be boiler, ")
  expect mistake("run 0.3s", "cylinder bore=9mm stroke=9mm\n".repeat(8))
    == "line 15: there can be at most 8 cylinders"
}

test "every part that's needed is missed" {
  keyword = each("boiler", "cylinder", "flywheel", "governor", "valve", "run")
  expect mistake("{keyword} ", "#") == "there's no {keyword} line"
}

test "a damaged file is read or refused, and never a crash" (position: u16, new_byte: u8?) {
  var bytes = copy mill.bytes
  index = Int(position) % bytes.size
  if new_byte is some(byte) { bytes[index] = byte } else { bytes.truncate(index) }
  _ = parse(bytes.utf8_lossy()) catch _ { return }
}

// One cylinder leaves its port and rod to follow its size, and the other gives them.
const odd_twin = bench + "\ncylinder stroke=16mm bore=12mm port=3mm rod=50mm # bore=1mm"

test "another size is read as if it had been typed into the file" {
  (part, setting, size) = each(
    (Part.bore, "bore=12mm", "0.375in"),
    (Part.stroke, "stroke=16mm", "9mm"),
    (Part.pressure, "pressure=2bar", "22psi"),
    (Part.burner, "burner=200W", "70W"),
    (Part.flywheel, "mass=500g", "12oz"),
  )
  edited = odd_twin.replace(setting, "{setting.cut('=').0}={size}")
  expect parse(odd_twin, Resizing { part, size }) == parse(edited)
  expect parse(edited) != parse(odd_twin)
}

test "a size is refused if the file couldn't have it" {
  expect parse(odd_twin, Resizing { part: :stroke, size: "51mm" }) fails Mistake {
    message: "line 10: the rod is shorter than the stroke",
  }

  expect parse(odd_twin, Resizing { part: :bore, size: "2.9mm" }) fails Mistake {
    message: "line 10: the port is wider than the bore",
  }
}
