// The command line. This is the only module that reads or writes anything.
import cli
import cores
import io
import system
import ./commands { Answer }
import ./line { Mistake }
import ./reserve
import ./sizing { Candidate, Demands }
import ./workshop { Part, Setting, Workshop }

// Finds out whether a model steam engine will run a toy workshop.
type Command =
  | run(file: cli.File, RunOptions)  // run the load script with one valve setting
  | compare(file: cli.File, CompareOptions)  // run it with every valve setting, and recommend one
  | draw(file: cli.File, DrawOptions)  // draw the pressure through each stroke
  | reserve(file: cli.File)  // find how much more load each valve setting could cope with
  // find the smallest bore, stroke, pressure, burner or flywheel that will do
  | size(file: cli.File, part: Text, sizes: List<Text>, SizeOptions)

data RunOptions {
  valve: Text?,  // the setting to use, if not the file's first
}

data CompareOptions {
  stage: Int?,  // the stage to score, if not the whole script
}

data DrawOptions {
  valve: Text?,  // the setting to use, if not the file's first
  stage: Int?,   // the stage to draw, if not the one with the most machines
}

data SizeOptions {
  reserve: Text = "30%",  // the least reserve that will do, from 0% to 100% in tens
  swing: Text?,           // the most swing that will do, if there's a limit
}

Command is cli.Cli
CompareOptions is cli.Cli { stage as "--stage N" }
DrawOptions is cli.Cli { valve as "--valve NAME", stage as "--stage N" }
RunOptions is cli.Cli { valve as "--valve NAME" }
SizeOptions is cli.Cli { reserve as "--reserve PERCENT", swing as "--swing PERCENT" }

fn load(path: Path) -> Workshop { workshop.parse(io.read_text(path)) }

fn find_setting(shop: Workshop, name: Text?) -> Setting {
  wanted = name else return shop.settings[0]
  shop.settings.first_where(setting => setting.name == wanted) else {
    names = shop.settings.map(setting => setting.name)
    fail Mistake { message: "--valve should be one of: {names.join(", ")}" }
  }
}

fn find_stage(shop: Workshop, number: Int?) -> Size? {
  wanted = try number
  if wanted < 1 or wanted > shop.stages.size {
    fail Mistake { message: "--stage should be from 1 to {shop.stages.size}" }
  }

  wanted - 1
}

fn find_part(name: Str) -> Part {
  Part.from_name(name) else {
    names = Part.all.map(part => "{part.name}")
    fail Mistake { message: "the part \"{name}\" should be one of: {names.join(", ")}" }
  }
}

fn answer(command: Command) -> Answer {
  match command {
    :run(file, options) => {
      shop = load(file.path())
      commands.run(shop, find_setting(shop, options.valve))
    }
    :compare(file, options) => {
      shop = load(file.path())
      commands.compare(shop, find_stage(shop, options.stage))
    }
    :draw(file, options) => {
      shop = load(file.path())
      setting = find_setting(shop, options.valve)
      stage = find_stage(shop, options.stage) else commands.busiest_stage(shop)
      commands.draw(shop, setting, stage)
    }
    :reserve(file) => {
      shop = load(file.path())
      reserve.check_torques(shop)
      commands.list_reserves(shop, cores.count())
    }
    :size(file, name, sizes, options) => {
      part = find_part(name)
      if sizes.is_empty() { fail Mistake { message: "there are no sizes to try" } }
      demands = Demands.read(options.reserve, options.swing)

      text = io.read_text(file.path())
      reserve.check_torques(workshop.parse(text))
      candidates = sizes.map(size => Candidate.read(text, part, size))
      commands.size(part, candidates, demands, cores.count())
    }
  }
}

fn main() -> u8 {
  command = cli.read<Command>("steam") catch e { return cli.report(e) }
  reply = answer(command) catch e {
    return match e {
      Mistake(mistake) => io.report(2, "steam: {system.unquoted_line(mistake.message)}")
      io.Error(reason) => io.report(2, "steam: {reason}")
    }
  }

  io.with_stdout(add => add(reply.text)) catch e {
    return io.report(3, "steam: the output is incomplete: {e}")
  }

  if reply.is_success { 0 } else { 1 }
}
