// Tries an engine with one part in several sizes, and finds the smallest that will do.
import parallel
import ./comparison { best }
import ./line { Mistake }
import ./quantity { read_percentage }
import ./reserve { Cores, Rating }
import ./workshop { Part, Resizing, Workshop }

// What a setting has to meet, if it's to do.
pub data Demands {
  reserve_steps: Size,
  most_swing: Size?,  // millionths of a percent
}

pub fn Demands.read(least_reserve: Str, most_swing: Text?) -> Demands {
  step = reserve.percent_a_step * 1_000_000
  wanted = read_percentage(least_reserve)
  if wanted is not some(millionths) or millionths % step != 0 {
    fail Mistake { message: "--reserve {least_reserve} should be from 0% to 100%, in tens" }
  }

  var demands = Demands { reserve_steps: millionths / step, most_swing: none }
  if most_swing is some(text) {
    demands.most_swing = read_percentage(text)
      else fail Mistake { message: "--swing {text} should be from 0% to 100%" }
  }

  demands
}

fn Demands.are_met_by(self, rating: Rating) -> Bool {
  :ran(score) = rating.verdict else return false
  if @most_swing is some(most) and 10_000 * score.swing_as_shown() > most { return false }
  rating.reserve.steps >= @reserve_steps
}

// The setting that's shown for a size, by its position in the file.
pub data Row { will_do: Bool, setting: Size, rating: Rating }

// The position of the setting that `compare` would recommend from just the eligible ones.
fn recommend_among(ratings: [Rating], is_eligible: fn(Rating) -> Bool) -> Size? {
  positions =
    List.filled_by(ratings.size, index => index).filter(index => is_eligible(ratings[index]))
  positions[try best(positions.map(index => ratings[index].verdict), :both_at_speed)]
}

fn choose_setting(ratings: [Rating], demands: Demands) -> Row {
  require ratings.size > 0

  if recommend_among(ratings, rating => demands.are_met_by(rating)) is some(setting) {
    return Row { will_do: true, setting, rating: ratings[setting] }
  }

  most = ratings.map(rating => rating.reserve.steps).max() else panic("there's a setting")
  setting = recommend_among(ratings, rating => rating.reserve.steps == most) else 0
  Row { will_do: false, setting, rating: ratings[setting] }
}

// A size as it was typed and as it's read, and the workshop that has it.
pub data Candidate { size: Text, amount: Int, workshop: Workshop }

// `file_text` has to be a valid workshop file, so that any mistake is the size's.
pub fn Candidate.read(file_text: Str, part: Part, size: Str) -> Candidate {
  amount = part.quantity.read(size)
    else fail Mistake { message: "{part.name} {size} should be {part.quantity.expectation()}" }
  resized = workshop.parse(file_text, Resizing { part, size }) catch e {
    fail Mistake { message: "with {part.name} {size}, {e.message}" }
  }

  Candidate { size, amount, workshop: resized }
}

// There's a row for each candidate. `smallest` is the first of the smallest that will do.
pub data Sizing { rows: List<Row>, smallest: Size? }

pub fn try_sizes(candidates: [Candidate], demands: Demands, cores: Cores) -> Sizing {
  rows = parallel.map(candidates, candidate => {
    choose_setting(reserve.rate_settings(candidate.workshop, cores), demands)
  })

  var smallest: Size? = none
  for index, candidate in candidates {
    if not rows[index].will_do { continue }
    if smallest is some(leader) and candidates[leader].amount <= candidate.amount { continue }
    smallest = index
  }

  Sizing { rows, smallest }
}
