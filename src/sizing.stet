// Tries an engine with one part in several sizes, and finds the smallest that will do.
import parallel
import ./comparison { PercentHundredths, Score, best }
import ./line { Mistake }
import ./quantity { read_percentage }
import ./reserve { Cores, Rating, Tenths }
import ./trial
import ./workshop { Part, Resizing, Workshop }

// What a setting has to meet, if it's to do.
pub data Demands { least_reserve: Tenths, most_swing: PercentHundredths? }

// `read_percentage` gives millionths of a percent.
const one_percent = 1_000_000

fn read_reserve(text: Str) -> Tenths {
  tenth = reserve.percent_a_tenth * one_percent
  if read_percentage(text) is not some(typed) or typed % tenth != 0 {
    fail Mistake { message: "--reserve {text} should be from 0% to 100%, in tens" }
  }

  typed / tenth
}

fn read_swing(text: Str) -> PercentHundredths {
  // Finer digits are dropped, since a swing that's shown as 5.00% is over a limit of 4.999%.
  claim if succeeds {
    read_percentage(text) is some(typed)
      and result * one_percent <= 100 * typed < (result + 1) * one_percent
  }

  typed = read_percentage(text)
    else fail Mistake { message: "--swing {text} should be from 0% to 100%" }
  100 * typed / one_percent
}

pub fn Demands.read(least_reserve: Str, most_swing: Text?) -> Demands {
  Demands {
    least_reserve: read_reserve(least_reserve),
    most_swing: if most_swing is some(text) { read_swing(text) } else { none },
  }
}

// Whether the swing rounds to no more than that. It states the rounding again on purpose, so that a
// slip in `swing_as_shown` fails a proof.
spec fn is_shown_within(score: Score, most: PercentHundredths) -> Bool {
  millionths_a_hundredth = 100
  score.swing < most * millionths_a_hundredth + millionths_a_hundredth / 2
}

spec fn Demands.accept(self, rating: Rating) -> Bool {
  rating.reserve.tenths is some(tenths)
    and tenths >= @least_reserve
    and rating.verdict is :ran(score, _)
    and (@most_swing is not some(most) or is_shown_within(score, most))
}

fn Demands.are_met_by(self, rating: Rating) -> Bool {
  claim result == @accept(rating)

  :ran(score, _) = rating.verdict else return false
  if @most_swing is some(most) and score.swing_as_shown() > most { return false }
  rating.reserve.tenths is some(tenths) and tenths >= @least_reserve
}

// The setting that's shown for a size, by its position in the file.
pub data Row { will_do: Bool, setting: Size, rating: Rating }

// The position of the setting that `compare` would recommend from just the eligible ones.
fn recommend_among(ratings: [Rating], is_eligible: fn(Rating) -> Bool) -> Size? {
  positions =
    List.filled_by(ratings.size, index => index).filter(index => is_eligible(ratings[index]))
  positions[try best(positions.map(index => ratings[index].verdict), :both_at_speed)]
}

// Whether `compare` could recommend this one from a file with just the two.
spec fn holds_its_own(chosen: Rating, other: Rating) -> Bool {
  if other.verdict is not :ran(_, _) { return true }
  chosen.verdict is :ran(_, _) and chosen.verdict.is_as_good_as(other.verdict, :both_at_speed)
}

// Any reserve, even 0%, is more than none.
spec fn has_more_reserve(chosen: Rating, other: Rating) -> Bool {
  own = chosen.reserve.tenths else return false
  other.reserve.tenths is not some(rival) or own > rival
}

// Whether it shows the best of the settings that will do, or else of those with the most reserve.
spec fn Row.is_chosen_from(self, ratings: [Rating], demands: Demands) -> Bool {
  @setting < ratings.size
    and @rating == ratings[@setting]
    and @will_do == demands.accept(@rating)
    and every other in ratings {
      if @will_do {
        not demands.accept(other) or holds_its_own(@rating, other)
      } else {
        not demands.accept(other)
          and (has_more_reserve(@rating, other)
            or (@rating.reserve.tenths == other.reserve.tenths and holds_its_own(@rating, other)))
      }
    }
}

fn choose_setting(ratings: [Rating], demands: Demands) -> Row {
  require ratings.size > 0

  // Only a setting that ran the workshop can have a reserve.
  claim if every rating in ratings {
    rating.reserve.tenths is none or rating.verdict is :ran(_, _)
  } {
    result.is_chosen_from(ratings, demands)
  }

  if recommend_among(ratings, rating => demands.are_met_by(rating)) is some(setting) {
    return Row { will_do: true, setting, rating: ratings[setting] }
  }

  // If no setting has a reserve, this is none, and they all tie.
  most = ratings.filter_map(rating => rating.reserve.tenths).max()
  setting = recommend_among(ratings, rating => rating.reserve.tenths == most) else 0
  Row { will_do: false, setting, rating: ratings[setting] }
}

// A size as it was typed and as it's read, and the workshop that has it.
pub data Candidate { size: Text, amount: Int, workshop: Workshop }

// `file_text` has to be a valid workshop file, so that any mistake is the size's.
pub fn Candidate.read(file_text: Str, part: Part, size: Str) -> Candidate {
  amount = part.quantity.read(size)
    else fail Mistake { message: "{part.name} {size} should be {part.quantity.expectation()}" }
  resized = workshop.parse(file_text, Resizing { part, size }) catch e {
    fail Mistake { message: "with {part.name} {size}, {e.message}" }
  }

  Candidate { size, amount, workshop: resized }
}

// There's a row for each candidate. `smallest` is the first of the smallest that will do.
pub data Sizing { rows: List<Row>, smallest: Size? }

// Whether it's the first of the smallest that will do, or none because none will.
spec fn is_smallest(named: Size?, candidates: [Candidate], rows: [Row]) -> Bool {
  candidates.size <= rows.size and match named {
    none => every index in 0..candidates.size { not rows[index].will_do }
    some(at) => at < candidates.size and rows[at].will_do and every index, other in candidates {
      if rows[index].will_do {
        candidates[at].amount < other.amount
          or (candidates[at].amount == other.amount and at <= index)
      }
    }
  }
}

pub fn try_sizes(candidates: [Candidate], demands: Demands, cores: Cores) -> Sizing {
  claim result.rows.size == candidates.size
  claim every index, candidate in candidates {
    result.rows[index].is_chosen_from(reserve.rate_settings(candidate.workshop, cores), demands)
  }

  claim is_smallest(result.smallest, candidates, result.rows)

  // The engine that I'm told to build copes with my load, and with each raised load that I asked
  // for.
  claim if result.smallest is some(index) {
    spec built = candidates[index].workshop
    spec timing = built.settings[result.rows[index].setting].timing
    trial.run(built, timing).kept_turning(built)
      and reserve.coped(built, trial.run(built, timing))
      and every tenths in 1..=demands.least_reserve { reserve.copes_at(built, timing, tenths) }
  }

  rows = parallel.map(candidates, candidate => {
    choose_setting(reserve.rate_settings(candidate.workshop, cores), demands)
  })

  var smallest: Size? = none
  for index, candidate in candidates {
    invariant is_smallest(smallest, candidates[..index], rows)

    if not rows[index].will_do { continue }
    if smallest is some(leader) and candidates[leader].amount <= candidate.amount { continue }
    smallest = index
  }

  Sizing { rows, smallest }
}
