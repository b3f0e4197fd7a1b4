import ./helpers { bench }
import ./reserve { Reserve }

fn ran(tenths: Tenths?, swing: Size, water_per_turn: Size, is_slow: Bool = false) -> Rating {
  Rating {
    verdict: :ran(
      score: Score { swing, water_per_turn, mean_speed: 1, water_used: 1 },
      is_slow: is_slow,
    ),
    burner_needed: :watts(1),
    losing_stage: none,
    reserve: Reserve { tenths, gives_way: if is_slow { :slow } else { :short_of_steam } },
  }
}

const stalled = Rating {
  verdict: :failed(:stalled),
  burner_needed: :watts(0),
  losing_stage: none,
  reserve: Reserve { tenths: none, gives_way: :failed(:stalled) },
}

// Whether the size will do, and which setting is shown.
fn chosen(ratings: [Rating], least_reserve: Tenths, most_swing: Text? = none) -> (Bool, Size) {
  row = choose_setting(ratings, Demands.read("{10 * least_reserve}%", most_swing))
  (row.will_do, row.setting)
}

test "the best score is shown of those that will do, or else of those with the most reserve" {
  ratings = [
    stalled,
    ran(2, 100, 1),
    ran(7, 900, 9),
    ran(3, 500, 5),
    ran(7, 800, 9),
    ran(3, 500, 5),
  ]
  expect chosen(ratings, 2) == (true, 1)
  expect chosen(ratings, 3) == (true, 3)
  expect chosen(ratings, 7) == (true, 4)
  expect chosen(ratings, 8) == (false, 4)
  expect chosen(ratings, 3, most_swing: "0.01%") == (false, 4)
}

test "with no reserve, one that isn't slow is shown, then one that ran, and then the first" {
  slow = ran(none, 1, 1, is_slow: true)
  expect chosen([stalled, slow, ran(none, 900, 9)], 0) == (false, 2)
  expect chosen([stalled, slow], 0) == (false, 1)
  expect chosen([stalled, stalled], 0) == (false, 0)
}

test "swing is held to its limit as it's shown" {
  expect chosen([ran(3, 50_049, 1)], 3, most_swing: "5%").0
  expect not chosen([ran(3, 50_050, 1)], 3, most_swing: "5%").0
  expect not chosen([ran(3, 49_950, 1)], 3, most_swing: "4.999999%").0
}

// The position of the smallest of these sizes, each of which is given a workshop that will do or
// not.
fn smallest_of(sizes: [(Int, Bool)]) -> Size? {
  candidates = sizes.map(((amount, will_do)) => Candidate {
    size: "{amount}",
    amount,
    workshop: workshop.parse(if will_do { bench } else { bench.replace("200W", "1W") }),
  })

  try_sizes(candidates, Demands { least_reserve: 0, most_swing: none }, 1).smallest
}

test "the smallest size that will do is found in any order, and a tie goes to the first" {
  expect smallest_of([(9, true), (5, false), (7, true), (8, false), (7, true)]) == 2
  expect smallest_of([(5, false), (9, false)]) is none
}
