// The simulation's integers, written in everyday units.
import ./units { Pascals, Picograms, Speed, Steps, steps_per_second }

// `factor` times a quotient, rounded to that many decimal places.
pub fn decimal(numerator: Int, denominator: Int, places: Size, factor: Int = 1) -> Text {
  scale = Int(10).pow(places)
  scaled =
    numerator.mul_div(factor * scale, denominator, :half_up) else panic("a figure fits in an Int")
  if places == 0 { return "{scaled}" }

  sign = if scaled < 0 { "-" } else { "" }
  "{sign}{scaled.abs() / scale}.{(scaled.abs() % scale).zero_pad(places)}"
}

pub fn percent(part: Int, total: Int, places: Size) -> Text {
  "{decimal(part, total, places, 100)}%"
}

pub fn rpm(speed: Speed) -> Text { decimal(speed, units.rpm(1), 0) }
pub fn seconds(steps: Steps) -> Text { decimal(steps, steps_per_second, 1) }
pub fn bar(pressure: Pascals) -> Text { decimal(pressure, 100_000, 2) }

// Twelve places are exact.
pub fn grams(mass: Picograms, places: Size) -> Text { decimal(mass, 1_000_000_000_000, places) }

// Rising numbers, with each run of them shortened, as in "0-2, 7".
pub fn runs(numbers: [Int]) -> Text {
  var parts = List<Text>(), first = 0
  for index, number in numbers {
    if numbers.get(index + 1) == number + 1 { continue }
    parts.push(if first == index { "{number}" } else { "{numbers[first]}-{number}" })
    first = index + 1
  }

  parts.join(", ")
}

expect bar(-4600) == "-0.05"
expect bar(-400) == "0.00"
expect rpm(units.rpm(10_000)) == "10000"
expect runs([0, 1, 2, 7, 358, 359]) == "0-2, 7, 358-359"

test "water is printed without loss" (mass: Size) {
  expect grams(mass, 12).replace(".", "").to_int() == mass
}

test "runs name the numbers that they were given, and no others" (is_listed: List<Bool>) {
  numbers = List.filled_by(is_listed.size, at => Int(at)).filter(at => is_listed[at])
  var named = List<Int>()
  for part in runs(numbers).replace(",", "").words() {
    ends = part.split('-').filter_map(end => end.to_int())
    for number in ends[0]..=ends[ends.size - 1] { named.push(number) }
  }

  expect named == numbers
}
