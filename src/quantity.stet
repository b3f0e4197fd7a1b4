// The quantities in a workshop file, such as 12mm or 22psi, and the range that each may have.
import decimal

type Dimension =
  | length
  | mass
  | water
  | pressure
  | power
  | torque
  | force
  | speed
  | angle
  | percentage
  | time

// `size` is in micrometers, milligrams, pascals and micronewton meters, or else in thousandths.
table Unit          | suffix: Str | dimension: Dimension | size: Int {
  millimeter        | "mm"        | :length              | 1000
  inch              | "in"        | :length              | 25_400
  gram              | "g"         | :mass                | 1000
  kilogram          | "kg"        | :mass                | 1_000_000
  ounce             | "oz"        | :mass                | 28_350
  milliliter        | "ml"        | :water               | 1000
  bar               | "bar"       | :pressure            | 100_000
  psi               | "psi"       | :pressure            | 6895
  watt              | "W"         | :power               | 1000
  millinewton_meter | "mNm"       | :torque              | 1000
  ounce_inch        | "ozin"      | :torque              | 7062
  newton            | "N"         | :force               | 1000
  rpm               | "rpm"       | :speed               | 1000
  degree            | "deg"       | :angle               | 1000
  percent           | "%"         | :percentage          | 1000
  second            | "s"         | :time                | 1000
  minute            | "min"       | :time                | 60_000
}

// The ranges are what keeps the simulation's integers from overflowing, or rounding to nothing.
pub table Quantity  | dimension: Dimension | least: Str | most: Str {
  water             | :water               | "1ml"      | "20000ml"
  burner            | :power               | "0W"       | "20000W"
  pressure          | :pressure            | "0.1bar"   | "10bar"
  shell             | :mass                | "10g"      | "50kg"
  bore              | :length              | "2mm"      | "100mm"
  stroke            | :length              | "2mm"      | "150mm"
  rod               | :length              | "2mm"      | "1000mm"
  passage           | :length              | "0.2mm"    | "25mm"
  clearance         | :percentage          | "2%"       | "50%"
  condensation      | :percentage          | "0%"       | "80%"
  crank             | :angle               | "0deg"     | "360deg"
  flywheel_mass     | :mass                | "10g"      | "20kg"
  flywheel_diameter | :length              | "20mm"     | "500mm"
  torque            | :torque              | "0mNm"     | "50000mNm"
  governed_speed    | :speed               | "30rpm"    | "6000rpm"
  band              | :percentage          | "2%"       | "100%"
  pulley            | :length              | "4mm"      | "200mm"
  grip              | :force               | "0.01N"    | "1000N"
  machine_mass      | :mass                | "1g"       | "5kg"
  lead              | :angle               | "0deg"     | "45deg"
  cutoff            | :percentage          | "1%"       | "100%"
  release           | :percentage          | "50%"      | "100%"
  compression       | :percentage          | "0%"       | "50%"
  flick             | :speed               | "0rpm"     | "3000rpm"
  run_up            | :time                | "0s"       | "120min"
  stage             | :time                | "0.1s"     | "120min"
}

// A number in millionths. Any later digits are too fine to matter, and are dropped.
fn read_millionths(text: Str) -> Int? {
  written = try decimal.split(text)
  digits = written.digits()
  dropped = (-written.scale() - 6).clamp(0, digits.size)
  kept = try "0{digits[..digits.size - dropped]}".parse_digits(10)
  decimal.from_digits(if written.is_negative { -kept } else { kept }, written.scale() + dropped, 6)
}

fn Dimension.units(self) -> List<Unit> { Unit.all.filter(unit => unit.dimension == self) }

fn Dimension.read(self, text: Str) -> Int? {
  for unit in @units() {
    digits = text.strip_suffix(unit.suffix) else continue
    millionths = read_millionths(digits) else continue
    return millionths.mul_div(unit.size, 1_000_000, :half_even)
  }

  none
}

fn Quantity.limit(self, text: Str) -> Int {
  @dimension.read(text) else panic("every limit is well formed")
}

// The amount, in the sizes of the Unit table. It's none if it's malformed or out of range.
pub fn Quantity.read(self, text: Str) -> Int? {
  amount = try @dimension.read(text)
  if @limit(@least) <= amount <= @limit(@most) { amount } else { none }
}

// What `read` accepts, in words.
pub fn Quantity.expectation(self) -> Text {
  suffixes = @dimension.units().map(unit => "{unit.suffix}")
  range = "from {@least} to {@most}"
  if suffixes.size == 1 { range } else { "{range}, in {suffixes.join(" or ")}" }
}

// From 0% to 100%, in millionths of a percent. It isn't rounded, so that it can serve as a limit.
pub fn read_percentage(text: Str) -> Size? {
  millionths = try read_millionths(try text.strip_suffix(Unit.percent.suffix))
  if 0 <= millionths <= 100_000_000 { millionths } else { none }
}

expect read_percentage("4.9999%") == 4_999_900
expect Quantity.bore.read("0.4375in") == 11_112
expect Quantity.bore.read("0.3333333in") == 8467
expect Quantity.shell.read("1.5kg") == 1_500_000
expect Quantity.stage.read("2min") == 120_000
expect Quantity.bore.expectation() == "from 2mm to 100mm, in mm or in"

test "a number needs a unit of the right kind, and has to be in range" {
  text = each("", "mm", "12", "12g", "1.999mm", "100.001mm", "-12mm", "1/2in", "9000000000000in")
  expect Quantity.bore.read(text) is none
}

test "a number in range is read, however many places it has" (digits: List<u8>, size: u8) {
  whole = (2 + Int(size) % 98).zero_pad(2)
  places = digits.map(digit => "{digit % 10}").join("")
  number = each("{whole}.{places}", "0.{whole}{places}e2", "+{whole}{places}e-{places.size}")
  exact = 1000.0 * (number.to_float() else panic("it's a number"))
  micrometers = Quantity.bore.read("{number}mm")
  expect micrometers is some(found) and (F64(found) - exact).abs() <= 0.501
}

test "both ends of every range are allowed" {
  quantity = each(Quantity.all)
  expect quantity.read(each(quantity.least, quantity.most)) is not none
}
