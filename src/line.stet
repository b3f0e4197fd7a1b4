// One line of a workshop file: words, such as `machine saw`, and settings, such as `grip=3N`. Each
// is removed as it's read, so whatever is left at the end is a mistake.
import ./quantity { Quantity }

pub data Mistake { message: Text }

pub type Line { words: Deque<Text>, settings: Map<Text, Text> }

pub fn Line.parse(text: Str) -> Line {
  var line = Line { words: Deque(), settings: Map() }
  (content, _) = text.cut('#')
  for word in content.words() {
    if word.char_list().any(char => char.is_unsafe_to_print()) {
      fail Mistake { message: "there's a control character in it" }
    }

    (key, rest) = word.cut('=')
    if rest is some(value) {
      if line.settings.has(key) { fail Mistake { message: "{key}= is given twice" } }
      line.settings[key] = value
    } else {
      line.words.push_back(word)
    }
  }

  line
}

pub fn Line.set(edit self, key: Str, value: Str) { @settings[key] = value }

pub fn Line.word(edit self) -> Text? { @words.pop_front() }

pub fn Line.text(edit self, key: Str) -> Text? { @settings.swap_remove(key) }

pub fn Line.optional(edit self, key: Str, quantity: Quantity) -> Int? {
  text = try @text(key)
  amount = quantity.read(text)
    else fail Mistake { message: "{key}={text} should be {quantity.expectation()}" }
  amount
}

pub fn Line.required(edit self, key: Str, quantity: Quantity) -> Int {
  @optional(key, quantity) else fail Mistake { message: "{key}= is missing" }
}

pub fn Line.check_all_read(self) {
  if @words.first() is some(word) { fail Mistake { message: "\"{word}\" doesn't belong here" } }
  for key, _ in @settings { fail Mistake { message: "{key}= doesn't belong here" } }
}

test "a line gives up its words and settings, and ignores a comment" {
  var line = Line.parse("  machine\tgrip=3N saw # mass=1g")
  expect line.word() == "machine"
  expect line.check_all_read() fails Mistake { message: "\"saw\" doesn't belong here" }
  expect line.word() == "saw"
  expect line.check_all_read() fails Mistake { message: "grip= doesn't belong here" }
  expect line.required("grip", :grip) == 3000
  expect line.required("mass", :machine_mass) fails Mistake { message: "mass= is missing" }
  line.check_all_read()
}

expect Line.parse("a=1 a=2") fails Mistake { message: "a= is given twice" }
expect Line.parse("valve \u{1b}[2J") fails Mistake { .. }
