test "a name has one spelling" {
  expect Name.read(each("side table", " Side  TABLE ", "side\u{a0}table")) == "side table"
  expect Name.read("CAF\u{c9}") == Name.read("cafe\u{301}")
  expect Name.read("caf\u{e9}") != Name.read("cafe")
}

type PlainByte = u8 where '!' <= it <= '~'

// If two surfaces were read as one, a prop that's on different ones would match.
test "a name keeps every letter, digit and mark" (letters: List<PlainByte>) {
  for start in ["0", "a:b=", "a long name, such as the table by the window "] {
    typed = "{start}{letters.map(letter => "{Char(letter)}").join("")}z"
    expect Name.read(typed) == Name.of(typed.lower_ascii())
    expect Hold.read("on:{typed}")?.text() == "on:{typed.lower_ascii()}"
  }
}

test "a blank or unprintable name is refused" {
  expect Name.read(each("", " \t", "cup\u{1b}[2J", "a\u{202e}b")) is none
}

test "a hold is a hand, both hands or a named surface" {
  expect Hold.read("left") == :left
  expect Hold.read("Right") == :right
  expect Hold.read("both") == :both
  expect Hold.read("on:Left")?.text() == "on:left"
  expect Hold.read(each("", "lfet", "table", "on", "on:", "on: ", "left:table")) is none
}

test "a hold reads back as it's printed" (typed: Text) {
  for text in [typed, "on:{typed}"] {
    if Hold.read(text) is some(hold) { expect Hold.read(hold.text()) == hold }
  }
}
