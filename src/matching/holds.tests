test "a name has one spelling" {
  expect Name.read(each("side table", " Side  TABLE ", "side\u{a0}table")) == "side table"
  expect Name.read("CAF\u{c9}") == Name.read("cafe\u{301}")
  expect Name.read("caf\u{e9}") != Name.read("cafe")
}

test "a blank or unprintable name is refused" {
  expect Name.read(each("", " \t", "cup\u{1b}[2J", "a\u{202e}b")) is none
}

test "a hold is a hand, both hands or a named surface" {
  expect Hold.read("left") == :left
  expect Hold.read("Right") == :right
  expect Hold.read("both") == :both
  expect Hold.read("on:Left")?.text() == "on:left"
  expect Hold.read(each("", "lfet", "table", "on", "on:", "on: ", "left:table")) is none
}

test "a hold reads back as it's printed" (typed: Text) {
  for text in [typed, "on:{typed}"] {
    if Hold.read(text) is some(hold) { expect Hold.read(hold.text()) == hold }
  }
}
