test "a prop stays where it was last put, whatever order the lines were logged in" {
  var track = Track.new()
  track.set(7, :both)
  track.set(3, :left)
  expect track.hold_at(each(1, 2)) is none
  expect track.hold_at(each(3..7)) == :left
  expect track.hold_at(each(7, 8, end_of_scene)) == :both
  expect track.logged_at(4) is none
}

type EarlyLine = Int where 1 <= it <= 6

test "a track agrees with a plain array of lines" (steps: List<(EarlyLine, Hold?)>) {
  var track = Track.new(), logged = List<Hold?>.filled(8, none)
  for (line, hold) in steps {
    track.set(line, hold)
    logged[line] = hold
  }

  var current: Hold? = none
  for line in 1..8 {
    current = logged[line] else current
    expect track.logged_at(line) == logged[line]
    expect track.hold_at(line) == current
  }
}
