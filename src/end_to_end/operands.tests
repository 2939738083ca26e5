// What can be typed as a name, a line or an entry, and what's a mistyped command.
import server/scenarios { run_command }
import ../main {
  cuts, every_command, expect_failure, expect_run_on, invisible, log_two_takes, with_tool,
}
import ./disk { all_files }

fn blank(kind: Str) -> Text { "a {kind}'s name can't be blank or have control characters" }

test "mistyped operands are refused" with scenarios {
  with_tool(() => {
    for typed in ["cup=lfet", "cup", "cup=on:"] {
      expect_failure(
        "log 12 1 3 {typed}",
        2,
        "\"{typed}\" should be PROP=left, PROP=right, PROP=both or PROP=on:SURFACE",
      )
    }

    expect_failure("log 12 1 3 cup=left Cup=right", 2, "cup is named twice")
    expect_failure("log 12 ' ' 3 cup=left", 2, blank("take"))
    for rest in ["0 cup=left", "-1 cup=left", "9223372036854775808 cup=left", "x cup=left", "3"] {
      expect run_command("shoot log 12 1 {rest}").exit_code == 2
    }

    expect_failure("show 12", 1, "nothing is logged for scene 12")
  })
}

test "of two mistakes in a command, it's always the same one that's reported" with scenarios {
  backward = "line 5 is before line 6. Give the earlier line first"
  with_tool(() => {
    for verb in ["log", "correct"] {
      expect_failure("{verb} ' ' ' ' 1 cup", 2, blank("take"))
      expect_failure("{verb} ' ' 1 1 =left cup=on:a,", 2, blank("prop"))
      expect_run_on("{verb} ' ' 1 1 =on:a, cup", "=on:a,")
      expect_run_on("{verb} 12 1 1 key=on:a\u{ad} cup=on:a,", "cup=on:a,")
      expect_failure("{verb} ' ' 1 1 cup=on:a\u{ad}", 2, blank("scene"))
    }

    for (command, message) in [
      ("log 12\u{ad} 1\u{200b} 1 cup\u{2060}=on:a\u{feff}", invisible("scene", "U+00AD")),
      ("log 12 1\u{200b} 1 cup\u{2060}=on:a\u{feff}", invisible("take", "U+200B")),
      ("log 12 1 1 cup\u{2060}=on:a\u{feff}", invisible("prop", "U+2060")),
      ("log {"a".repeat(247)} 1 1 cup=on:a\u{feff}", invisible("surface", "U+FEFF")),
      ("retract ' ' ' ' 1 ' '", blank("take")),
      ("retract ' ' 1 1 ' '", blank("prop")),
      ("rename ' ' ' ' ' '", blank("scene")),
      ("rename 12 ' ' cup\u{ad}", blank("prop")),
      ("rename 12 cup\u{ad} cup\u{ad}", invisible("prop", "U+00AD")),
      ("shot ' ' ' ' 6 5", blank("scene")),
      ("shot 12 ' ' 6 5", blank("take")),
      ("show ' ' ' '", blank("take")),
      ("compare ' ' 1 ' '", blank("take")),
      ("route ' ' 1 6 ' ' 5", blank("take")),
      ("route ' ' 1 6 2 5", backward),
    ] {
      expect_failure(command, 2, message)
    }
  })
}

test "a comma between two entries is a mistyped command" with scenarios {
  with_tool(() => {
    _ = cuts("log 12 1 1 hat=left key=left")
    before = cuts("show 12")
    for start in ["log 12 1 3", "correct 12 1 1"] {
      expect_run_on("{start} hat=on:desk,key=right", "hat=on:desk,key=right")
      expect_run_on("{start} hat=on:desk, key=right", "hat=on:desk,")
      expect_run_on("{start} key=right 'hat=on:Desk, '", "hat=on:Desk, ")
    }

    expect cuts("show 12") == before
  })
}

// What might be typed between two entries. The quotes make them one operand with a space in it.
const separators: List<Text> = [
  " ",
  ",",
  ", ",
  "', '",
  "' '",
  " , ",
  ",, ",
  ";",
  "/",
  "\u{3001}",
  "",
]

test "entries that are typed together are each saved as they were meant, or else none is"
    with scenarios {
  (verb, separator) = (each("log", "correct"), each(separators))
  (hat, key) = (each("left", "on:desk", "on:desk,top"), each("right", "on:bar"))
  with_tool(() => {
    _ = cuts("log 12 1 1 hat=both key=both")
    before = cuts("show 12")
    line = if verb == "log" { 3 } else { 1 }
    outcome = run_command("shoot {verb} 12 1 {line} hat={hat}{separator}key={key}")
    if separator != " " and outcome.exit_code == 2 {
      expect outcome.stdout == "" and cuts("show 12") == before
      return
    }

    rows = cuts("show 12").lines().map(row => row.words().list().join(" "))
    expect outcome.exit_code == 0
    expect rows.has("1 {line} hat {hat}") and rows.has("1 {line} key {key}")
  })
}

test "any other comma is part of a surface's name" with scenarios {
  surface = each("desk, top drawer", "desk,top", ",desk", "desk,,2")
  with_tool(() => {
    expect cuts("log 12 1 3 'hat=on:{surface}'")
      == "logged scene 12, take 1, line 3: hat=on:{surface}\n"
    expect cuts("correct 12 1 3 'hat=on:a {surface}'")
      == "corrected scene 12, take 1, line 3: hat=on:a {surface}\n"
  })
}

const invisible_characters: List<(Text, Text)> = [
  ("\u{ad}", "U+00AD"),
  ("\u{200b}", "U+200B"),
  ("\u{2060}", "U+2060"),
  ("\u{feff}", "U+FEFF"),
]

test "no command brings in a name with one of the four invisible characters" with scenarios {
  (character, code) = each(invisible_characters)
  name = each("*cup", "c*up", "Caf\u{e9}*", "*", " * ").replace("*", character)
  with_tool(() => {
    _ = cuts("log 12 1 1 cup=left key=left")
    before = all_files()
    for (command, kind) in [
      ("log '{name}' 1 2 cup=left", "scene"),
      ("log 12 '{name}' 2 cup=left", "take"),
      ("log 12 1 2 key=left '{name}=left'", "prop"),
      ("log 12 1 2 key=left 'cup=on:{name}'", "surface"),
      ("correct 12 1 1 key=both 'cup=on:{name}'", "surface"),
      ("rename 12 cup '{name}'", "prop"),
    ] {
      expect_failure(command, 2, invisible(kind, code))
      expect all_files() == before
    }
  })
}

test "other invisible characters are part of a name" with scenarios {
  name = "a{each("\u{200c}", "\u{200d}", "\u{2061}", "\u{fe0f}")}b"
  with_tool(() => {
    expect cuts("log {name} {name} 1 {name}=on:{name}")
      == "logged scene {name}, take {name}, line 1: {name}=on:{name}\n"
    expect_failure("show ab", 1, "nothing is logged for scene ab")
  })
}

test "a retraction that's given PROP=HOLD doesn't say that the entry is gone" with scenarios {
  with_tool(() => {
    _ = cuts("log 12 1 3 cup=left")
    expect_failure("retract 12 1 3 cup=left", 2, "\"cup=left\" should be just a prop, with no =")
    expect cuts("show 12") == "take  line  prop  hold\n1     3     cup   left\n"
  })
}

test "whatever retract takes for a prop can be logged, and then retracted" with scenarios {
  pieces: List<Text> = ["", "cup", "=", "=left", "=on:bar", ":", ",", " "]
  typed = "{each(pieces)}{each(pieces)}{each(pieces)}"
  with_tool(() => {
    retraction = "retract 12 1 3 '{typed}'"
    exit_code = run_command("shoot {retraction}").exit_code
    if exit_code == 2 { return }

    expect exit_code == 1
    _ = cuts("log 12 1 3 '{typed}=left'")
    _ = cuts(retraction)
    expect_failure("show 12", 1, "nothing is logged for scene 12")
  })
}

const name_too_long =
  "a scene's name is too long for a file name. Use a shorter one, such as its number"

// Each of these, with the bytes that it takes up in a file name.
const letters: List<(Text, Int)> = [("a", 1), ("/", 3), ("~", 3), ("\u{43a}", 6), ("\u{53a8}", 9)]

test "each command takes a scene's name of up to 246 bytes, and calls a longer one mistyped"
    with scenarios {
  (letter, letter_size) = each(letters)
  size = each(245, 246, 247, 248, 1000)
  scene = letter.repeat(size / letter_size) + "a".repeat(size % letter_size)
  with_tool(() => {
    log_two_takes()
    for command in every_command(scene) {
      if size <= 246 { _ = cuts(command) } else { expect_failure(command, 2, name_too_long) }
    }
  })
}
