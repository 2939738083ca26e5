// These tests run the real main on a simulated machine.
import server/scenarios { CommandResult, run_command }
import ./end_to_end/days { FewHolds, FewLines, FewTakes }
import ./end_to_end/disk { all_files }

pub fn with_tool(steps: fn()) { scenarios.run(main, autostart: false, steps) }

// Runs a command that has to succeed, and returns what it printed.
pub fn cuts(arguments: Str) -> Text {
  outcome = run_command("shoot {arguments}")
  expect outcome.exit_code == 0
  outcome.stdout
}

pub fn expect_failure(arguments: Str, exit_code: Int, message: Str) {
  expect run_command("shoot {arguments}")
    == CommandResult { exit_code, stderr: "cuts: {message}\n" }
}

pub fn log_the_same_cup(scene: Str) {
  for take_name in [1, 2] { _ = cuts("log '{scene}' {take_name} 1 cup=left") }
}

pub fn log_two_takes() {
  _ = cuts("log 12 1 1 cup=left key=right")
  _ = cuts("log 12 2 1 cup=right key=right")
  _ = cuts("correct 12 2 1 cup=left")
}

// Each kind of command, on this scene. They all succeed if they're run in order on an empty scene,
// and so does any one of them after `log_the_same_cup`.
pub fn every_command(scene: Str) -> List<Text> {
  [
    "log '{scene}' 1 1 cup=left key=left",
    "log '{scene}' 2 1 cup=left key=left",
    "show '{scene}'",
    "show '{scene}' 1",
    "compare '{scene}' 1 2",
    "route '{scene}' 1 1 2 5",
    "correct '{scene}' 1 1 cup=both",
    "shot '{scene}' 1 1 6",
    "retract '{scene}' 1 1 cup",
    "rename '{scene}' cup mug",
  ]
}

test "entries are confirmed, and shown in order" with scenarios {
  with_tool(() => {
    expect cuts("log 12A 10 4 Key=right 'cup=on:Side Table'") == """
      logged scene 12a, take 10, line 4: key=right
      logged scene 12a, take 10, line 4: cup=on:side table

      """
    _ = cuts("log 12a 10 2 key=both")
    _ = cuts("log 12a 9 7 key=left")
    _ = cuts("log 13 9 1 hat=left")

    expect cuts("show 12a") == """
      take  line  prop  hold
      9     7     key   left
      10    2     key   both
      10    4     cup   on:side table
      10    4     key   right

      """
    expect cuts("show 12a 9") == "take  line  prop  hold\n9     7     key   left\n"
  })
}

test "lines are shown and compared in order, however high they are" with scenarios {
  with_tool(() => {
    for line in [9223372036854775807, 4294967296, 256, 99] { _ = cuts("log 12 1 {line} cup=left") }
    _ = cuts("log 12 2 4294967296 cup=left")
    _ = cuts("correct 12 1 9223372036854775807 cup=both")
    expect cuts("show 12 1") == """
      take  line                 prop  hold
      1     99                   cup   left
      1     256                  cup   left
      1     4294967296           cup   left
      1     9223372036854775807  cup   both

      """
    expect cuts("compare 12 1 2") == """
      1-98                            differ  cup (not logged / not logged)
      99-4294967295                   differ  cup (left / not logged)
      4294967296-9223372036854775806  match
      9223372036854775807             differ  cup (both / left)

      """
  })
}

test "only a scene's first entry says that its log is new" with scenarios {
  with_tool(() => {
    expect run_command("shoot log 12 1 1 cup=left").stderr
      == "journal: scene-12 wasn't in shoot, so a new empty one was created there\n"
    expect run_command("shoot log 12 1 2 cup=left").stderr == ""
    expect run_command("shoot show 12").stderr == ""
  })
}

test "log doesn't overwrite an entry, or save part of a command" with scenarios {
  with_tool(() => {
    _ = cuts("log 12 1 3 cup=left")
    _ = cuts("log 12 1 3 cup=left")
    expect_failure(
      "log 12 1 3 key=left cup=right",
      1,
      "nothing was saved. In take 1, line 3: cup is already left. To change it, use correct",
    )
    expect cuts("show 12") == "take  line  prop  hold\n1     3     cup   left\n"
  })
}

test "mistyped operands are refused" with scenarios {
  with_tool(() => {
    for typed in ["cup=lfet", "cup", "cup=on:"] {
      expect_failure(
        "log 12 1 3 {typed}",
        2,
        "\"{typed}\" should be PROP=left, PROP=right, PROP=both or PROP=on:SURFACE",
      )
    }

    expect_failure("log 12 1 3 cup=left Cup=right", 2, "cup is named twice")
    expect_failure(
      "log 12 ' ' 3 cup=left",
      2,
      "a take's name can't be blank or have control characters",
    )
    for rest in ["0 cup=left", "-1 cup=left", "9223372036854775808 cup=left", "x cup=left", "3"] {
      expect run_command("shoot log 12 1 {rest}").exit_code == 2
    }

    expect_failure("show 12", 1, "nothing is logged for scene 12")
  })
}

fn expect_run_on(arguments: Str, entry: Str) {
  expect_failure(
    arguments,
    2,
    "in \"{entry}\", a surface can't have = or end in a comma. Separate entries with spaces",
  )
}

test "a comma between two entries is a mistyped command" with scenarios {
  with_tool(() => {
    _ = cuts("log 12 1 1 hat=left key=left")
    before = cuts("show 12")
    for start in ["log 12 1 3", "correct 12 1 1"] {
      expect_run_on("{start} hat=on:desk,key=right", "hat=on:desk,key=right")
      expect_run_on("{start} hat=on:desk, key=right", "hat=on:desk,")
      expect_run_on("{start} key=right 'hat=on:Desk, '", "hat=on:Desk, ")
    }

    expect cuts("show 12") == before
  })
}

// What might be typed between two entries. The quotes make them one operand with a space in it.
const separators: List<Text> = [
  " ",
  ",",
  ", ",
  "', '",
  "' '",
  " , ",
  ",, ",
  ";",
  "/",
  "\u{3001}",
  "",
]

test "entries that are typed together are each saved as they were meant, or else none is"
    with scenarios {
  (verb, separator) = (each("log", "correct"), each(separators))
  (hat, key) = (each("left", "on:desk", "on:desk,top"), each("right", "on:bar"))
  with_tool(() => {
    _ = cuts("log 12 1 1 hat=both key=both")
    before = cuts("show 12")
    line = if verb == "log" { 3 } else { 1 }
    outcome = run_command("shoot {verb} 12 1 {line} hat={hat}{separator}key={key}")
    if separator != " " and outcome.exit_code == 2 {
      expect outcome.stdout == "" and cuts("show 12") == before
      return
    }

    rows = cuts("show 12").lines().map(row => row.words().list().join(" "))
    expect outcome.exit_code == 0
    expect rows.has("1 {line} hat {hat}") and rows.has("1 {line} key {key}")
  })
}

test "any other comma is part of a surface's name" with scenarios {
  surface = each("desk, top drawer", "desk,top", ",desk", "desk,,2")
  with_tool(() => {
    expect cuts("log 12 1 3 'hat=on:{surface}'")
      == "logged scene 12, take 1, line 3: hat=on:{surface}\n"
    expect cuts("correct 12 1 3 'hat=on:a {surface}'")
      == "corrected scene 12, take 1, line 3: hat=on:a {surface}\n"
  })
}

fn invisible(kind: Str, code: Str) -> Text {
  "a {kind}'s name can't have the invisible character {code}. Type the name again, without pasting"
}

const invisible_characters: List<(Text, Text)> = [
  ("\u{ad}", "U+00AD"),
  ("\u{200b}", "U+200B"),
  ("\u{2060}", "U+2060"),
  ("\u{feff}", "U+FEFF"),
]

test "no command brings in a name with one of the four invisible characters" with scenarios {
  (character, code) = each(invisible_characters)
  name = each("*cup", "c*up", "Caf\u{e9}*", "*", " * ").replace("*", character)
  with_tool(() => {
    _ = cuts("log 12 1 1 cup=left key=left")
    before = all_files()
    for (command, kind) in [
      ("log '{name}' 1 2 cup=left", "scene"),
      ("log 12 '{name}' 2 cup=left", "take"),
      ("log 12 1 2 key=left '{name}=left'", "prop"),
      ("log 12 1 2 key=left 'cup=on:{name}'", "surface"),
      ("correct 12 1 1 key=both 'cup=on:{name}'", "surface"),
      ("rename 12 cup '{name}'", "prop"),
    ] {
      expect_failure(command, 2, invisible(kind, code))
      expect all_files() == before
    }
  })
}

test "other invisible characters are part of a name" with scenarios {
  name = "a{each("\u{200c}", "\u{200d}", "\u{2061}", "\u{fe0f}")}b"
  with_tool(() => {
    expect cuts("log {name} {name} 1 {name}=on:{name}")
      == "logged scene {name}, take {name}, line 1: {name}=on:{name}\n"
    expect_failure("show ab", 1, "nothing is logged for scene ab")
  })
}

test "the latest correction wins, and a retracted entry is gone" with scenarios {
  with_tool(() => {
    _ = cuts("log 12 1 3 cup=left key=left")
    _ = cuts("correct 12 1 3 cup=right")
    expect cuts("correct 12 1 3 cup=both") == "corrected scene 12, take 1, line 3: cup=both\n"
    expect cuts("retract 12 1 3 key") == "retracted scene 12, take 1, line 3: key\n"
    expect cuts("show 12") == "take  line  prop  hold\n1     3     cup   both\n"
  })
}

test "only an entry that's there can be corrected or retracted" with scenarios {
  with_tool(() => {
    _ = cuts("log 12 1 3 cup=left")
    for command in ["correct 12 1 4 cup=right", "retract 12 1 4 cup"] {
      expect_failure(
        command,
        1,
        "nothing was saved. In take 1, line 4: cup has no entry on that line",
      )
    }

    expect cuts("show 12") == "take  line  prop  hold\n1     3     cup   left\n"
  })
}

test "a retraction that's given PROP=HOLD doesn't say that the entry is gone" with scenarios {
  with_tool(() => {
    _ = cuts("log 12 1 3 cup=left")
    expect_failure("retract 12 1 3 cup=left", 2, "\"cup=left\" should be just a prop, with no =")
    expect cuts("show 12") == "take  line  prop  hold\n1     3     cup   left\n"
  })
}

test "whatever retract takes for a prop can be logged, and then retracted" with scenarios {
  pieces: List<Text> = ["", "cup", "=", "=left", "=on:bar", ":", ",", " "]
  typed = "{each(pieces)}{each(pieces)}{each(pieces)}"
  with_tool(() => {
    retraction = "retract 12 1 3 '{typed}'"
    exit_code = run_command("shoot {retraction}").exit_code
    if exit_code == 2 { return }

    expect exit_code == 1
    _ = cuts("log 12 1 3 '{typed}=left'")
    _ = cuts(retraction)
    expect_failure("show 12", 1, "nothing is logged for scene 12")
  })
}

test "compare lists the matching spans, and follows a correction" with scenarios {
  with_tool(() => {
    _ = cuts("log 12 1 1 cup=left letter=on:desk")
    _ = cuts("log 12 1 5 cup=right")
    _ = cuts("log 12 1 9 letter=both")
    _ = cuts("log 12 2 1 cup=left letter=on:desk")
    _ = cuts("log 12 2 7 cup=right")
    _ = cuts("log 12 2 9 letter=left")
    _ = cuts("log 12 2 10 letter=both")
    expect cuts("compare 12 1 2") == """
      1-4     match
      5-6     differ  cup (right / left)
      7-8     match
      9       differ  letter (both / left)
      10-end  match

      """
    _ = cuts("correct 12 2 9 letter=both")
    expect cuts("compare 12 2 1") == """
      1-4    match
      5-6    differ  cup (left / right)
      7-end  match

      """
  })
}

test "compare names every prop that differs or isn't logged yet" with scenarios {
  with_tool(() => {
    _ = cuts("log 12 1 2 key=on:bar cup=left")
    _ = cuts("log 12 2 3 key=on:sill cup=left")
    expect cuts("compare 12 1 2") == """
      1      differ  cup (not logged / not logged), key (not logged / not logged)
      2      differ  cup (left / not logged), key (on:bar / not logged)
      3-end  differ  key (on:bar / on:sill)

      """
  })
}

test "a prop that hasn't come in yet doesn't hide a match, and gets a note" with scenarios {
  with_tool(() => {
    for take_name in [1, 2] {
      _ = cuts("log 12 {take_name} 1 cup=left")
      _ = cuts("log 12 {take_name} 18 letter=right")
    }

    expect cuts("compare 12 1 2") == """
      1-end  match
      note: letter is not logged in either take before line 18

      """
  })
}

test "a prop is left out only after the first entry, and until either take logs it" with scenarios {
  with_tool(() => {
    for take_name in [1, 2] {
      _ = cuts("log 12 {take_name} 3 cup=left")
      _ = cuts("log 12 {take_name} 8 letter=right")
    }

    _ = cuts("log 12 5 1 mgu=right")
    expect_run_on("log 12 1 5 cup=right hat=on:desk,key=right", "hat=on:desk,key=right")
    expect cuts("compare 12 1 2") == """
      1-2    differ  cup (not logged / not logged), letter (not logged / not logged), mgu (not logged / not logged)
      3-end  match
      note: letter is not logged in either take before line 8
      note: mgu is not logged in either take

      """
    expect cuts("compare 12 1 5") == """
      1-2    differ  mgu (not logged / right)
      3-7    differ  cup (left / not logged), mgu (not logged / right)
      8-end  differ  cup (left / not logged), letter (right / not logged), mgu (not logged / right)
      note: cup is not logged in either take before line 3
      note: letter is not logged in either take before line 8

      """
  })
}

test "compare refuses a scene or a take that has no entries" with scenarios {
  with_tool(() => {
    _ = cuts("log 12 1 1 cup=left")
    expect cuts("compare 12 1 1") == "1-end  match\n"
    expect_failure("compare 12 1 2", 1, "nothing is logged for scene 12, take 2")
    expect_failure("compare 12 3 1", 1, "nothing is logged for scene 12, take 3")
    expect_failure("compare 13 1 2", 1, "nothing is logged for scene 13")
  })
}

fn log_a_pickup() {
  _ = cuts("log 12 1 1 cup=left")
  _ = cuts("log 12 2 1 cup=left")
  _ = cuts("log 12 2 9 cup=right letter=both")
  _ = cuts("log 12 3 15 cup=right letter=both")
  expect cuts("shot 12 1 1 6") == "shot scene 12, take 1: 1-6\n"
}

test "a take that broke off can't be logged or matched past its range" with scenarios {
  with_tool(() => {
    log_a_pickup()
    expect_failure(
      "log 12 1 9 cup=right letter=both",
      1,
      "nothing was saved. In take 1, line 9 is outside the take's range, 1-6",
    )
    expect cuts("compare 12 1 2") == """
      1-6    match
      7-end  unshot  take 1
      note: letter is not logged in either take before line 9

      """
    expect cuts("shot 12 3 15 20") == "shot scene 12, take 3: 15-20\n"
    expect cuts("compare 12 3 1") == """
      1-6     unshot  take 3
      7-14    unshot  take 3, take 1
      15-20   unshot  take 1
      21-end  unshot  take 3, take 1

      """
  })
}

test "show confirms the range of each take that it lists, after its table" with scenarios {
  with_tool(() => {
    for take_name in [10, 9, 8, 7] { _ = cuts("log 12 {take_name} 5 cup=left") }
    expect cuts("shot 12 10 5 5") == "shot scene 12, take 10: 5\n"
    expect cuts("shot 12 9 2 End") == "shot scene 12, take 9: 2-end\n"
    _ = cuts("shot 12 8 2 6")
    expect cuts("shot 12 8 1 end") == "shot scene 12, take 8: 1-end\n"
    _ = cuts("shot 12 7 2 6")
    _ = cuts("retract 12 7 5 cup")
    expect cuts("show 12") == """
      take  line  prop  hold
      8     5     cup   left
      9     5     cup   left
      10    5     cup   left
      shot scene 12, take 9: 2-end
      shot scene 12, take 10: 5

      """
    expect cuts("show 12 10")
      == "take  line  prop  hold\n10    5     cup   left\nshot scene 12, take 10: 5\n"
    expect_failure("show 12 7", 1, "nothing is logged for scene 12, take 7")
    expect_failure("compare 12 8 7", 1, "nothing is logged for scene 12, take 7")
  })
}

test "a shot that's mistyped or refused changes nothing" with scenarios {
  with_tool(() => {
    log_a_pickup()
    before = all_files()
    expect_failure("shot 12 1 6 5", 2, "line 5 is before line 6. Give the earlier line first")
    for last in ["0", "-1", "ned", "1-6", "9223372036854775808"] {
      expect_failure("shot 12 1 1 {last}", 2, "\"{last}\" should be a line from 1, or end")
    }

    for rest in ["0 6", "end end", "1"] {
      expect run_command("shoot shot 12 1 {rest}").exit_code == 2
    }

    expect_failure(
      "shot 12 2 2 8",
      1,
      "nothing was saved. In take 2, line 1 has an entry, which would be outside 2-8",
    )
    for command in ["shot 12 4 1 6", "shot 12 4 1 end", "shot 21 4 1 6"] {
      expect_failure(
        command,
        1,
        "nothing was saved. In take 4, nothing is logged yet. Log an entry first",
      )
    }

    expect all_files() == before
  })
}

test "a route crosses from a take that broke off to its pickup, and writes nothing" with scenarios {
  with_tool(() => {
    log_a_pickup()
    before = all_files()
    expect cuts("route 12 1 2 3 20") == """
      2-6    take 1 to take 2
      15-20  take 2 to take 3
      note: letter is not checked from take 1 to take 2

      """
    expect cuts("route 12 3 15 2 15") == "15  take 3 to take 2\n"
    expect cuts("route 12 2 1 3 9223372036854775807") == "15-end  take 2 to take 3\n"
    expect cuts("route 12 1 2 1 6") == "no cut is needed\n"
    expect all_files() == before
  })
}

test "a route's notes go by row and then by name, for the row's own lines" with scenarios {
  with_tool(() => {
    log_a_pickup()
    _ = cuts("log 12 4 1 mug=left bag=left")
    for place in ["1 4", "2 4", "3 15"] { _ = cuts("log 12 {place} hat=left") }
    expect cuts("route 12 1 3 3 15") == """
      3-6  take 1 to take 2
      15   take 2 to take 3
      note: bag is not checked from take 1 to take 2
      note: hat is not checked from take 1 to take 2
      note: letter is not checked from take 1 to take 2
      note: mug is not checked from take 1 to take 2
      note: bag is not checked from take 2 to take 3
      note: mug is not checked from take 2 to take 3

      """
    expect not cuts("route 12 1 4 3 15").contains("hat")
  })
}

test "route says why it has no answer" with scenarios {
  with_tool(() => {
    log_a_pickup()
    expect_failure("route 12 4 9 4 8", 2, "line 8 is before line 9. Give the earlier line first")
    expect run_command("shoot route 12 1 2 3 end").exit_code == 2
    expect_failure("route 13 1 2 3 20", 1, "nothing is logged for scene 13")
    for rest in ["4 2 3 20", "1 7 4 20", "4 2 4 20"] {
      expect_failure("route 12 {rest}", 1, "nothing is logged for scene 12, take 4")
    }

    for rest in ["1 7 3 20", "2 1 1 7", "1 2 1 7"] {
      expect_failure("route 12 {rest}", 1, "in take 1, line 7 is outside the take's range, 1-6")
    }

    expect_failure(
      "route 12 1 2 3 14",
      1,
      "there's no route from take 1, line 2 to take 3, line 14",
    )
  })
}

test "a mistyped prop is renamed in every take, and a surface of that name isn't" with scenarios {
  with_tool(() => {
    _ = cuts("log 12 1 1 mug=left key=on:mgu")
    _ = cuts("log 12 1 5 mgu=right")
    _ = cuts("log 12 2 1 mgu=left key=on:mgu")
    expect cuts("rename 12 MGU mug") == """
      renamed scene 12: mgu to mug, 2 entries
      note: mug was already tracked, so the two are now one prop
      note: take 1, line 5 was mgu=right
      note: take 2, line 1 was mgu=left

      """
    expect cuts("compare 12 1 2") == "1-4    match\n5-end  differ  mug (right / left)\n"
    expect cuts("route 12 1 1 2 9") == "1-4  take 1 to take 2\n"
    expect_failure(
      "rename 12 mgu mug",
      1,
      "nothing was saved. In this scene, nothing is logged for mgu",
    )
    expect_failure("rename 12 mug Mug", 2, "the old and new names are both mug")
    expect cuts("show 12") == """
      take  line  prop  hold
      1     1     key   on:mgu
      1     1     mug   left
      1     5     mug   right
      2     1     key   on:mgu
      2     1     mug   left

      """
  })
}

test "a rename leaves ranges and other scenes alone, and frees the old name" with scenarios {
  with_tool(() => {
    for scene in [12, 13] { _ = cuts("log {scene} 1 2 cup=left") }
    _ = cuts("shot 12 1 2 6")
    expect cuts("rename 12 cup ' Tea  Mug'") == "renamed scene 12: cup to tea mug, 1 entry\n"
    _ = cuts("log 12 1 2 cup=right")
    expect cuts("show 12") == """
      take  line  prop     hold
      1     2     cup      right
      1     2     tea mug  left
      shot scene 12, take 1: 2-6

      """
    expect cuts("show 13") == "take  line  prop  hold\n1     2     cup   left\n"
  })
}

test "a rename that would overwrite an entry is refused whole, until the two agree" with scenarios {
  with_tool(() => {
    _ = cuts("log 12 1 1 mgu=both")
    _ = cuts("log 12 2 5 mgu=right mug=left")
    before = cuts("show 12")
    expect_failure(
      "rename 12 mgu mug",
      1,
      "nothing was saved. In take 2, line 5: mgu is right, but mug is left. "
        + "Correct or retract one of them first",
    )
    expect cuts("show 12") == before

    _ = cuts("correct 12 2 5 mug=right")
    expect cuts("rename 12 mgu mug") == """
      renamed scene 12: mgu to mug, 2 entries
      note: mug was already tracked, so the two are now one prop
      note: take 1, line 1 was mgu=both
      note: take 2, line 5 was mgu=right and mug=right

      """
    expect cuts("show 12")
      == "take  line  prop  hold\n1     1     mug   both\n2     5     mug   right\n"
  })
}

test "a rename that merges two props says so, and lists the old one's entries" with scenarios {
  with_tool(() => {
    expect cuts("log 12 10 2 cap=right cup=right")
      == "logged scene 12, take 10, line 2: cap=right\nlogged scene 12, take 10, line 2: cup=right\n"
    expect cuts("log 12 9 4 cap=on:desk") == "logged scene 12, take 9, line 4: cap=on:desk\n"
    expect_failure("log 12 9\u{200b} 5 cap=left", 2, invisible("take", "U+200B"))
    expect cuts("rename 12 cap cup") == """
      renamed scene 12: cap to cup, 2 entries
      note: cup was already tracked, so the two are now one prop
      note: take 9, line 4 was cap=on:desk
      note: take 10, line 2 was cap=right and cup=right

      """
    expect cuts("rename 12 cup mug") == "renamed scene 12: cup to mug, 2 entries\n"
  })
}

test "a rename that's mistyped, or is for an unknown scene, changes nothing" with scenarios {
  with_tool(() => {
    _ = cuts("log 12 1 1 cup=left")
    before = all_files()
    for props in ["cup=left mug", "cup cup=left"] {
      expect_failure("rename 12 {props}", 2, "\"cup=left\" should be just a prop, with no =")
    }

    for props in ["' ' mug", "cup ' '"] {
      expect_failure(
        "rename 12 {props}",
        2,
        "a prop's name can't be blank or have control characters",
      )
    }

    expect run_command("shoot rename 12 cup").exit_code == 2
    expect_failure("rename 21 hat HAT", 2, "the old and new names are both hat")
    expect_failure(
      "rename 21 cup mug",
      1,
      "nothing was saved. In this scene, nothing is logged for cup",
    )
    expect all_files() == before
  })
}

test "the help lists rename" with scenarios {
  with_tool(() => { expect cuts("--help").contains("rename SCENE OLD NEW") })
}

// Undoes a rename of cap to cup, as README.md says to, from nothing but what it printed.
fn undo_rename(printed: Str) {
  if printed.lines().size == 1 {
    _ = cuts("rename 12 cup cap")
    return
  }

  for note in printed.lines()[2..] {
    (take_name, some(rest)) =
      note.trim_prefix("note: take ").cut_text(", line ") else panic("{note}")
    (line, some(entries)) = rest.cut_text(" was ") else panic("{note}")
    (caps, cups) = entries.cut_text(" and ")
    _ = cuts("log 12 '{take_name}' {line} '{caps}'")
    if cups is none { _ = cuts("retract 12 '{take_name}' {line} cup") }
  }
}

// Which of the two props have an entry on a line. They agree there, or the rename would be refused.
type Logged = cap | cup | both | cup_retracted
type Places = List<(FewTakes, FewLines, Logged, FewHolds)> where it.size <= 12

test "what a rename prints is enough to put both props back as they were" (places: Places)
    with scenarios {
  with_tool(() => {
    _ = cuts("log 12 2 5 cap=left key=left")
    by_place = Map.of(places, ((in_take, line, logged, hold)) => ((in_take, line), (logged, hold)))
    for (in_take, line), (logged, hold) in by_place {
      place = "12 '{in_take.text}' {line.number}"
      if logged is :cap | :both { _ = cuts("log {place} 'cap={hold.text}'") }
      if logged is not :cap { _ = cuts("log {place} 'cup={hold.text}'") }
      if logged is :cup_retracted { _ = cuts("retract {place} cup") }
    }

    before = cuts("show 12")
    undo_rename(cuts("rename 12 cap cup"))
    expect cuts("show 12") == before
  })
}

test "correcting a mistyped scene doesn't create it" with scenarios {
  with_tool(() => {
    expect_failure(
      "correct 21 1 1 cup=left",
      1,
      "nothing was saved. In take 1, line 1: cup has no entry on that line",
    )
    expect all_files().is_empty()
  })
}

test "a scene can be started after one whose name adds a tilde to it" with scenarios {
  with_tool(() => {
    _ = cuts("log '12~' 1 1 cup=left")
    expect cuts("log 12 1 1 cup=right") == "logged scene 12, take 1, line 1: cup=right\n"
  })
}

const name_too_long =
  "a scene's name is too long for a file name. Use a shorter one, such as its number"

// Each of these, with the bytes that it takes up in a file name.
const letters: List<(Text, Int)> = [("a", 1), ("/", 3), ("~", 3), ("\u{43a}", 6), ("\u{53a8}", 9)]

test "each command takes a scene's name of up to 246 bytes, and calls a longer one mistyped"
    with scenarios {
  (letter, letter_size) = each(letters)
  size = each(245, 246, 247, 248, 1000)
  scene = letter.repeat(size / letter_size) + "a".repeat(size % letter_size)
  with_tool(() => {
    log_two_takes()
    for command in every_command(scene) {
      if size <= 246 { _ = cuts(command) } else { expect_failure(command, 2, name_too_long) }
    }
  })
}
