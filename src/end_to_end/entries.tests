// `log`, `correct`, `retract` and `show`.
import server/scenarios { run_command }
import ../main { cuts, expect_failure, with_tool }
import ./disk { all_files }

test "entries are confirmed, and shown in order" with scenarios {
  with_tool(() => {
    expect cuts("log 12A 10 4 Key=right 'cup=on:Side Table'") == """
      logged scene 12a, take 10, line 4: key=right
      logged scene 12a, take 10, line 4: cup=on:side table

      """
    _ = cuts("log 12a 10 2 key=both")
    _ = cuts("log 12a 9 7 key=left")
    _ = cuts("log 13 9 1 hat=left")

    expect cuts("show 12a") == """
      take  line  prop  hold
      9     7     key   left
      10    2     key   both
      10    4     cup   on:side table
      10    4     key   right

      """
    expect cuts("show 12a 9") == "take  line  prop  hold\n9     7     key   left\n"
  })
}

test "lines are shown and compared in order, however high they are" with scenarios {
  with_tool(() => {
    for line in [9223372036854775807, 4294967296, 256, 99] { _ = cuts("log 12 1 {line} cup=left") }
    _ = cuts("log 12 2 4294967296 cup=left")
    _ = cuts("correct 12 1 9223372036854775807 cup=both")
    expect cuts("show 12 1") == """
      take  line                 prop  hold
      1     99                   cup   left
      1     256                  cup   left
      1     4294967296           cup   left
      1     9223372036854775807  cup   both

      """
    expect cuts("compare 12 1 2") == """
      1-98                            differ  cup (not logged / not logged)
      99-4294967295                   differ  cup (left / not logged)
      4294967296-9223372036854775806  match
      9223372036854775807             differ  cup (both / left)

      """
  })
}

test "only a scene's first entry says that its log is new" with scenarios {
  with_tool(() => {
    expect run_command("shoot log 12 1 1 cup=left").stderr
      == "journal: scene-12 wasn't in shoot, so a new empty one was created there\n"
    expect run_command("shoot log 12 1 2 cup=left").stderr == ""
    expect run_command("shoot show 12").stderr == ""
  })
}

test "log doesn't overwrite an entry, or save part of a command" with scenarios {
  with_tool(() => {
    _ = cuts("log 12 1 3 cup=left")
    _ = cuts("log 12 1 3 cup=left")
    expect_failure(
      "log 12 1 3 key=left cup=right",
      1,
      "nothing was saved. In take 1, line 3: cup is already left. To change it, use correct",
    )
    expect cuts("show 12") == "take  line  prop  hold\n1     3     cup   left\n"
  })
}

test "the latest correction wins, and a retracted entry is gone" with scenarios {
  with_tool(() => {
    _ = cuts("log 12 1 3 cup=left key=left")
    _ = cuts("correct 12 1 3 cup=right")
    expect cuts("correct 12 1 3 cup=both") == "corrected scene 12, take 1, line 3: cup=both\n"
    expect cuts("retract 12 1 3 key") == "retracted scene 12, take 1, line 3: key\n"
    expect cuts("show 12") == "take  line  prop  hold\n1     3     cup   both\n"
  })
}

test "only an entry that's there can be corrected or retracted" with scenarios {
  with_tool(() => {
    _ = cuts("log 12 1 3 cup=left")
    for command in ["correct 12 1 4 cup=right", "retract 12 1 4 cup"] {
      expect_failure(
        command,
        1,
        "nothing was saved. In take 1, line 4: cup has no entry on that line",
      )
    }

    expect cuts("show 12") == "take  line  prop  hold\n1     3     cup   left\n"
  })
}

test "correcting a mistyped scene doesn't create it" with scenarios {
  with_tool(() => {
    expect_failure(
      "correct 21 1 1 cup=left",
      1,
      "nothing was saved. In take 1, line 1: cup has no entry on that line",
    )
    expect all_files().is_empty()
  })
}

test "a scene can be started after one whose name adds a tilde to it" with scenarios {
  with_tool(() => {
    _ = cuts("log '12~' 1 1 cup=left")
    expect cuts("log 12 1 1 cup=right") == "logged scene 12, take 1, line 1: cup=right\n"
  })
}

test "one scene goes through every kind of change, and two refusals" with scenarios {
  with_tool(() => {
    expect cuts("log 12A 1 1 cup=left") == "logged scene 12a, take 1, line 1: cup=left\n"
    expect cuts("log 12a 2 1 'Letter=on:Side  Table' cup=right mug=both") == """
      logged scene 12a, take 2, line 1: letter=on:side table
      logged scene 12a, take 2, line 1: cup=right
      logged scene 12a, take 2, line 1: mug=both

      """
    expect_failure(
      "rename 12a mug cup",
      1,
      "nothing was saved. In take 2, line 1: mug is both, but cup is right. "
        + "Correct or retract one of them first",
    )
    expect_failure("route 12a 1 1 2 9", 1, "there's no route from take 1, line 1 to take 2, line 9")
    expect cuts("correct 12a 2 1 cup=left") == "corrected scene 12a, take 2, line 1: cup=left\n"
    expect cuts("retract 12a 2 1 mug") == "retracted scene 12a, take 2, line 1: mug\n"
    expect cuts("shot 12a 2 1 1") == "shot scene 12a, take 2: 1\n"
    expect cuts("show 12a 2") == """
      take  line  prop    hold
      2     1     cup     left
      2     1     letter  on:side table
      shot scene 12a, take 2: 1

      """
  })
}
