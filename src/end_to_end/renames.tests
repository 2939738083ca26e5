// `rename`, and the notes that it prints when it merges two props.
import server/scenarios { run_command }
import ../main { cuts, expect_failure, invisible, with_tool }
import ./days { FewHolds, FewLines, FewTakes }
import ./disk { all_files }

test "a mistyped prop is renamed in every take, and a surface of that name isn't" with scenarios {
  with_tool(() => {
    _ = cuts("log 12 1 1 mug=left key=on:mgu")
    _ = cuts("log 12 1 5 mgu=right")
    _ = cuts("log 12 2 1 mgu=left key=on:mgu")
    expect cuts("rename 12 MGU mug") == """
      renamed scene 12: mgu to mug, 2 entries
      note: mug was already tracked, so the two are now one prop
      note: take 1, line 5 was mgu=right
      note: take 2, line 1 was mgu=left

      """
    expect cuts("compare 12 1 2") == "1-4    match\n5-end  differ  mug (right / left)\n"
    expect cuts("route 12 1 1 2 9") == "1-4  take 1 to take 2\n"
    expect_failure(
      "rename 12 mgu mug",
      1,
      "nothing was saved. In this scene, nothing is logged for mgu",
    )
    expect_failure("rename 12 mug Mug", 2, "the old and new names are both mug")
    expect cuts("show 12") == """
      take  line  prop  hold
      1     1     key   on:mgu
      1     1     mug   left
      1     5     mug   right
      2     1     key   on:mgu
      2     1     mug   left

      """
  })
}

test "a rename leaves ranges and other scenes alone, and frees the old name" with scenarios {
  with_tool(() => {
    for scene in [12, 13] { _ = cuts("log {scene} 1 2 cup=left") }
    _ = cuts("shot 12 1 2 6")
    expect cuts("rename 12 cup ' Tea  Mug'") == "renamed scene 12: cup to tea mug, 1 entry\n"
    _ = cuts("log 12 1 2 cup=right")
    expect cuts("show 12") == """
      take  line  prop     hold
      1     2     cup      right
      1     2     tea mug  left
      shot scene 12, take 1: 2-6

      """
    expect cuts("show 13") == "take  line  prop  hold\n1     2     cup   left\n"
  })
}

test "a rename that would overwrite an entry is refused whole, until the two agree" with scenarios {
  with_tool(() => {
    _ = cuts("log 12 1 1 mgu=both")
    _ = cuts("log 12 2 5 mgu=right mug=left")
    before = cuts("show 12")
    expect_failure(
      "rename 12 mgu mug",
      1,
      "nothing was saved. In take 2, line 5: mgu is right, but mug is left. "
        + "Correct or retract one of them first",
    )
    expect cuts("show 12") == before

    _ = cuts("correct 12 2 5 mug=right")
    expect cuts("rename 12 mgu mug") == """
      renamed scene 12: mgu to mug, 2 entries
      note: mug was already tracked, so the two are now one prop
      note: take 1, line 1 was mgu=both
      note: take 2, line 5 was mgu=right and mug=right

      """
    expect cuts("show 12")
      == "take  line  prop  hold\n1     1     mug   both\n2     5     mug   right\n"
  })
}

test "a rename that merges two props says so, and lists the old one's entries" with scenarios {
  with_tool(() => {
    expect cuts("log 12 10 2 cap=right cup=right")
      == "logged scene 12, take 10, line 2: cap=right\nlogged scene 12, take 10, line 2: cup=right\n"
    expect cuts("log 12 9 4 cap=on:desk") == "logged scene 12, take 9, line 4: cap=on:desk\n"
    expect_failure("log 12 9\u{200b} 5 cap=left", 2, invisible("take", "U+200B"))
    expect cuts("rename 12 cap cup") == """
      renamed scene 12: cap to cup, 2 entries
      note: cup was already tracked, so the two are now one prop
      note: take 9, line 4 was cap=on:desk
      note: take 10, line 2 was cap=right and cup=right

      """
    expect cuts("rename 12 cup mug") == "renamed scene 12: cup to mug, 2 entries\n"
  })
}

test "a rename that's mistyped, or is for an unknown scene, changes nothing" with scenarios {
  with_tool(() => {
    _ = cuts("log 12 1 1 cup=left")
    before = all_files()
    for props in ["cup=left mug", "cup cup=left"] {
      expect_failure("rename 12 {props}", 2, "\"cup=left\" should be just a prop, with no =")
    }

    for props in ["' ' mug", "cup ' '"] {
      expect_failure(
        "rename 12 {props}",
        2,
        "a prop's name can't be blank or have control characters",
      )
    }

    expect run_command("shoot rename 12 cup").exit_code == 2
    expect_failure("rename 21 hat HAT", 2, "the old and new names are both hat")
    expect_failure(
      "rename 21 cup mug",
      1,
      "nothing was saved. In this scene, nothing is logged for cup",
    )
    expect all_files() == before
  })
}

test "the help lists rename" with scenarios {
  with_tool(() => { expect cuts("--help").contains("rename SCENE OLD NEW") })
}

// Undoes a rename of cap to cup, as README.md says to, from nothing but what it printed.
fn undo_rename(printed: Str) {
  if printed.lines().size == 1 {
    _ = cuts("rename 12 cup cap")
    return
  }

  for note in printed.lines()[2..] {
    (take_name, some(rest)) =
      note.trim_prefix("note: take ").cut_text(", line ") else panic("{note}")
    (line, some(entries)) = rest.cut_text(" was ") else panic("{note}")
    (caps, cups) = entries.cut_text(" and ")
    _ = cuts("log 12 '{take_name}' {line} '{caps}'")
    if cups is none { _ = cuts("retract 12 '{take_name}' {line} cup") }
  }
}

// Which of the two props have an entry on a line. They agree there, or the rename would be refused.
type Logged = cap | cup | both | cup_retracted
type Places = List<(FewTakes, FewLines, Logged, FewHolds)> where it.size <= 12

test "what a rename prints is enough to put both props back as they were" (places: Places)
    with scenarios {
  with_tool(() => {
    _ = cuts("log 12 2 5 cap=left key=left")
    by_place = Map.of(places, ((in_take, line, logged, hold)) => ((in_take, line), (logged, hold)))
    for (in_take, line), (logged, hold) in by_place {
      place = "12 '{in_take.text}' {line.number}"
      if logged is :cap | :both { _ = cuts("log {place} 'cap={hold.text}'") }
      if logged is not :cap { _ = cuts("log {place} 'cup={hold.text}'") }
      if logged is :cup_retracted { _ = cuts("retract {place} cup") }
    }

    before = cuts("show 12")
    undo_rename(cuts("rename 12 cap cup"))
    expect cuts("show 12") == before
  })
}
