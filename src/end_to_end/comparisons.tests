// `compare`.
import server/scenarios
import ../main { cuts, expect_failure, expect_run_on, with_tool }

test "compare lists the matching spans, and follows a correction" with scenarios {
  with_tool(() => {
    _ = cuts("log 12 1 1 cup=left letter=on:desk")
    _ = cuts("log 12 1 5 cup=right")
    _ = cuts("log 12 1 9 letter=both")
    _ = cuts("log 12 2 1 cup=left letter=on:desk")
    _ = cuts("log 12 2 7 cup=right")
    _ = cuts("log 12 2 9 letter=left")
    _ = cuts("log 12 2 10 letter=both")
    expect cuts("compare 12 1 2") == """
      1-4     match
      5-6     differ  cup (right / left)
      7-8     match
      9       differ  letter (both / left)
      10-end  match

      """
    _ = cuts("correct 12 2 9 letter=both")
    expect cuts("compare 12 2 1") == """
      1-4    match
      5-6    differ  cup (left / right)
      7-end  match

      """
  })
}

test "compare names every prop that differs or isn't logged yet" with scenarios {
  with_tool(() => {
    _ = cuts("log 12 1 2 key=on:bar cup=left")
    _ = cuts("log 12 2 3 key=on:sill cup=left")
    expect cuts("compare 12 1 2") == """
      1      differ  cup (not logged / not logged), key (not logged / not logged)
      2      differ  cup (left / not logged), key (on:bar / not logged)
      3-end  differ  key (on:bar / on:sill)

      """
  })
}

test "a prop that hasn't come in yet doesn't hide a match, and gets a note" with scenarios {
  with_tool(() => {
    for take_name in [1, 2] {
      _ = cuts("log 12 {take_name} 1 cup=left")
      _ = cuts("log 12 {take_name} 18 letter=right")
    }

    expect cuts("compare 12 1 2") == """
      1-end  match
      note: letter is not logged in either take before line 18

      """
  })
}

test "a prop is left out only after the first entry, and until either take logs it" with scenarios {
  with_tool(() => {
    for take_name in [1, 2] {
      _ = cuts("log 12 {take_name} 3 cup=left")
      _ = cuts("log 12 {take_name} 8 letter=right")
    }

    _ = cuts("log 12 5 1 mgu=right")
    expect_run_on("log 12 1 5 cup=right hat=on:desk,key=right", "hat=on:desk,key=right")
    expect cuts("compare 12 1 2") == """
      1-2    differ  cup (not logged / not logged), letter (not logged / not logged), mgu (not logged / not logged)
      3-end  match
      note: letter is not logged in either take before line 8
      note: mgu is not logged in either take

      """
    expect cuts("compare 12 1 5") == """
      1-2    differ  mgu (not logged / right)
      3-7    differ  cup (left / not logged), mgu (not logged / right)
      8-end  differ  cup (left / not logged), letter (right / not logged), mgu (not logged / right)
      note: cup is not logged in either take before line 3
      note: letter is not logged in either take before line 8

      """
  })
}

test "compare refuses a scene or a take that has no entries" with scenarios {
  with_tool(() => {
    _ = cuts("log 12 1 1 cup=left")
    expect cuts("compare 12 1 1") == "1-end  match\n"
    expect_failure("compare 12 1 2", 1, "nothing is logged for scene 12, take 2")
    expect_failure("compare 12 3 1", 1, "nothing is logged for scene 12, take 3")
    expect_failure("compare 13 1 2", 1, "nothing is logged for scene 13")
  })
}
