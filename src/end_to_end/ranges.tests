// `shot`, and what a take's range does to `log`, `show` and `compare`.
import server/scenarios { run_command }
import ../main { cuts, expect_failure, log_a_pickup, with_tool }
import ./disk { all_files }

test "a take that broke off can't be logged or matched past its range" with scenarios {
  with_tool(() => {
    log_a_pickup()
    expect_failure(
      "log 12 1 9 cup=right letter=both",
      1,
      "nothing was saved. In take 1, line 9 is outside the take's range, 1-6",
    )
    expect cuts("compare 12 1 2") == """
      1-6    match
      7-end  unshot  take 1
      note: letter is not logged in either take before line 9

      """
    expect cuts("shot 12 3 15 20") == "shot scene 12, take 3: 15-20\n"
    expect cuts("compare 12 3 1") == """
      1-6     unshot  take 3
      7-14    unshot  take 3, take 1
      15-20   unshot  take 1
      21-end  unshot  take 3, take 1

      """
  })
}

test "show confirms the range of each take that it lists, after its table" with scenarios {
  with_tool(() => {
    for take_name in [10, 9, 8, 7] { _ = cuts("log 12 {take_name} 5 cup=left") }
    expect cuts("shot 12 10 5 5") == "shot scene 12, take 10: 5\n"
    expect cuts("shot 12 9 2 End") == "shot scene 12, take 9: 2-end\n"
    _ = cuts("shot 12 8 2 6")
    expect cuts("shot 12 8 1 end") == "shot scene 12, take 8: 1-end\n"
    _ = cuts("shot 12 7 2 6")
    _ = cuts("retract 12 7 5 cup")
    expect cuts("show 12") == """
      take  line  prop  hold
      8     5     cup   left
      9     5     cup   left
      10    5     cup   left
      shot scene 12, take 9: 2-end
      shot scene 12, take 10: 5

      """
    expect cuts("show 12 10")
      == "take  line  prop  hold\n10    5     cup   left\nshot scene 12, take 10: 5\n"
    expect_failure("show 12 7", 1, "nothing is logged for scene 12, take 7")
    expect_failure("compare 12 8 7", 1, "nothing is logged for scene 12, take 7")
  })
}

test "a shot that's mistyped or refused changes nothing" with scenarios {
  with_tool(() => {
    log_a_pickup()
    before = all_files()
    expect_failure("shot 12 1 6 5", 2, "line 5 is before line 6. Give the earlier line first")
    for last in ["0", "-1", "ned", "1-6", "9223372036854775808"] {
      expect_failure("shot 12 1 1 {last}", 2, "\"{last}\" should be a line from 1, or end")
    }

    for rest in ["0 6", "end end", "1"] {
      expect run_command("shoot shot 12 1 {rest}").exit_code == 2
    }

    expect_failure(
      "shot 12 2 2 8",
      1,
      "nothing was saved. In take 2, line 1 has an entry, which would be outside 2-8",
    )
    for command in ["shot 12 4 1 6", "shot 12 4 1 end", "shot 21 4 1 6"] {
      expect_failure(
        command,
        1,
        "nothing was saved. In take 4, nothing is logged yet. Log an entry first",
      )
    }

    expect all_files() == before
  })
}
