// `route`.
import server/scenarios { run_command }
import ../main { cuts, expect_failure, log_a_pickup, with_tool }
import ./disk { all_files }

test "a route crosses from a take that broke off to its pickup, and writes nothing" with scenarios {
  with_tool(() => {
    log_a_pickup()
    before = all_files()
    expect cuts("route 12 1 2 3 20") == """
      2-6    take 1 to take 2
      15-20  take 2 to take 3
      note: letter is not checked from take 1 to take 2

      """
    expect cuts("route 12 3 15 2 15") == "15  take 3 to take 2\n"
    expect cuts("route 12 2 1 3 9223372036854775807") == "15-end  take 2 to take 3\n"
    expect cuts("route 12 1 2 1 6") == "no cut is needed\n"
    expect all_files() == before
  })
}

test "a route's notes go by row and then by name, for the row's own lines" with scenarios {
  with_tool(() => {
    log_a_pickup()
    _ = cuts("log 12 4 1 mug=left bag=left")
    for place in ["1 4", "2 4", "3 15"] { _ = cuts("log 12 {place} hat=left") }
    expect cuts("route 12 1 3 3 15") == """
      3-6  take 1 to take 2
      15   take 2 to take 3
      note: bag is not checked from take 1 to take 2
      note: hat is not checked from take 1 to take 2
      note: letter is not checked from take 1 to take 2
      note: mug is not checked from take 1 to take 2
      note: bag is not checked from take 2 to take 3
      note: mug is not checked from take 2 to take 3

      """
    expect not cuts("route 12 1 4 3 15").contains("hat")
  })
}

test "route says why it has no answer" with scenarios {
  with_tool(() => {
    log_a_pickup()
    expect_failure("route 12 4 9 4 8", 2, "line 8 is before line 9. Give the earlier line first")
    expect run_command("shoot route 12 1 2 3 end").exit_code == 2
    expect_failure("route 13 1 2 3 20", 1, "nothing is logged for scene 13")
    for rest in ["4 2 3 20", "1 7 4 20", "4 2 4 20"] {
      expect_failure("route 12 {rest}", 1, "nothing is logged for scene 12, take 4")
    }

    for rest in ["1 7 3 20", "2 1 1 7", "1 2 1 7"] {
      expect_failure("route 12 {rest}", 1, "in take 1, line 7 is outside the take's range, 1-6")
    }

    expect_failure(
      "route 12 1 2 3 14",
      1,
      "there's no route from take 1, line 2 to take 3, line 14",
    )
  })
}
