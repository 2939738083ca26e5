// Logs that earlier versions wrote, which still have to open.
import server/scenarios
import ../main { cuts, with_tool }
import ./disk { golden_log, write_log }

test "a log from the first release is still found, replayed and added to" with scenarios {
  with_tool(() => {
    write_log("scene-caf%C3%A9%201%2Fa", golden_log("first_release"))
    expect cuts("compare 'Caf\u{e9} 1/A' 1 2") == """
      1-299    match
      300-end  differ  cup (left / both)

      """
    _ = cuts("log 'Caf\u{e9} 1/A' 1 300 cup=both 'key=on:Side Table'")
    expect cuts("compare 'Caf\u{e9} 1/A' 1 2") == "1-end  match\n"
    _ = cuts("shot 'Caf\u{e9} 1/A' 1 1 300")
    expect cuts("compare 'Caf\u{e9} 1/A' 1 2") == "1-300    match\n301-end  unshot  take 1\n"
  })
}

test "a log that the first release named with a tilde keeps that name" with scenarios {
  scene = each("12~", "12~13")
  with_tool(() => {
    write_log("scene-{scene}", golden_log("first_release"))
    _ = cuts("log '{scene}' 1 300 cup=both 'key=on:Side Table'")
    expect cuts("compare '{scene}' 1 2") == "1-end  match\n"
  })
}

test "a surface that can no longer be typed is still shown, compared and mended" with scenarios {
  with_tool(() => {
    write_log("scene-12", golden_log("run_on_surfaces"))
    expect cuts("show 12") == """
      take  line  prop  hold
      1     1     hat   left
      1     1     key   left
      1     3     hat   on:desk,key=right
      2     1     hat   left
      2     1     key   left
      2     3     hat   on:desk,
      2     3     key   right

      """
    expect cuts("compare 12 1 2") == """
      1-2    match
      3-end  differ  hat (on:desk,key=right / on:desk,), key (left / right)

      """
    _ = cuts("retract 12 1 3 hat")
    _ = cuts("log 12 1 3 hat=on:desk key=right")
    _ = cuts("correct 12 2 3 hat=on:desk")
    expect cuts("compare 12 1 2") == "1-end  match\n"
  })
}

test "a rename keeps a surface that can no longer be typed" with scenarios {
  with_tool(() => {
    write_log("scene-12", golden_log("run_on_surfaces"))
    before = cuts("show 12")
    expect cuts("rename 12 hat cap") == "renamed scene 12: hat to cap, 4 entries\n"
    expect cuts("show 12") == before.replace("hat", "cap")
  })
}

test "a name that can no longer be logged is still found and put right" with scenarios {
  (scene, log) = each(("12", "scene-12"), ("12\u{200b}", "scene-12%E2%80%8B"))
  with_tool(() => {
    write_log(log, golden_log("invisible_names"))
    stray = "2\u{200b}"
    expect cuts("show {scene} {stray}").lines()[1].words().list() == [stray, "5", "cup", "right"]
    expect cuts("compare {scene} {stray} {stray}").contains("5-end  match")
    expect cuts("route {scene} {stray} 5 {stray} 6") == "no cut is needed\n"
    _ = cuts("shot {scene} {stray} 5 6")
    _ = cuts("correct {scene} {stray} 5 cup=both")
    _ = cuts("retract {scene} {stray} 5 cup")
    _ = cuts("correct {scene} 1 7 cup\u{2060}=on:bar")
    _ = cuts("retract {scene} 1 7 cup\u{2060}")
    _ = cuts("rename {scene} \u{feff}cup cup")
    _ = cuts("rename {scene} hat cap")
    expect cuts("compare {scene} 1 2").starts_with("1-4    differ  cap (on:desk / on:de\u{ad}sk)\n")

    _ = cuts("correct {scene} 2 1 cap=on:desk")
    expect cuts("compare {scene} 1 2") == "1-4    match\n5-end  differ  cup (right / left)\n"
  })
}
