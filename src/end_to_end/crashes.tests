// Writes that meet a crash, a failing disk, lost output or another command.
import server/scenarios {
  check_all_or_nothing, check_concurrent, power_loss, run_command, set_disk_fault, start_command,
}
import ../main { cuts, log_two_takes, with_tool }

// Each kind of write, to follow `log_two_takes`.
table Write | arguments: Str {
  log       | "shoot log 12 1 5 cup=right key=on:bar"
  correct   | "shoot correct 12 2 1 cup=both key=both"
  retract   | "shoot retract 12 2 1 key"
  rival_log | "shoot log 12 1 5 cup=both"
  rename    | "shoot rename 12 cup mug"
  shot      | "shoot shot 12 1 1 4"
  new_scene | "shoot log 13 1 1 hat=left bag=right"
}

const reads: List<Text> = ["shoot show 12", "shoot show 13", "shoot compare 12 1 2"]

test "whatever fails, a write is saved whole or not at all, and a confirmed one is kept"
    with scenarios {
  write = each(Write.all)
  with_tool(() => {
    log_two_takes()
    check_all_or_nothing(write.arguments, reads: reads)
  })
}

test "the first write to a new folder is saved whole or not at all" with scenarios {
  with_tool(() => check_all_or_nothing("shoot log 12 1 1 cup=left key=right", reads: [
    "shoot show 12",
  ]))
}

test "a write that the disk refuses isn't confirmed, and harms nothing" with scenarios {
  fault: scenarios.DiskFault = each(:full, :error)
  with_tool(() => {
    log_two_takes()
    before = cuts("show 12")
    set_disk_fault(fault)
    outcome = run_command("shoot correct 12 1 1 cup=both")
    expect outcome.exit_code == 3 and outcome.stdout == ""

    set_disk_fault(:ok)
    power_loss()
    expect cuts("show 12") == before
  })
}

test "a change whose confirmation is lost exits with 4, and can be repeated" with scenarios {
  with_tool(() => {
    log_two_takes()
    writer = start_command("shoot log 12 3 1 cup=both")
    writer.close_output()
    expect writer.wait_for_exit(5s) == 4

    power_loss()
    expect cuts("show 12 3") == "take  line  prop  hold\n3     1     cup   both\n"
    expect cuts("log 12 3 1 cup=both") == "logged scene 12, take 3, line 1: cup=both\n"
  })
}

test "two writes at once act as if one ran after the other" with scenarios {
  (first, second) = (each(Write.all), each(Write.all))
  with_tool(() => {
    log_two_takes()

    // The first is paused for longer than the second will wait. test/run.sh has shorter waits.
    check_concurrent(first.arguments, second.arguments, reads: reads, busy: ["another process"])
  })
}

test "a rename doesn't overwrite an entry that's logged at the same time, or merge with it unnoted"
    with scenarios {
  (rename, rival) = (Write.rename.arguments, "shoot log 12 2 1 mug={each("both", "left")}")
  (first, second) = each((rename, rival), (rival, rename))
  with_tool(() => {
    log_two_takes()
    check_concurrent(first, second, reads: reads, busy: ["another process"])
  })
}

test "a comparison sees all of a write or none of it" with scenarios {
  write = each(Write.all)
  with_tool(() => {
    log_two_takes()
    check_concurrent(write.arguments, "shoot compare 12 1 2", reads: reads)
    check_concurrent("shoot compare 12 1 2", write.arguments, reads: reads)
  })
}

test "a scene can be read while its log is being created" with scenarios {
  with_tool(() => {
    check_concurrent("shoot log 12 1 1 cup=left", "shoot show 12", reads: ["shoot show 12"])
  })
}

test "a read that a scene's first write overtakes isn't an error" with scenarios {
  with_tool(() => {
    check_concurrent("shoot show 12", "shoot log 12 1 1 cup=left", reads: ["shoot show 12"])
  })
}
