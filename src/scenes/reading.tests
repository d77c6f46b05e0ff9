// Reading the folder into a backup.
import sim
import server/scenarios { CommandResult, main_host, run_command }
import ../samples { letter }
import ./office { allow_access, back_up, deny_access, files_in, refusal, save, with_office }

test "a backup stores only new contents" with scenarios {
  with_office(() => {
    expect back_up() == CommandResult { stdout: "backup 1: 2 files, 2 added\n" }
    expect back_up() == CommandResult { stdout: "backup 2: 2 files\n" }
    save("rent.txt", letter("rent", 21))
    expect back_up() == CommandResult { stdout: "backup 3: 2 files, 1 changed\n" }
    expect files_in("store/contents").size == 3
    expect run_command("list store").stdout.lines().map(line => line.cut_text(": ").1 else "")
      == ["2 files, 2 added", "2 files", "2 files, 1 changed"]
  })
}

test "a backup needs a store, and a folder apart from it" with scenarios {
  with_office(() => {
    expect run_command("backup stor office")
      == refusal(`"stor" isn't a backup store; init makes one`)
    expect run_command("backup store ofice") == refusal(`"ofice": no such file or folder`)
    expect run_command("backup store .")
      == refusal("the store and the folder can't be inside one another")
  })
}

test "a full store fails the backup, and isn't blamed on the office" with scenarios {
  with_office(() => {
    main_host().edit_disk(disk => disk.free_bytes = 1200)
    expect back_up().exit_code == 2
    expect run_command("list store") == CommandResult {}
  })
}

test "what can't be read is flagged, and the rest is saved" with scenarios {
  with_office(() => {
    _ = back_up()
    blocked = each("work", "work/report.docx")
    deny_access([blocked])
    save("rent.txt", letter("rent", 21))
    expect back_up().stdout == """
      backup 2: 1 file, 1 changed, 1 unreadable, 1 flagged
      flagged work/report.docx: it couldn't be read
      couldn't read {blocked}: access is denied

      """
    allow_access()
    expect back_up().exit_code == 0
  })
}

test "a new file that can't be read needs attention, though it has no version to flag"
    with scenarios {
  with_office(() => {
    deny_access(["rent.txt"])
    expect back_up() == CommandResult {
      exit_code: 1,
      stdout: "backup 1: 1 file, 1 added\ncouldn't read rent.txt: access is denied\n",
    }
  })
}

test "a file that's saved during a backup is restored as one of its versions, and no mix"
    with scenarios {
  set_time_limit(120s)
  with_office(() => {
    versions = [letter("rent", 20), letter("tax", 30)]
    operation = each(1..=120)
    (done, resaved) = sim.pause_at_file_operation(
      operation,
      1m,
      () => back_up(),
      _ => scenarios.write_file("office/rent.txt", versions[1]),
    )
    if operation == 120 { expect resaved is none }  // So no operation was left out.

    expect done == CommandResult { stdout: "backup 1: 2 files, 2 added\n" }
    expect run_command("restore store --to new").exit_code == 0
    expect versions.has(files_in("new")["rent.txt"])
  })
}
