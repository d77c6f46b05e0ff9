// Crashes, failing disks and two commands at once.
import server/scenarios { check_all_or_nothing, check_concurrent, run_command }
import ../samples { document, letter }
import ./office { back_up, files_in, save, with_office }
import ./setups { with_gone_report }

// Backup 3 has flagged the letter, and the report has been edited since.
fn with_damaged_office(scene: fn()) {
  with_office(() => {
    for lines in [20, 21, 0] {
      save("rent.txt", letter("rent", lines))
      _ = back_up()
    }

    save("work/report.docx", document(1600, 2))
    scene()
  })
}

table Action | arguments: Str {
  backup     | "backup store office"
  accept     | "accept store rent.txt"
  prune      | "prune store --keep 1"
  restore    | "restore store --to new"
}

// The plan shows the newest backup, and verify shows that each backup has all of its contents.
const state_of_store: List<Text> = ["plan store", "verify store"]

test "two commands at once act as if one ran after the other" (first: Action, second: Action)
    with scenarios {
  set_time_limit(300s)
  with_damaged_office(
    () => check_concurrent(first.arguments, second.arguments, reads: state_of_store)
  )
}

// These two commands go on past a file that a disk won't read, so the next two tests say what a
// disk's errors may leave.
test "a backup or a restore that's cut off happens whole or not at all" with scenarios {
  set_time_limit(300s)
  with_damaged_office(() => if each(true, false) {
    check_all_or_nothing("backup store office", reads: state_of_store, except: [:error])
  } else {
    check_all_or_nothing("restore store --to new", except: [:error])
  })
}

test "on a failing disk, a backup gives up or names each file that it didn't save" with scenarios {
  set_time_limit(300s)
  with_damaged_office(() => {
    attempt = simulate(only: [:error], () => back_up())
    expect run_command("verify store").exit_code == 0

    restored = run_command("restore store --to new").stdout
    is_made = restored.starts_with("restore as of backup 4")
    expect is_made or attempt.exit_code == 2
    is_saved = is_made and not restored.contains("couldn't read work")
    expect files_in("new") == Map.of_pairs([
      ("rent.txt", letter("rent", 21)),
      ("work/report.docx", if is_saved { document(1600, 2) } else { document(1500) }),
    ])
  })
}

test "on a failing disk, a restore gives up or names each file that it left out" with scenarios {
  set_time_limit(300s)
  with_damaged_office(() => {
    attempt = simulate(only: [:error], () => run_command("restore store --to new"))
    if attempt.exit_code == 2 and files_in("new").is_empty() { return }

    var expected: Map<Text, List<u8>> =
      Map.of_pairs([("rent.txt", letter("rent", 21)), ("work/report.docx", document(1500))])
    expected.retain((path, _) => not attempt.stdout.contains("left out {path}"))
    expect files_in("new") == expected
    expect (attempt.exit_code == 1) == (expected.size < 2)
  })
}

test "whatever fails, accepting and pruning leave every backup whole" with scenarios {
  set_time_limit(300s)
  command = each("accept store rent.txt", "prune store --keep 2")
  with_damaged_office(() => check_all_or_nothing(command, reads: state_of_store))
}

test "one read error in the store doesn't cost a restore a file" with scenarios {
  with_damaged_office(() => {
    fault = "error(Disk.read_at_yielding, 1, failed(other))"
    expect simulate(replay: fault, () => run_command("restore store --to new")).exit_code == 0
    expect files_in("new").size == 2
  })
}

test "forgetting happens whole or not at all, and takes turns with a backup or a prune"
    with scenarios {
  set_time_limit(300s)
  with_gone_report(2, () => match each(none, some(Action.backup), some(Action.prune)) {
    none => check_all_or_nothing("forget store work", reads: state_of_store)
    some(other) => check_concurrent("forget store work", other.arguments, reads: state_of_store)
  })
}
