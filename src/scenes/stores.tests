// Stores that are damaged, or were written by an earlier release.
import server/scenarios { CommandResult, run_command }
import ../main { with_empty_store }
import ../samples { letter, rows }
import ./office {
  back_up, files_in, flags_of_next_backup, inside_refusal, refusal, restored_after_prune, save,
  stored_path, with_office,
}
import ./setups { Wreck, good_ledger }

// Backup 2 of a ledger that was cut off at 4,096 bytes, as the first release wrote it.
const first_layout: [u8] = embed "../golden/first_layout.manifest"

fn with_first_release_store(scene: fn()) {
  with_office(() => {
    scenarios.write_file("store/manifests/000002", first_layout)
    for bytes in [good_ledger, Wreck.cut.bytes] { scenarios.write_file(stored_path(bytes), bytes) }

    scene()
  })
}

test "a damaged copy is left out and reported, and the rest is restored" with scenarios {
  with_office(() => {
    _ = back_up()
    path = stored_path(letter("rent", 20))
    if each(true, false) {
      scenarios.remove_file(path)
    } else {
      scenarios.write_file(path, letter("tent", 20))
    }

    restored = run_command("restore store --to new")
    expect restored.exit_code == 1
    expect restored.stdout.contains("left out rent.txt: the store's copy is damaged\n")
    expect files_in("new").keys() == ["work/report.docx"]
  })
}

test "a copy that's gone from the store is saved again by the next backup" with scenarios {
  with_office(() => {
    _ = back_up()
    scenarios.remove_file(stored_path(letter("rent", 20)))
    _ = back_up()
    expect restored_after_prune() == files_in("office")
  })
}

test "verify finds damage in the store, and a backup can repair a copy" with scenarios {
  with_office(() => {
    for _ in 0..2 { _ = back_up() }
    scenarios.write_file(stored_path(letter("rent", 20)), letter("tent", 20))
    scenarios.write_file("store/manifests/000001", "")
    expect run_command("verify store") == CommandResult {
      exit_code: 1,
      stdout: """
        the manifest of backup 1 is damaged
        the store's copy of rent.txt from backup 1 is damaged
        checked 2 backups and 2 stored copies: the store is damaged

        """,
    }

    expect run_command("list store").exit_code == 1

    expect run_command("backup store office --repair").exit_code == 0
    _ = run_command("prune store --keep 2")
    expect run_command("verify store")
      == CommandResult { stdout: "checked 2 backups and 2 stored copies: all intact\n" }
  })
}

test "two days of moves, copies and damage, and then a damaged store, are reported exactly"
    with scenarios {
  with_empty_store(() => {
    rent = "The rent is due on the first of the month.\n"
    plans = "open a second office\n"
    scenarios.write_file("mon/rent.txt", rent)
    scenarios.write_file("mon/notes.txt", "call the bank\n")
    scenarios.write_file("mon/plans", plans)
    scenarios.write_file("mon/todo.txt", "order paper\n")
    expect run_command("backup store mon")
      == CommandResult { stdout: "backup 1: 4 files, 4 added\n" }

    scenarios.wait(1m)
    scenarios.write_file("tue/lease.txt", rent)
    scenarios.write_file("tue/notes.txt", "call the bank\n")
    scenarios.write_file("tue/spare.txt", "call the bank\n")
    scenarios.write_file("tue/plans/spring.txt", "find a building\n")
    scenarios.write_file("tue/todo.txt", "")
    expect run_command("backup store tue") == CommandResult {
      exit_code: 1,
      stdout: """
        backup 2: 5 files, 1 added, 1 copied, 1 moved, 1 changed, 1 missing, 1 flagged
        flagged todo.txt: it was emptied

        """,
    }

    expect run_command("history store lease.txt") == CommandResult {
      stdout: """
        BACKUP  FILE                             BYTES  ENTROPY  BLANK  KIND  VERDICT
             1  rent.txt                            43     3.63     0%  text  sound
             2  lease.txt (moved from rent.txt)     43     3.63     0%  text  sound

        """,
    }

    expect run_command("plan store --undelete . --pick todo.txt 2") == CommandResult {
      stdout: """
        restore as of backup 2: 4 up to date, 0 rolled back, 1 picked, 1 undeleted
        plans (as plans.recovered) comes from backup 1: it has been gone since backup 2
        todo.txt comes from backup 2: you asked for it

        """,
    }

    expect run_command("accept store todo.txt") == CommandResult { stdout: "accepted todo.txt\n" }

    scenarios.write_file(stored_path(plans), "junk\n")
    expect run_command("verify store") == CommandResult {
      exit_code: 1,
      stdout: """
        the store's copy of plans from backup 1 is damaged
        checked 2 backups and 6 stored copies: the store is damaged

        """,
    }

    expect run_command("restore store --to out --as-of 1") == CommandResult {
      exit_code: 1,
      stdout: """
        restore as of backup 1: 4 up to date, 0 rolled back
        left out plans: the store's copy is damaged
        wrote 3 files to out

        """,
    }

    var expected = files_in("mon")
    _ = expected.swap_remove("plans")
    expect files_in("out") == expected
  })
}

test "a store from the first release learns where the folder is at its next backup" with scenarios {
  with_first_release_store(() => {
    expect run_command("restore store --to office/before").exit_code == 0
    _ = back_up()
    expect run_command("restore store --to office/after --as-of 2") == refusal(inside_refusal)
  })
}

test "a store from the first release opens, and its flags outlast an added row" with scenarios {
  with_first_release_store(() => {
    save("ledger.csv", Wreck.cut.bytes + rows(1, 1))
    expect flags_of_next_backup() == ["ledger.csv: it only adds to a damaged version"]
    expect restored_after_prune()["ledger.csv"] == good_ledger
  })
}
