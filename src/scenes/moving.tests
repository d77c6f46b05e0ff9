// Following files that are moved or copied.
import server/scenarios { CommandResult, run_command }
import ../samples { document, letter, overwritten, rows }
import ./office {
  add_to, back_up, deny_access, files_in, flags_of_next_backup, remove, rename,
  restored_after_prune, save, set_mode, with_office,
}
import ./setups {
  Wreck, good_ledger, invoice, numbered_lines, with_cut_ledger, with_watched_ledger,
}

// Where the report goes, and what then stands in the way of reading it.
table Route      | from: Str          | to: Str           | path: Str {
  renamed        | "work/report.docx" | "work/final.docx" | "work/final.docx"
  moved          | "work/report.docx" | "old/report.docx" | "old/report.docx"
  folder_renamed | "work"             | "old/jobs"        | "old/jobs/report.docx"
}

type Obstacle = file_wont_open | folder_wont_open

table Arrival | bytes: List<u8>                        | changes: Str {
  same        | good_ledger                            | "1 moved"
  added_to    | rows(1, 401)                           | "1 moved"
  edited      | overwritten(rows(1, 401), 1309, "999") | "1 added, 1 missing"
  shortened   | rows(1, 399)                           | "1 added, 1 missing"
  watched     | rows(1, 100)                           | "1 moved"
  emptied     | []                                     | "1 moved, 1 flagged"
}

const december = numbered_lines(1, 500, row => "december,{row}")
const january = numbered_lines(1, 300, row => "january,{row}")

// Moves the ledger, which keeps its name and inode, and returns the first line of the next backup,
// the history of the new path and the restore. `newcomer` takes the old path.
fn after_archiving(
  was: Arrival,
  now: Arrival,
  has_spare: Bool,
  newcomer: Arrival?,
) -> (Text, Text, Map<Text, List<u8>>) {
  var totals = "", history = "", restored = Map<Text, List<u8>>()
  with_office(() => {
    for bytes in [good_ledger, was.bytes] {
      save("ledger.csv", bytes)
      _ = back_up()
    }

    rename("ledger.csv", "old/ledger.csv")
    save("old/ledger.csv", now.bytes)
    if has_spare { save("spare.csv", was.bytes) }
    if newcomer is some(file) { save("ledger.csv", file.bytes) }
    totals = back_up().stdout.lines()[0]
    history = run_command("history store old/ledger.csv").stdout
    restored = restored_after_prune()
  })

  (totals, history, restored)
}

test "a file that's renamed and changed is followed just if it's only added to or is in doubt"
    with scenarios {
  with_office(() => {
    save("ledger.csv", good_ledger)
    _ = back_up()
    arrival = each(Arrival.all)
    rename("ledger.csv", "old/ledger.csv")
    save("old/ledger.csv", arrival.bytes)
    expect back_up().stdout.lines()[0] == "backup 2: 3 files, {arrival.changes}"
  })
}

test "a vanished file doesn't pass for another with its name, or its letterhead and inode"
    with scenarios {
  with_office(() => {
    letterhead = "Oak Street Office, 12 Oak Street, Leeds\n".bytes
    (from, was, to, now) = each(
      ("ann/invoice.pdf", invoice("Ann owes 120.00"), "bob/invoice.pdf", invoice("Bob owes 75.00")),
      ("ann.txt", letterhead + letter("Ann", 3), "bob.txt", letterhead + letter("Bob", 4)),
    )
    save(from, was)
    _ = back_up()

    // On this disk, it takes a rename to give a new file an old one's inode.
    if to == "bob.txt" { rename(from, to) } else { remove(from) }
    save(to, now)
    expect back_up() == CommandResult { stdout: "backup 2: 3 files, 1 added, 1 missing\n" }
    expect restored_after_prune() == files_in("office")
    _ = run_command("restore store --to all --undelete .")
    expect files_in("all")[from] == was
  })
}

test "a further cut elsewhere isn't followed on the night that its watch ends" with scenarios {
  with_watched_ledger(:first_rows, () => {
    night = each(6, 7)
    for _ in 3..night { _ = back_up() }
    rename("ledger.csv", "old/ledger.csv")
    save("old/ledger.csv", rows(1, 99))
    changes = if night == 6 { "1 moved" } else { "1 added, 1 missing" }
    expect back_up().stdout == "backup {night}: 7 files, {changes}\n"
  })
}

test "a damaged file that's renamed and added to at once comes back under its old name"
    with scenarios {
  with_cut_ledger(() => {
    rename("ledger.csv", "work/books.csv")
    add_to("work/books.csv", rows(1, 1))
    expect flags_of_next_backup() == ["ledger.csv: it went missing"]
    expect restored_after_prune()["ledger.csv"] == good_ledger
  })
}

test "a copy of a damaged file is flagged, and stays so after the original is repaired"
    with scenarios {
  with_cut_ledger(() => {
    save("spare.csv", Wreck.cut.bytes)
    expect back_up().stdout.lines()[0] == "backup 3: 4 files, 1 copied, 2 flagged"
    save("ledger.csv", good_ledger + rows(1, 1))
    add_to("spare.csv", rows(1, 1))
    expect flags_of_next_backup() == ["spare.csv: it only adds to a damaged version"]

    var expected = files_in("office")
    expected["spare.csv"] = good_ledger
    expect restored_after_prune() == expected
  })
}

test "a report that's moved and emptied is followed, though a new one takes its path"
    with scenarios {
  with_office(() => {
    save("report.csv", december)
    _ = back_up()
    rename("report.csv", "archive/report.csv")
    save("archive/report.csv", "")
    save("report.csv", january)
    expect back_up() == CommandResult {
      exit_code: 1,
      stdout: """
        backup 2: 4 files, 1 added, 1 moved, 1 flagged
        flagged archive/report.csv: it was emptied

        """,
    }

    restored = restored_after_prune()
    expect restored["archive/report.csv"] == december and restored["report.csv"] == january
  })
}

test "a file that's moved and soundly edited leaves its history to what takes its path"
    with scenarios {
  with_office(() => {
    save("report.csv", december)
    _ = back_up()
    rename("report.csv", "archive/report.csv")
    save("archive/report.csv", overwritten(december, 0, "D"))
    save("report.csv", "")
    expect back_up().stdout == """
      backup 2: 4 files, 1 added, 1 changed, 1 flagged
      flagged report.csv: it was emptied

      """
  })
}

test "a file with a known one's name and inode is followed as if nothing had taken the old path" (
  was: Arrival,
  now: Arrival,
  has_spare: Bool,
  newcomer: Arrival,
) with scenarios {
  set_time_limit(300s)
  (_, expected_history, expected) = after_archiving(was, now, has_spare, none)
  (totals, history, restored) = after_archiving(was, now, has_spare, newcomer)
  expect history == expected_history
  expect restored["old/ledger.csv"] == expected["old/ledger.csv"]
  if history.contains("(moved from ledger.csv)") {
    expect totals.contains(" added") and restored["ledger.csv"] == newcomer.bytes
  }
}

test "a file that can't be read after its folder is renamed isn't taken for deleted"
    with scenarios {
  with_office(() => {
    _ = back_up()
    rename("work", "old/work")
    deny_access(["old/work/report.docx"])
    for _ in 0..7 { expect back_up().exit_code == 1 }
    expect restored_after_prune().get("work/report.docx") == document(1500)
  })
}

test "wherever a file has moved, it comes back while it can't be read, and is known once it can"
    with scenarios {
  set_time_limit(120s)
  with_office(() => {
    route = each(Route.all)
    blocked = match each(Obstacle.all) {
      :file_wont_open => route.path
      :folder_wont_open => route.path.cut_last('/').0
    }

    _ = back_up()
    rename(route.from, route.to)
    set_mode(blocked, 0)
    for _ in 0..each(1, 7) { expect back_up().exit_code == 1 }
    expect restored_after_prune().get("work/report.docx") == document(1500)

    set_mode(blocked, 0o700)
    expect flags_of_next_backup() == []
    _ = run_command("restore store --to later")
    expect files_in("later") == files_in("office")
  })
}
