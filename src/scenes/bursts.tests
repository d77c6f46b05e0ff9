// What makes a burst, what it flags and how long it lasts.
import server/scenarios { CommandResult, run_command }
import ../main { with_empty_store }
import ../samples { letter, noise, overwritten, rows, zeros }
import ./office {
  add_to, allow_access, alter_silently, back_up, deny_access, files_in, flags_of_next_backup,
  remove, remove_folder, restored_after_prune, save, with_office,
}
import ./setups {
  Wreck, add_bystanders, bystanders, empty_bystanders, good_ledger, invoice, numbered_lines,
}

// What's added to an empty file can clear its flag, or count as new damage.
type WreckWithBytes = Wreck where it is not :emptied

table Addition | bytes: List<u8> {
  nothing      | []
  one_row      | rows(901, 901)
  many_rows    | rows(901, 1500)
  garbage      | noise(600)
  blanks       | zeros(2048)
}

test "a plan points out a weak sign, and rolls it back once there's a burst" with scenarios {
  with_office(() => {
    add_bystanders(3)
    _ = back_up()
    save("rent.txt", letter("rent", 5))
    expect back_up().exit_code == 0
    expect run_command("plan store").stdout == """
      restore as of backup 2: 5 up to date, 0 rolled back
      rent.txt stays as it is, though backup 2 found that it lost over half of its size

      """

    empty_bystanders(3)
    expect back_up().stdout.lines()[1] == "burst of damage: 4 files since backup 2"
    expect run_command("plan store").stdout.lines()[4]
      == "rent.txt comes from backup 1: backup 2 found that it lost over half of its size"
    expect run_command("history store rent.txt").stdout
      .ends_with("flagged: lost over half of its size\n")
  })
}

test "a ledger that's emptied and given two rows in one day is flagged with a burst"
    with scenarios {
  with_office(() => {
    add_bystanders()
    save("ledger.csv", rows(1, 2000))
    healthy = files_in("office")
    _ = back_up()
    empty_bystanders()
    save("ledger.csv", rows(2001, 2002))
    expect flags_of_next_backup()[4..] == ["ledger.csv: it lost over half of its size"]
    expect restored_after_prune() == healthy
  })
}

test "five texts that are cut in mid-line are a burst, though 16 others vanish that night"
    with scenarios {
  with_office(() => {
    for at in 0..42 { save("text{at}", letter("topic {at}", 6)) }
    healthy = files_in("office")
    _ = back_up()
    for at in 0..5 { save("text{at}", healthy["text{at}"][..200]) }
    for at in 5..21 { remove("text{at}") }
    expect back_up().stdout.lines()[1] == "burst of damage: 5 files since backup 2"
    expect restored_after_prune() == healthy
  })
}

test "adding to damage doesn't count toward a burst" with scenarios {
  with_office(() => {
    count = each(4, 5)
    for size in [5200, 4096] {
      for at in 0..count { save("ledger{at}", rows(at, at + 399)[..size]) }
      _ = back_up()
    }

    // The cuts are a burst of their own, until five backups have passed.
    for _ in 0..4 { expect back_up().stdout.contains("burst of damage") }
    for at in 0..count { add_to("ledger{at}", rows(1, 1)) }
    expect not back_up().stdout.contains("burst of damage")
  })
}

test "cutting more off damage doesn't count toward a burst" with scenarios {
  with_office(() => {
    for size in [5200, 4096] {
      for at in 0..5 { save("ledger{at}", rows(at, at + 399)[..size]) }
      _ = back_up()
    }

    for night in 3..=7 {
      for at in 0..5 { save("ledger{at}", rows(at, at + 300 - night)) }
      printed = back_up().stdout
      expect printed.starts_with("backup {night}: 7 files, 5 changed, 5 flagged\n")
      expect printed.contains("burst of damage") == (night < 7)
    }
  })
}

test "damage counts toward a burst if it's added to a file that was empty or only unreadable"
    with scenarios {
  with_office(() => {
    for name in bystanders { save("box/{name}", letter(name)) }
    _ = back_up()
    if each(false, true) {
      for name in bystanders { save("box/{name}", "") }
    } else {
      deny_access(["box"])
    }

    for _ in 2..=7 { _ = back_up() }
    allow_access()
    for name in bystanders { add_to("box/{name}", noise(600)) }
    expect back_up().stdout.contains("burst of damage: 4 files since backup 8")
  })
}

test "a burst ends though its ledgers gain a row each night, and a later deletion stands"
    with scenarios {
  with_office(() => {
    count = each(3, 5)
    for at in 0..count { save("ledger{at}", rows(at, at + 399)) }
    _ = back_up()
    for at in 0..count {
      whole = rows(at, at + 399)
      save(
        "ledger{at}",
        if count == 3 { overwritten(whole, 512, noise(512)) } else { copy whole[..4096] },
      )
    }

    for _ in 0..9 {
      _ = back_up()
      for at in 0..count { add_to("ledger{at}", rows(1, 1)) }
    }

    remove("rent.txt")
    expect flags_of_next_backup().size == count
    expect not restored_after_prune().has("rent.txt")
  })
}

test "a burst lasts five backups and its flags stay, whatever is added to its files" (
  files: [(WreckWithBytes, [Addition; 6]); 5],
) with scenarios {
  set_time_limit(300s)
  with_office(() => {
    for at in 0..files.size { save("ledger{at}", good_ledger) }
    _ = back_up()
    for at, (wreck, _) in files { alter_silently("ledger{at}", wreck.bytes) }
    _ = back_up()
    for night in 3..=8 {
      for at, (_, additions) in files { add_to("ledger{at}", additions[night - 3].bytes) }
      lines = back_up().stdout.lines().map(line => "{line}")
      expect lines[0].ends_with("5 flagged")
      expect lines[1].strip_prefix("burst of damage: ")
        == if night <= 6 { some("5 files since backup 2") } else { none }
    }
  })
}

test "four nights of a lookalike, a wreck, a cut and a burst are reported exactly" with scenarios {
  with_empty_store(() => {
    texts: List<Text> = ["a.txt", "b.txt", "c.txt"]
    notes = List.filled_by(15, at => "notes/{(at + 1).zero_pad(2)}.txt")
    stock = "item,count\n".bytes + rows(1, 30)
    save("ann/invoice.pdf", invoice("Ann owes 120.00 for the desk"))
    save(
      "ledger.csv",
      numbered_lines(1, 70, row => "2026-01-01,Rent for the Oak Street office by BACS,{row}.00"),
    )
    save("stock.csv", stock)
    for path in texts {
      save(path, numbered_lines(1, 6, at => "{path[..1]}: call client {at} about the order"))
    }

    for at, path in notes { save(path, "note {at + 1}\n") }
    save("old/x.txt", "an old draft\n")
    save("old/y.txt", "an older draft\n")
    var expected = files_in("office")
    expect back_up() == CommandResult { stdout: "backup 1: 23 files, 23 added\n" }

    remove_folder("ann")
    save("bob/invoice.pdf", invoice("Bob owes 75.00 for the chairs"))
    save("ledger.csv", numbered_lines(1, 14, row => "2027-01-02,tax,{row}.00"))
    save("stock.csv", stock[..150])
    expect back_up()
      == CommandResult { stdout: "backup 2: 23 files, 1 added, 2 changed, 1 missing\n" }

    add_to("ledger.csv", "2027-01-02,tax,15.00\n")
    save("stock.csv", "")
    expect back_up() == CommandResult {
      exit_code: 1,
      stdout: "backup 3: 23 files, 2 changed, 1 flagged\nflagged stock.csv: it was emptied\n",
    }

    wrecked = "it lost over half of its size and has a very different mix of bytes"
    expect run_command("plan store --undelete ./ann") == CommandResult {
      stdout: """
        restore as of backup 3: 22 up to date, 1 rolled back, 1 undeleted
        ann/invoice.pdf comes from backup 1: it has been gone since backup 2
        stock.csv comes from backup 1: backup 3 found that it was emptied
        ledger.csv stays as it is, though backup 3 found that {wrecked}

        """,
    }

    for path in texts { save(path, expected[path][..139]) }
    for path in notes { add_to(path, "done\n") }
    remove_folder("old")
    expect back_up() == CommandResult {
      exit_code: 1,
      stdout: """
        backup 4: 21 files, 18 changed, 2 missing, 8 flagged
        burst of damage: 5 files since backup 2
        flagged a.txt: it now stops in the middle of a line
        flagged b.txt: it now stops in the middle of a line
        flagged c.txt: it now stops in the middle of a line
        flagged ledger.csv: {wrecked}
        flagged stock.csv: it was emptied
        flagged old/x.txt: it went missing
        flagged old/y.txt: it went missing
        flagged ann/invoice.pdf: it went missing

        """,
    }

    expect run_command("prune store --keep 1")
      == CommandResult { stdout: "removed 3 backups and 17 stored copies\n" }
    expect run_command("restore store --to out") == CommandResult {
      stdout: """
        restore as of backup 4: 16 up to date, 8 rolled back
        a.txt comes from backup 1: backup 4 found that it now stops in the middle of a line
        ann/invoice.pdf comes from backup 1: backup 2 found that it went missing
        b.txt comes from backup 1: backup 4 found that it now stops in the middle of a line
        c.txt comes from backup 1: backup 4 found that it now stops in the middle of a line
        ledger.csv comes from backup 1: backup 3 found that {wrecked}
        old/x.txt comes from backup 1: backup 4 found that it went missing
        old/y.txt comes from backup 1: backup 4 found that it went missing
        stock.csv comes from backup 1: backup 3 found that it was emptied
        wrote 24 files to out

        """,
    }

    for path in notes + ["bob/invoice.pdf"] { expected[path] = files_in("office")[path] }
    expect files_in("out") == expected
  })
}
