// What keeps a file flagged, and what clears it.
import server/scenarios { CommandResult, run_command }
import ../main { with_empty_store }
import ../samples { document, noise, overwritten, rows }
import ./office {
  add_to, alter_silently, back_up, files_in, flags_of_next_backup, prune_to_newest, refusal,
  restored_after_prune, save, stored_path, with_office,
}
import ./setups {
  Mishap, Work, Wreck, edit_move_and_empty, good_ledger, numbered_lines, with_cut_ledger,
}

// These leave nothing but rows, so that work on top of them looks healthy.
type WreckOfRows = Wreck where it is :emptied | :cut | :altered

data LedgerDay { mishap: Mishap, work: Work, is_pruned: Bool }
type LedgerDays = List<LedgerDay> where it.size <= 6

fn stays_flagged(last_read: [u8], now: [u8]) -> Bool {
  if now.size * 2 < good_ledger.size { return true }
  if now.starts_with(good_ledger) { return false }
  last_read.starts_with(now) or (not last_read.is_empty() and now.starts_with(last_read))
}

const cuts_more = "ledger.csv: it only cuts more off a damaged version"

test "a backup flags damage, and says so until it's dealt with" with scenarios {
  with_office(() => {
    _ = back_up()
    save("rent.txt", "")
    save("work/report.docx", noise(1500))
    expect back_up() == CommandResult {
      exit_code: 1,
      stdout: """
        backup 2: 2 files, 2 changed, 2 flagged
        flagged rent.txt: it was emptied
        flagged work/report.docx: it lost its format's header

        """,
    }

    expect back_up().exit_code == 1
  })
}

test "an accepted change isn't rolled back, or flagged again" with scenarios {
  with_office(() => {
    edit_move_and_empty()
    expect run_command("accept store lease.txt typo") == refusal("backup 4 has no file at typo")
    expect run_command("accept store work") == CommandResult { stdout: "nothing to accept\n" }
    expect run_command("accept store lease.txt") == CommandResult { stdout: "accepted lease.txt\n" }
    expect back_up() == CommandResult { stdout: "backup 5: 2 files\n" }
    _ = run_command("restore store --to new")
    expect files_in("new") == files_in("office")
  })
}

test "a small save over an emptied file doesn't clear its flag" with scenarios {
  with_office(() => {
    save("ledger.csv", rows(1, 2000))
    save("work/report.docx", document(41_766))
    healthy = files_in("office")
    _ = back_up()
    for path in ["ledger.csv", "work/report.docx"] { save(path, "") }
    _ = back_up()
    save("ledger.csv", rows(2001, 2001))
    save("work/report.docx", document(11_000, 2))
    expect flags_of_next_backup() == [
      "ledger.csv: it lost over half of its size",
      "work/report.docx: it lost over half of its size",
    ]
    expect restored_after_prune() == healthy
  })
}

test "a row that's added to a cut or altered ledger doesn't clear its flag" with scenarios {
  with_office(() => {
    whole = rows(1, 3800)
    save("ledger.csv", whole)
    _ = back_up()
    if each(true, false) {
      save("ledger.csv", whole[..32_768])
      expect flags_of_next_backup() == ["ledger.csv: it was cut off before its end"]
    } else {
      alter_silently("ledger.csv", overwritten(whole, 1309, "999"))
      expect flags_of_next_backup()
        == ["ledger.csv: it changed though its modification time didn't"]
    }

    save("ledger.csv", files_in("office")["ledger.csv"] + rows(3801, 3801))
    expect flags_of_next_backup() == ["ledger.csv: it only adds to a damaged version"]
    expect restored_after_prune()["ledger.csv"] == whole
  })
}

test "a ledger that reads as empty one night, and with a wrong number the next, stays flagged"
    with scenarios {
  with_office(() => {
    save("ledger.csv", good_ledger)
    _ = back_up()
    alter_silently("ledger.csv", "")
    _ = back_up()
    alter_silently("ledger.csv", Wreck.altered.bytes)
    expect flags_of_next_backup() == ["ledger.csv: it changed though its modification time didn't"]
    expect restored_after_prune()["ledger.csv"] == good_ledger
  })
}

test "rows on top of damage stay flagged at any size, and can be picked or accepted"
    with scenarios {
  with_cut_ledger(() => {
    for count in [1, 30_000, 1, 1, 1, 1, 1] {
      add_to("ledger.csv", rows(1, count))
      expect flags_of_next_backup() == ["ledger.csv: it only adds to a damaged version"]
    }

    expect restored_after_prune()["ledger.csv"] == good_ledger
    _ = run_command("restore store --to picked --pick ledger.csv 9")
    expect files_in("picked") == files_in("office")

    _ = run_command("accept store ledger.csv")
    add_to("ledger.csv", rows(1, 1))
    expect back_up() == CommandResult { stdout: "backup 10: 3 files, 1 changed\n" }
  })
}

test "a damaged copy in the store neither stops a backup nor clears a flag" with scenarios {
  with_cut_ledger(() => {
    longer = Wreck.cut.bytes + rows(1, 1)
    save("spare.csv", longer)
    _ = back_up()
    for bytes in [longer, good_ledger] { scenarios.write_file(stored_path(bytes), "junk") }
    save("ledger.csv", longer)
    expect flags_of_next_backup() == ["ledger.csv: it only adds to a damaged version"]
    save("ledger.csv", good_ledger)
    expect flags_of_next_backup() == []
  })
}

test "cutting a flagged ledger back to a whole row doesn't clear its flag" with scenarios {
  with_cut_ledger(() => {
    for last in [315, 314, 200] {
      save("ledger.csv", rows(1, last))
      expect flags_of_next_backup() == [cuts_more]
    }

    save("ledger.csv", rows(1, 199))
    expect flags_of_next_backup() == ["ledger.csv: it lost over half of its size"]
    expect restored_after_prune()["ledger.csv"] == good_ledger
  })
}

test "cutting garbage off a ledger clears its flag just if the good version is left whole"
    with scenarios {
  with_office(() => {
    for bytes in [good_ledger, rows(1, 401) + noise(512)] {
      save("ledger.csv", bytes)
      _ = back_up()
    }

    last = each(399, 400, 401)
    save("ledger.csv", rows(1, last))
    expect flags_of_next_backup() == if last < 400 { [cuts_more] } else { [] }
  })
}

test "a further cut is told from an edit, even if the damaged copy has been pruned" with scenarios {
  with_cut_ledger(() => {
    _ = each(Mishap.nothing, Mishap.unreadable, Mishap.missing).befall("ledger.csv", 0)
    prune_to_newest()
    is_edited = each(false, true)
    save("ledger.csv", overwritten(rows(1, 300), 1309, if is_edited { "999" } else { "" }))
    expect flags_of_next_backup() == if is_edited { [] } else { [cuts_more] }
  })
}

test "whatever is done to a damaged ledger, it comes back whole until it's repaired or retyped" (
  wreck: WreckOfRows,
  days: LedgerDays,
) with scenarios {
  set_time_limit(300s)
  with_office(() => {
    var path = "ledger.csv"
    save(path, good_ledger)
    _ = back_up()
    var on_disk = copy wreck.bytes
    alter_silently(path, on_disk)
    expect back_up().exit_code == 1
    for at, day in days {
      old_path = replace(edit path, day.mishap.befall(path, at))
      if day.is_pruned { prune_to_newest() }

      last_read = replace(edit on_disk, day.work.done_on(on_disk, at))
      save(path, on_disk)
      if not stays_flagged(last_read, on_disk) {
        // Other bytes at another path may be another file, so the old one is kept as well.
        var expected = files_in("office"), flags = List<Text>()
        if path != old_path and on_disk != good_ledger {
          expected[old_path] = good_ledger
          flags.push("{old_path}: it went missing")
        }

        expect flags_of_next_backup() == flags
        expect restored_after_prune() == expected
        return
      }

      expect back_up().exit_code == 1
    }

    expect restored_after_prune()[path] == good_ledger
  })
}

test "four nights of damage, added rows and a repair are reported exactly" with scenarios {
  with_empty_store(() => {
    ledger =
      "date,amount\n".bytes + numbered_lines(1, 10, day => "2027-01-{day.zero_pad(2)},{100 + day}")
    stock = "item,count\n".bytes + rows(1, 400)
    save("ledger.csv", ledger)
    save("stock.csv", stock)
    save(
      "hours.csv",
      "name,hours\n".bytes + numbered_lines(1, 20, desk => "desk{desk.zero_pad(2)},{30 + desk}"),
    )
    save("todo.txt", "order paper\n")
    expect back_up() == CommandResult { stdout: "backup 1: 4 files, 4 added\n" }

    save("ledger.csv", "")
    save("stock.csv", stock[..4096])
    expect back_up() == CommandResult {
      exit_code: 1,
      stdout: """
        backup 2: 4 files, 2 changed, 2 flagged
        flagged ledger.csv: it was emptied
        flagged stock.csv: it was cut off before its end

        """,
    }

    add_to("ledger.csv", "2027-02-01,7\n")
    add_to("stock.csv", rows(401, 401))
    save("hours.csv", "desk21,8\n")
    add_to("todo.txt", "buy a drive\n")
    expect back_up() == CommandResult {
      exit_code: 1,
      stdout: """
        backup 3: 4 files, 4 changed, 2 flagged
        flagged ledger.csv: it lost over half of its size
        flagged stock.csv: it only adds to a damaged version

        """,
    }

    expect run_command("prune store --keep 1")
      == CommandResult { stdout: "removed 2 backups and 3 stored copies\n" }
    expect run_command("restore store --to out") == CommandResult {
      stdout: """
        restore as of backup 3: 2 up to date, 2 rolled back
        ledger.csv comes from backup 1: backup 3 found that it lost over half of its size
        stock.csv comes from backup 1: backup 3 found that it only adds to a damaged version
        hours.csv stays as it is, though backup 3 found that it lost over half of its size
        wrote 4 files to out

        """,
    }

    var expected = files_in("office")
    expected["ledger.csv"] = ledger
    expected["stock.csv"] = stock
    expect files_in("out") == expected

    add_to("ledger.csv", numbered_lines(2, 15, day => "2027-02-{day.zero_pad(2)},{200 + day}"))
    save("stock.csv", stock + rows(401, 401))
    expect back_up() == CommandResult {
      exit_code: 1,
      stdout: """
        backup 4: 4 files, 2 changed, 1 flagged
        flagged ledger.csv: it only adds to a damaged version

        """,
    }
  })
}
