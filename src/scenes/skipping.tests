// Leaving files out of a backup by name.
import server/scenarios { CommandResult, run_command }
import ../main { with_empty_store }
import ../samples { document, letter }
import ./office {
  allow_access, back_up, deny_access, files_in, flags_of_next_backup, gone_list, make_link, mode_of,
  prune_to_newest, refusal, remove, rename, restored_after_prune, save, set_mode, stored_path,
  with_office,
}
import ./setups {
  Remnant, Wreck, empty_bystanders, good_ledger, numbered_lines, shrank, with_gone_report,
  with_watched_ledger,
}

fn back_up_skipping(pattern: Str) -> CommandResult {
  run_command("backup store office --skip '{pattern}'")
}

type JunkFate = stays | emptied | deleted | shut | folder_shut

test "what's skipped by name is only counted, and for that backup alone" with scenarios {
  with_office(() => {
    wanted = files_in("office")
    for path in ["a.tmp", "work/cache/1.tmp", "work/cache/deep/2"] { save(path, path) }
    make_link("rent.txt", "office/link.tmp")

    // Touching these would be reported.
    deny_access(["a.tmp", "work/cache"])
    totals = ": 2 files, 2 added, 3 skipped by name"
    expect run_command("backup store office --skip '*.tmp' --skip cache --skip 'a.*'")
      == CommandResult { stdout: "backup 1{totals}\n" }
    for command in ["list store", "show store"] {
      expect run_command(command).stdout.lines()[0].ends_with(totals)
    }

    expect files_in("store/contents").size == 2
    expect restored_after_prune() == wanted and mode_of("new/work/cache") is none

    allow_access()
    expect back_up().stdout.lines()[0] == "backup 2: 5 files, 3 added"
  })
}

test "a pattern that's empty or has a slash is quoted, and makes no backup" with scenarios {
  with_office(() => {
    before = files_in("store")
    pattern = each("", "/", "work/", "my work/*.docx")
    expect run_command("backup store office --skip fine --skip '{pattern}'")
      == refusal("can't skip \"{pattern}\": a pattern can't be empty or have a /")
    expect files_in("store") == before
  })
}

test "known junk drops out whatever became of it, is freed, and can be added anew" with scenarios {
  with_office(() => {
    wanted = files_in("office")
    for ending in [List<u8>(), each(List<u8>(), [0xe9, '\n'])] {
      save("box/a.tmp", letter("junk") + ending)
      _ = back_up()
    }

    prune_to_newest()
    fate = each(JunkFate.all)
    match fate {
      :stays => {}
      :emptied => save("box/a.tmp", "")
      :deleted => remove("box/a.tmp")
      :shut => deny_access(["box/a.tmp"])
      :folder_shut => deny_access(["box"])
    }

    expect back_up_skipping("*.tmp").stdout
      == "backup 3: 2 files" + match fate {
        :deleted => "\n"
        :folder_shut => "\ncouldn't read box: access is denied\n"
        else => ", 1 skipped by name\n"
      }

    expect gone_list() == "nothing is gone\n"
    expect run_command("prune store --keep 2").stdout == "removed 0 backups and 0 stored copies\n"
    expect run_command("plan store --pick box/a.tmp 2").exit_code == 0
    expect restored_after_prune() == wanted and files_in("store/contents").size == 2

    allow_access()
    save("box/a.tmp", "")
    expect back_up() == CommandResult { stdout: "backup 4: 3 files, 1 added\n" }
  })
}

test "a flagged file that's skipped stays flagged, and comes back whole" with scenarios {
  with_office(() => {
    set_mode("work", 0o750)
    healthy = files_in("office")
    _ = back_up()
    save("work/report.docx", "")
    _ = back_up()
    for night in 3..=9 {
      expect back_up_skipping("work") == CommandResult {
        exit_code: 1,
        stdout: """
          backup {night}: 1 file, 1 flagged, 1 skipped by name
          flagged work/report.docx: it was emptied

          """,
      }
    }

    expect restored_after_prune() == healthy and mode_of("new/work") == 0o750
    expect flags_of_next_backup() == ["work/report.docx: it was emptied"]
  })
}

test "flagged junk drops out once it's accepted, even if it couldn't be read" with scenarios {
  with_office(() => {
    wanted = files_in("office")
    save("a.tmp", letter("junk"))
    _ = back_up()
    if each(false, true) { save("a.tmp", "") } else { set_mode("a.tmp", 0) }
    _ = back_up()
    expect back_up_skipping("*.tmp").exit_code == 1
    expect run_command("accept store a.tmp").stdout == "accepted a.tmp\n"
    expect restored_after_prune() == wanted
    expect back_up_skipping("*.tmp")
      == CommandResult { stdout: "backup 4: 2 files, 1 skipped by name\n" }
    expect run_command("prune store --keep 1").stdout == "removed 1 backup and 1 stored copy\n"
  })
}

test "a gone file that a pattern matches can still be undeleted" with scenarios {
  with_gone_report(2, () => {
    if each(false, true) { save("work/report.docx", "") }
    for _ in 0..7 { expect back_up_skipping("*.docx").exit_code == 0 }
    expect not restored_after_prune().has("work/report.docx")
    _ = run_command("restore store --to all --undelete work")
    expect files_in("all")["work/report.docx"] == document(1500)
    expect run_command("forget store .").stdout == "forgot work/report.docx\n"
  })
}

test "a watched cut that's skipped leaves the plan, but a burst within its watch brings it back"
    with scenarios {
  with_watched_ledger(each(Remnant.all), () => {
    burst_night = each(3, 6, 7)
    for night in 3..burst_night {
      expect back_up_skipping("*.csv")
        == CommandResult { stdout: "backup {night}: 6 files, 1 skipped by name\n" }
      expect run_command("plan store").stdout
        == "restore as of backup {night}: 6 up to date, 0 rolled back\n"
      prune_to_newest()
    }

    empty_bystanders()
    expect back_up_skipping("*.csv").stdout.contains("burst of damage")
    expected = if burst_night < 7 { some(good_ledger) } else { none }
    expect restored_after_prune().get("ledger.csv") == expected
    expect scenarios.read_file_bytes(stored_path(good_ledger)) == expected
  })
}

test "a file that's skipped isn't taken to have moved to one that only resembles it"
    with scenarios {
  with_office(() => {
    _ = back_up()
    save("report.docx", "")
    expect back_up_skipping("work")
      == CommandResult { stdout: "backup 2: 2 files, 1 added, 1 skipped by name\n" }
  })
}

test "a flag follows a file out of a skipped folder, and stays there too if it's only copied"
    with scenarios {
  with_office(() => {
    for bytes in [good_ledger, Wreck.cut.bytes] {
      save("box/ledger.csv", bytes)
      _ = back_up()
    }

    is_copied = each(false, true)
    if is_copied {
      save("ledger.csv", Wreck.cut.bytes)
    } else {
      rename("box/ledger.csv", "ledger.csv")
    }

    changes = if is_copied { "1 copied, 2 flagged" } else { "1 moved, 1 flagged" }
    expect back_up_skipping("box").stdout.lines()[0]
      == "backup 3: 3 files, {changes}, 1 skipped by name"

    restored = restored_after_prune()
    expect restored["ledger.csv"] == good_ledger
    expect restored.get("box/ledger.csv") == if is_copied { some(good_ledger) } else { none }
  })
}

test "junk is skipped and pruned, and a ledger that vanishes and is begun again is flagged"
    with scenarios {
  with_empty_store(() => {
    for day in ["mon", "tue"] {
      scenarios.write_file("{day}/notes.txt", "call the bank\n")
      scenarios.write_file("{day}/docs/b.TMP", "capital letters\n")
      scenarios.write_file("{day}/docs/a.tmp.txt", "a real note\n")
      scenarios.write_file("{day}/a.tmp", "scratch\n")
    }

    rents = numbered_lines(1, 28, day => "2027-01-{day.zero_pad(2)},rent,{100 + day}.00")
    scenarios.write_file("mon/ledger.csv", "date,what,amount\n".bytes + rents)
    scenarios.write_file("mon/docs/~$letter.docx", "lock\n")
    for at, name in ["1.tmp", "2.txt", "3.txt", "4.txt", "5.txt"] {
      scenarios.write_file("mon/docs/cache/{name}", "cached page {at + 1}\n")
    }

    expect run_command("backup store mon")
      == CommandResult { stdout: "backup 1: 11 files, 11 added\n" }
    skips = "--skip '*.tmp' --skip '~$*' --skip 'cache*' --skip 'note?.txt' --skip mon"
    expect run_command("backup store mon {skips}")
      == CommandResult { stdout: "backup 2: 4 files, 3 skipped by name\n" }
    expect run_command("plan store")
      == CommandResult { stdout: "restore as of backup 2: 4 up to date, 0 rolled back\n" }
    expect run_command("prune store --keep 1")
      == CommandResult { stdout: "removed 1 backup and 7 stored copies\n" }
    expect run_command("backup store mon --skip docs/cache")
      == refusal(`can't skip "docs/cache": a pattern can't be empty or have a /`)
    expect run_command("backup store tue --skip Thumbs.db")
      == CommandResult { stdout: "backup 3: 4 files, 1 added, 1 missing\n" }

    scenarios.wait(1m)
    scenarios.write_file("tue/ledger.csv", "date,what,amount\n2027-02-01,tax,9.00\n")
    expect run_command("backup store tue") == CommandResult {
      exit_code: 1,
      stdout: "backup 4: 5 files, 1 changed, 1 flagged\nflagged {shrank}\n",
    }
  })
}
