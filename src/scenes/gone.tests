// When a file is gone, how that's reported, and what ends it.
import server/scenarios { CommandResult, run_command }
import ../samples { document, rows }
import ./office {
  allow_access, back_up, deny_access, files_in, flags_of_next_backup, gone_list, make_link,
  prune_to_newest, remove, remove_folder, restored_after_prune, save, with_office,
}
import ./setups { good_ledger, shrank, with_gone_report }

// The ledger has been gone for that many backups.
fn with_gone_ledger(nights: Int, scene: fn()) {
  with_office(() => {
    save("ledger.csv", good_ledger)
    _ = back_up()
    remove("ledger.csv")
    for _ in 0..nights { expect flags_of_next_backup() == [] }
    scene()
  })
}

test "a backup ends by saying that five or more files have gone, on that night alone"
    with scenarios {
  with_office(() => {
    count = each(4, 5, 6)
    for at in 0..count {
      for folder in ["kept", "lost"] { save("{folder}/{at}", "{folder} {at}") }
    }

    _ = back_up()
    remove("rent.txt")
    _ = back_up()
    remove_folder("lost")
    make_link("kept", "office/link")
    alarm = if count < 5 { "" } else { "{count} files have gone since backup 2\n" }
    expect back_up() == CommandResult {
      exit_code: if count < 5 { 0 } else { 1 },
      stdout: """
        backup 3: {count + 1} files, {count} missing
        skipped link: it isn't an ordinary file or folder
        {alarm}
        """,
    }

    expect back_up().exit_code == 0
  })
}

test "gone files are listed in order of path, as of any backup" with scenarios {
  with_gone_report(9, () => {
    for name in ["z", "a"] { save(name, name) }
    _ = back_up()
    for name in ["z", "a"] { remove(name) }
    _ = back_up()
    expect run_command("gone store") == CommandResult {
      stdout: """
        a: 1 byte, gone since backup 11
        work/report.docx: 1,500 bytes, gone since backup 2
        z: 1 byte, gone since backup 11

        """,
    }

    expect run_command("gone store --as-of 10").stdout
      == "work/report.docx: 1,500 bytes, gone since backup 2\n"
  })
}

test "a missing file that's flagged isn't gone" with scenarios {
  with_office(() => {
    for at in 0..5 { save("lost/{at}", "lost {at}") }
    _ = back_up()
    remove_folder("lost")
    expect back_up().stdout.ends_with("flagged lost/4: it went missing\n")
    expect run_command("gone store") == CommandResult { stdout: "nothing is gone\n" }
  })
}

test "a deleted file stays deleted, though its folder can't be read one night" with scenarios {
  with_office(() => {
    _ = back_up()
    remove("work/report.docx")
    _ = back_up()
    deny_access(["work"])
    _ = back_up()
    allow_access()
    expect flags_of_next_backup() == []
    expect restored_after_prune() == files_in("office")
  })
}

test "a file is gone until it's accepted or its bytes turn up, however late" with scenarios {
  with_gone_report(each(2, 9), () => {
    if each(false, true) {
      expect run_command("accept store .").stdout == "accepted work/report.docx\n"
      expect gone_list() == "nothing is gone\n"
    } else {
      save(each("work/report.docx", "found.docx"), document(1500))
    }

    expect back_up().exit_code == 0 and gone_list() == "nothing is gone\n"
    expect restored_after_prune() == files_in("office")
    expect files_in("store/contents").size == files_in("office").size
  })
}

test "a file at a gone file's path is its next version, however late" with scenarios {
  with_gone_report(each(2, 9), () => {
    save("work/report.docx", "")
    expect flags_of_next_backup() == ["work/report.docx: it was emptied"]
    expect restored_after_prune()["work/report.docx"] == document(1500)
  })
}

test "a gone ledger that's begun again is flagged, and outlasts any pruning" with scenarios {
  with_gone_ledger(each(1, 8), () => {
    for last in 901..=907 {
      save("ledger.csv", rows(901, last))
      expect flags_of_next_backup() == [shrank]
      prune_to_newest()
    }

    expect restored_after_prune()["ledger.csv"] == good_ledger
  })
}

test "a gone file's next version is flagged for its size just if that's under a tenth"
    with scenarios {
  with_gone_ledger(1, () => {
    size = each(1, 519, 520, 521)
    save("ledger.csv", good_ledger[..size])
    expect flags_of_next_backup() == if size < 520 { [shrank] } else { [] }
  })
}
