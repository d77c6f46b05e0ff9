// What a restore writes: bytes, names, permissions and times.
import server/scenarios { CommandResult, run_command }
import ../samples { document, letter, noise }
import ./office {
  back_up, deny_access, files_in, mode_of, refusal, remove, remove_folder, restored_after_prune,
  save, set_mode, set_time, time_of, with_office,
}

type FolderFate = stays | lost | shut | replaced_by_file

// Backs up the report with that modification time, and returns the one that a restore gives it.
fn restored_time(seconds: Int) -> Int? {
  var time: Int? = none
  with_office(() => {
    set_time("work/report.docx", seconds)
    _ = back_up()
    expect restored_after_prune() == files_in("office")
    time = time_of("new/work/report.docx")
  })

  time
}

test "a plan gives a reason for each older version" with scenarios {
  with_office(() => {
    expect run_command("plan store") == refusal("there are no backups yet")
    _ = back_up()
    save("rent.txt", "")
    _ = back_up()
    expect run_command("plan store") == CommandResult {
      stdout: """
        restore as of backup 2: 1 up to date, 1 rolled back
        rent.txt comes from backup 1: backup 2 found that it was emptied

        """,
    }

    expect run_command("plan store --as-of 1").stdout
      == "restore as of backup 1: 2 up to date, 0 rolled back\n"
    expect run_command("plan store --as-of 3") == refusal("there's no backup 3")
  })
}

test "any bytes are restored exactly" (bytes: List<u8>) with scenarios {
  with_office(() => {
    save("any", bytes)
    _ = back_up()
    expect run_command("restore store --to new").exit_code == 0
    expect files_in("new") == files_in("office")
  })
}

test "a restore has each file's last good version, and later work" with scenarios {
  with_office(() => {
    _ = back_up()
    save("work/report.docx", document(300_000, 2))
    save("work/new.txt", "")
    healthy = files_in("office")
    save("rent.txt", noise(900))
    _ = back_up()
    expect run_command("restore store --to new")
      == CommandResult { stdout: run_command("plan store").stdout + "wrote 3 files to new\n" }
    expect files_in("new") == healthy
  })
}

test "a lost file whose name a folder has taken is restored beside it, however long the name"
    with scenarios {
  with_office(() => {
    (name, kept) = each(
      ("n".repeat(245), "n".repeat(245)),
      ("n".repeat(255), "n".repeat(245)),
      ("é".repeat(125), "é".repeat(122)),
    )
    for lines in [20, 0] {
      save(name, letter("tax", lines))
      _ = back_up()
    }

    remove(name)
    save("{name}/new.txt", "new")
    _ = back_up()
    expect run_command("restore store --to new").stdout
      .contains("\n{name} (as {kept}.recovered) comes from backup 1: ")

    var expected = files_in("office")
    expected["{kept}.recovered"] = letter("tax", 20)
    expect files_in("new") == expected
  })
}

test "a private folder that was lost comes back private" with scenarios {
  with_office(() => {
    set_mode("work", 0o700)
    _ = back_up()
    save("work/report.docx", "")
    _ = back_up()
    remove_folder("work")
    _ = back_up()
    _ = restored_after_prune()
    expect mode_of("new/work") == 0o700
  })
}

test "a deleted folder that's made again for a picked file is never more open than it was"
    with scenarios {
  with_office(() => {
    set_mode("work", 0o700)
    _ = back_up()
    remove_folder("work")
    for _ in 0..each(1, 7) { _ = back_up() }
    expect run_command("restore store --to new --pick work/report.docx 1").exit_code == 0
    expect mode_of("new/work") == 0o700
  })
}

test "whatever becomes of a file's folders, they come back with the modes that they had" (
  outer_bits: u8,
  inner_bits: u8,
  fate: FolderFate,
  is_later: Bool,
) with scenarios {
  set_time_limit(120s)
  with_office(() => {
    (outer, inner) = (0o700 | Int(outer_bits % 64), 0o700 | Int(inner_bits % 64))
    for lines in [20, 0] {
      save("staff/pay/ann.txt", letter("pay", lines))
      set_mode("staff", outer)
      set_mode("staff/pay", inner)
      _ = back_up()
    }

    if fate is :lost | :replaced_by_file { remove_folder("staff") }
    if fate is :replaced_by_file { save("staff", "a list") }
    if fate is :shut { deny_access(["staff"]) }

    _ = back_up()
    if is_later { _ = back_up() }
    _ = restored_after_prune()
    place = if fate is :replaced_by_file { "new/staff.recovered" } else { "new/staff" }
    expect mode_of(place) == outer and mode_of("{place}/pay") == inner
  })
}

test "a file that's dated 2413 is restored with that date" with scenarios {
  expect restored_time(13_980_000_000) == 13_980_000_000
}

test "whatever a file's modification time, it's restored to the second" (decades: i8, seconds: u32)
    with scenarios {
  time = Int(decades) * 315_576_000 + seconds
  expect restored_time(time) == time
}
