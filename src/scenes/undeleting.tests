// Bringing gone files back, or forgetting them.
import server/scenarios { CommandResult, run_command }
import ../main { with_empty_store }
import ../samples { document, letter }
import ./office {
  back_up, files_in, flags_of_next_backup, gone_list, mode_of, prune_to_newest, refusal, remove,
  remove_folder, save, set_mode, time_of, with_office,
}
import ./setups { with_gone_report }

table Paper | path: Str {
  ann       | "clients/ann"
  bob       | "clients/old/bob"
  list      | "clients.txt"
}

type Chore = writes(Paper) | shortens(Paper) | loses(Paper) | forgets(Paper) | waits_a_week
type Chores = List<(Chore, Bool)> where it.size <= 10

test "a gone file is left out of a restore, but can be picked" with scenarios {
  with_office(() => {
    _ = back_up()
    remove("rent.txt")
    for _ in 0..each(1, 7) { expect back_up().exit_code == 0 }
    _ = run_command("restore store --to without")
    expect not files_in("without").has("rent.txt")
    _ = run_command("restore store --to new --pick rent.txt 1")
    expect files_in("new")["rent.txt"] == letter("rent", 20)
    expect run_command("plan store --pick rent.txt 2").exit_code == 2
  })
}

test "a plan says that it leaves a gone file out, unless that's picked, which wins" with scenarios {
  with_gone_report(9, () => {
    heading = "restore as of backup 9: 1 up to date, 0 rolled back"
    expect run_command("restore store --to new")
      == CommandResult { stdout: "{heading}\nleaving out 1 gone file\nwrote 1 file to new\n" }
    expect run_command("plan store --pick work/report.docx 1{each("", " --undelete .")}").stdout
      == "{heading}, 1 picked\nwork/report.docx comes from backup 1: you asked for it\n"
  })
}

test "an undeleted file is as it was last read, with its time and all its permissions"
    with scenarios {
  with_office(() => {
    for lines in [20, 5, 5] {
      save("staff/pay/ann.txt", letter("pay", lines))
      set_mode("staff", 0o750)
      set_mode("staff/pay", 0o710)
      set_mode("staff/pay/ann.txt", 0o640)
      _ = back_up()
    }

    (before, time) = (files_in("office"), time_of("office/staff/pay/ann.txt"))
    remove_folder("staff")
    for _ in 0..each(1, 9) {
      _ = back_up()
      prune_to_newest()
    }

    expect run_command("restore store --to new --undelete staff/").stdout.ends_with("""
      : 2 up to date, 0 rolled back, 1 undeleted
      staff/pay/ann.txt comes from backup 2: it has been gone since backup 4
      wrote 3 files to new

      """)
    expect files_in("new") == before and time_of("new/staff/pay/ann.txt") == time
    expect mode_of("new/staff") == 0o750 and mode_of("new/staff/pay") == 0o710
    expect mode_of("new/staff/pay/ann.txt") == 0o640
  })
}

test "places to undelete may overlap, but each needs a gone file as of that backup" with scenarios {
  with_gone_report(2, () => {
    save("work/report.docx", document(1600, 2))
    _ = back_up()
    expect run_command("plan store --undelete .") == refusal("backup 3 has no gone file at .")

    command = "restore store --to new --as-of 2 --undelete ."
    place = each("rent.txt", "wor", "work/report")
    expect run_command("{command} --undelete {place}")
      == refusal("backup 2 has no gone file at {place}")
    expect run_command("{command} --undelete work --pick rent.txt 2").stdout.lines()[0]
      == "restore as of backup 2: 0 up to date, 0 rolled back, 1 picked, 1 undeleted"
    expect files_in("new")["work/report.docx"] == document(1500)
  })
}

test "forget names each gone file once, and touches nothing else" with scenarios {
  with_office(() => {
    names: List<Text> = ["old/z", "old/a", "lost", "cut"]
    for name in names { save(name, letter(name, 20)) }
    _ = back_up()
    remove("old/z")
    save("lost", "")
    _ = back_up()
    for name in ["old/a", "lost"] { remove(name) }
    save("rent.txt", "")
    save("cut", letter("cut", 5))
    _ = back_up()

    before = files_in("store")
    for place in ["lost", "rent.txt", "typo"] {
      expect run_command("forget store old {place}")
        == refusal("backup 3 has no gone file at {place}")
    }

    expect files_in("store") == before
    (planned, listed) = (run_command("plan store").stdout, run_command("list store"))
    expect run_command("forget store old/z . old")
      == CommandResult { stdout: "forgot old/a\nforgot old/z\n" }
    expect run_command("plan store").stdout + "leaving out 2 gone files\n" == planned
    expect run_command("list store") == listed
    for command in ["show store", "history store old/a"] {
      expect run_command(command).stdout.ends_with("accepted: went missing\n")
    }
  })
}

test "a forgotten file's bytes are freed once no kept backup needs them" with scenarios {
  with_gone_report(each(2, 9), () => {
    _ = back_up()
    _ = run_command("forget store work")
    expect gone_list() == "nothing is gone\n"
    expect run_command("prune store --keep 2").stdout == "removed 0 backups and 0 stored copies\n"
    expect run_command("prune store --keep 1").stdout == "removed 1 backup and 1 stored copy\n"

    // Nothing goes back to those bytes, even in a burst.
    save("work/report.docx", "")
    remove("rent.txt")
    expect flags_of_next_backup() == ["rent.txt: it went missing"]
    expect run_command("verify store").exit_code == 0
  })
}

test "after any losses, backups and prunes, each gone file is undeleted as it was last read" (
  chores: Chores,
) with scenarios {
  set_time_limit(300s)
  with_office(() => {
    for paper in Paper.all { save(paper.path, letter(paper.name)) }
    var last_read = files_in("office")
    _ = back_up()
    save("rent.txt", "")
    for at, (chore, is_pruned) in chores {
      present = files_in("office")
      match chore {
        :writes(paper) | :shortens(paper) => {
          last_read[paper.path] =
            letter(paper.name, if chore is :writes(_) { 61 + at } else { 20 - at })
          save(paper.path, last_read[paper.path])
        }
        :loses(paper) => if present.has(paper.path) { remove(paper.path) }
        :forgets(paper) => {
          is_gone = last_read.has(paper.path) and not present.has(paper.path)
          expect run_command("forget store {paper.path}").exit_code == if is_gone { 0 } else { 2 }
          if is_gone { _ = last_read.swap_remove(paper.path) }
        }
        :waits_a_week => for _ in 0..6 { _ = back_up() }
      }

      expect flags_of_next_backup() == ["rent.txt: it was emptied"]
      if is_pruned { prune_to_newest() }
    }

    for options in ["plain", "all --undelete .", "part --undelete . --only clients"] {
      var expected = copy last_read
      office = files_in("office")
      if options == "plain" { expected.retain((path, _) => office.has(path)) }
      if options.contains("--only") { expected.retain((path, _) => path.starts_with("clients/")) }
      if options.contains("--undelete") and office.size == last_read.size { expected = Map() }
      _ = run_command("restore store --to {options}")
      expect files_in(options.cut(' ').0) == expected
    }
  })
}

test "a lost clients folder is reported, brought back alone and forgotten" with scenarios {
  with_empty_store(() => {
    save("clients/ledger.csv", "date,what,amount\n2027-01-04,rent,900\n2027-01-05,paper,12\n")
    save("clients/a.txt", "the first contract\n")
    save("clients/b.txt", "the second contract\n")
    save("clients/c.txt", "the third contract\n")
    clients = files_in("office")
    for at in 1..=5 { save("n{at}.txt", "note {at}\n") }
    save("old/a.txt", "an old draft\n")
    save("old/b.txt", "an older draft\n")
    expect back_up() == CommandResult { stdout: "backup 1: 11 files, 11 added\n" }

    remove_folder("old")
    for name in ["a", "b", "c"] { remove("clients/{name}.txt") }
    expect back_up() == CommandResult {
      exit_code: 1,
      stdout: "backup 2: 6 files, 5 missing\n5 files have gone since backup 1\n",
    }

    save("clients/ledger.csv", "")
    expect back_up() == CommandResult {
      exit_code: 1,
      stdout: "backup 3: 6 files, 1 changed, 1 flagged\nflagged clients/ledger.csv: it was emptied\n",
    }

    expect run_command("restore store --to out --undelete . --only clients") == CommandResult {
      stdout: """
        restore as of backup 3: 0 up to date, 1 rolled back, 3 undeleted
        clients/a.txt comes from backup 1: it has been gone since backup 2
        clients/b.txt comes from backup 1: it has been gone since backup 2
        clients/c.txt comes from backup 1: it has been gone since backup 2
        clients/ledger.csv comes from backup 1: backup 3 found that it was emptied
        wrote 4 files to out

        """,
    }

    expect files_in("out") == clients
    expect run_command("forget store clients") == CommandResult {
      stdout: "forgot clients/a.txt\nforgot clients/b.txt\nforgot clients/c.txt\n",
    }

    expect run_command("gone store") == CommandResult {
      stdout: """
        old/a.txt: 13 bytes, gone since backup 2
        old/b.txt: 15 bytes, gone since backup 2

        """,
    }

    expect run_command("plan store") == CommandResult {
      stdout: """
        restore as of backup 3: 5 up to date, 1 rolled back
        clients/ledger.csv comes from backup 1: backup 3 found that it was emptied
        leaving out 2 gone files

        """,
    }
  })
}
