// Looking up a file's versions, and choosing with `--pick` and `--only`.
import server/scenarios { CommandResult, run_command }
import ../samples { letter }
import ./office {
  back_up, files_in, make_link, mode_of, refusal, remove, save, set_mode, with_office,
}
import ./setups { edit_move_and_empty, with_gone_report }

test "history and show list renames, sizes and measures" with scenarios {
  with_office(() => {
    edit_move_and_empty()
    expect run_command("history store lease.txt").stdout == """
      BACKUP  FILE                             BYTES  ENTROPY  BLANK  KIND   VERDICT
           1  rent.txt                           910     3.79     0%  text   sound
           2  rent.txt                           956     3.79     0%  text   sound
           3  lease.txt (moved from rent.txt)    956     3.79     0%  text   sound
           4  lease.txt                            0     0.00     0%  empty  flagged: was emptied

      """
    expect run_command("show store 3").stdout.lines()[2..]
      == ["     3  lease.txt (moved from rent.txt)    956     3.79     0%  text  sound"]
    expect run_command("history store nope") == refusal("no backup has a file at nope")
  })
}

test "the user may pick any version of a file, across its moves" with scenarios {
  with_office(() => {
    edit_move_and_empty()
    for at, lines in [20, 21, 21, 0] {
      restored = run_command("restore store --to new{at} --pick lease.txt {at + 1}")
      expect restored.stdout.contains("lease.txt comes from backup {at + 1}: you asked for it\n")
      expect files_in("new{at}")["lease.txt"] == letter("rent", lines)
    }

    for number in [0, 5] {
      expect run_command("plan store --pick lease.txt {number}")
        == refusal("there's no version of lease.txt from backup {number}")
    }
  })
}

test "--only keeps just its places and the folders above them, and speaks of nothing else"
    with scenarios {
  with_office(() => {
    tops = ["staff/pay", "staff/payroll"]
    for top in tops {
      for name in ["cut", "emptied", "fine", "old/gone"] {
        save("{top}/{name}", letter("{top} {name}", 20))
      }
    }

    set_mode("staff", 0o750)
    make_link("fine", "office/staff/pay/link")
    make_link("fine", "office/staff/payroll/link")
    _ = back_up()
    for top in tops {
      save("{top}/cut", letter("{top} cut", 5))
      save("{top}/emptied", "")
      remove("{top}/old/gone")
    }

    _ = back_up()
    command = "restore store --to new --only staff/pay --only rent.txt --only staff/pay/cut"
    expect run_command(command) == CommandResult {
      stdout: """
        restore as of backup 2: 3 up to date, 1 rolled back
        staff/pay/emptied comes from backup 1: backup 2 found that it was emptied
        staff/pay/cut stays as it is, though backup 2 found that it lost over half of its size
        skipped staff/pay/link: it isn't an ordinary file or folder
        leaving out 1 gone file
        wrote 4 files to new

        """,
    }

    expect files_in("new").keys().sorted()
      == ["rent.txt", "staff/pay/cut", "staff/pay/emptied", "staff/pay/fine"]
    expect mode_of("new/staff") == 0o750 and mode_of("new/staff/pay/old") is not none
    expect mode_of("new/staff/payroll") is none and mode_of("new/work") is none

    _ = run_command("restore store --to whole")
    expect mode_of("new") == mode_of("whole")
    expect run_command("plan store --only .") == run_command("plan store")
    expect run_command("plan store --only staff/pay/old").stdout
      == "restore as of backup 2: 0 up to date, 0 rolled back\nleaving out 1 gone file\n"
    expect run_command("plan store --only staff/pay/old --as-of 1").stdout
      == "restore as of backup 1: 1 up to date, 0 rolled back\n"
  })
}

test "--only refuses a place with nothing planned, and won't drop a pick" with scenarios {
  with_gone_report(2, () => {
    place = each("work", "rent", "/")
    expect run_command("restore store --to new --only rent.txt --only {place}")
      == refusal("the plan has no file or folder at {place}")
    expect run_command("restore store --to new --undelete . --only work --pick rent.txt 2")
      == refusal("--only work would drop the pick of rent.txt")
    expect mode_of("new") is none
    expect run_command("plan store --undelete work --only rent.txt").stdout
      == "restore as of backup 2: 1 up to date, 0 rolled back\n"
  })
}

test "--only goes by a file's latest path, and leaves it the place that it had" with scenarios {
  with_gone_report(2, () => {
    save("work", "a list")
    _ = back_up()
    expect run_command("plan store --undelete . --only work.recovered").exit_code == 2
    expect run_command("restore store --to new --undelete . --only work/report.docx").stdout
      .contains("\nwork/report.docx (as work.recovered/report.docx) comes from backup 1: ")
    expect files_in("new").keys() == ["work.recovered/report.docx"]
  })
}
