// Saving a file by renaming the old one, as editors and rotated logs do.
import server/scenarios { CommandResult, run_command }
import ../samples { letter, rows }
import ./office {
  back_up, files_in, flags_of_next_backup, remove, rename, restored_after_prune, save, with_office,
}
import ./setups { Work, Wreck, good_ledger, with_cut_ledger }

// Saves a file as some editors do, by renaming the old one and writing a new one.
fn save_by_renaming(path: Str, suffix: Str, bytes: [u8]) {
  rename(path, path + suffix)
  save(path, bytes)
}

type Edit = work(Work) | comes_out_empty | comes_out_cut
data EditorDay { renames: Bool, change: Edit, is_tidied: Bool }
type EditorDays = List<EditorDay> where it.size <= 5

// Returns what `history` says of the ledger after those days, and what a restore has for it.
fn ledger_after(days: [EditorDay], suffix: Str) -> (Text, List<u8>) {
  var history = "", restored = List<u8>()
  with_office(() => {
    var on_disk = copy good_ledger
    save("work/ledger.csv", on_disk)
    _ = back_up()
    for at, day in days {
      on_disk = match day.change {
        :work(work) => work.done_on(on_disk, at)
        :comes_out_empty => []
        :comes_out_cut => on_disk.first_items(4096)
      }

      if day.renames { rename("work/ledger.csv", "work/ledger.csv{suffix}") }
      save("work/ledger.csv", on_disk)
      _ = back_up()
      if day.renames and day.is_tidied { remove("work/ledger.csv{suffix}") }
    }

    history = run_command("history store work/ledger.csv").stdout
    restored = restored_after_prune()["work/ledger.csv"]
  })

  (history, restored)
}

test "a ledger that an editor's save leaves empty is flagged and rolled back" with scenarios {
  with_office(() => {
    save("ledger.csv", good_ledger)
    healthy = files_in("office")
    _ = back_up()
    save_by_renaming("ledger.csv", "~", "")
    expect back_up().stdout == """
      backup 2: 4 files, 1 copied, 1 changed, 1 flagged
      flagged ledger.csv: it was emptied

      """
    remove("ledger.csv~")
    for _ in 0..7 { _ = back_up() }
    expect restored_after_prune() == healthy
  })
}

test "an editor's save of one more row doesn't clear a flagged ledger" with scenarios {
  with_cut_ledger(() => {
    save_by_renaming("ledger.csv", "~", Wreck.cut.bytes + rows(1, 1))
    expect flags_of_next_backup() == [
      "ledger.csv: it only adds to a damaged version",
      "ledger.csv~: it was cut off before its end",
    ]
    expect restored_after_prune()["ledger.csv"] == good_ledger
  })
}

test "rotating a log flags nothing" with scenarios {
  with_office(() => {
    save("app.log", letter("log"))
    _ = back_up()
    save_by_renaming("app.log", each(".1", ".old", "~~", ".bak.1"), "")
    expect back_up() == CommandResult { stdout: "backup 2: 4 files, 1 added, 1 moved\n" }
  })
}

test "however an editor saves a file, it's judged and restored as if it were saved in place" (
  days: EditorDays,
  uses_tilde: Bool,
) with scenarios {
  set_time_limit(300s)
  in_place = days.map(day => EditorDay { ..day, renames: false })
  expect ledger_after(days, if uses_tilde { "~" } else { ".bak" }) == ledger_after(in_place, "")
}
