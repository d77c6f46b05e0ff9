// Watching a cut file: what carries the watch on, what ends it and what flags it.
import server/scenarios { CommandResult, run_command }
import ../main { with_empty_store }
import ../samples { rows, zeros }
import ./office {
  add_to, allow_access, back_up, deny_access, files_in, flags_of_next_backup, inside_refusal,
  prune_to_newest, refusal, remove, restored_after_prune, save, stored_path, with_office,
}
import ./setups {
  Mishap, Remnant, add_bystanders, bystanders, empty_bystanders, good_ledger, numbered_lines,
  with_watched_ledger,
}

type Sequel =
  | adds_rows(count: u8)
  | adds_odd_byte
  | cuts(bytes: u8)
  | halves
  | undoes
  | unreadable
  | missing

type Sequels = List<Sequel> where 1 <= it.size <= 4

fn Sequel.done_on(self, bytes: [u8], remnant: Remnant) -> List<u8> {
  match self {
    :adds_rows(count) => bytes + rows(1001, 1000 + Int(count))
    :adds_odd_byte => bytes + [0xe9, '\n']
    :cuts(count) => bytes[..max(bytes.size - count, 0)]
    :halves => bytes[..bytes.size * 2 / 5]
    :undoes => bytes.first_items(remnant.bytes.size)
    :unreadable | :missing => bytes
  }
}

type Blow = burst | mass_loss | emptied | zeroed

fn Blow.fall(self) {
  match self {
    :burst => empty_bystanders()
    :mass_loss => for name in bystanders { remove(name) }
    :emptied | :zeroed => {
      allow_access()
      save("ledger.csv", zeros(if self is :emptied { 0 } else { 5200 }))
    }
  }
}

fn is_ledger_watched() -> Bool {
  run_command("plan store").stdout.contains("ledger.csv stays as it is")
}

// Returns what a restore has for the ledger, if the next backup finds a burst.
fn ledger_after_burst() -> List<u8> {
  empty_bystanders()
  expect back_up().stdout.contains("burst of damage")
  restored_after_prune()["ledger.csv"]
}

type WatchEnd = runs_out | accepted | put_back | repaired | retyped

test "a watch that's carried on ends five backups after it began" with scenarios {
  with_watched_ledger(each(Remnant.all), () => {
    burst_night = each(6, 7)
    for night in 3..=burst_night {
      add_to("ledger.csv", rows(night, night))
      if night < burst_night { expect back_up().exit_code == 0 and is_ledger_watched() }
    }

    expect ledger_after_burst()
      == if burst_night == 6 { good_ledger } else { files_in("office")["ledger.csv"] }
  })
}

test "a second cut with a sign of its own has its own watch, unless it's mended" with scenarios {
  with_watched_ledger(:first_rows, () => {
    is_mended = each(false, true)
    for last in [20, if is_mended { 101 } else { 21 }] {
      save("ledger.csv", rows(1, last))
      for _ in 0..2 { expect back_up().exit_code == 0 and is_ledger_watched() }
    }

    expect ledger_after_burst() == rows(1, if is_mended { 101 } else { 100 })
  })
}

test "a bad copy of a watched file neither stops a backup nor ends the watch" with scenarios {
  with_watched_ledger(:cut_in_line, () => {
    path = stored_path(Remnant.cut_in_line.bytes)
    if each(false, true) { scenarios.remove_file(path) } else { scenarios.write_file(path, "junk") }
    save("ledger.csv", good_ledger[..3000])
    expect ledger_after_burst() == good_ledger
  })
}

test "a ledger that's replaced by 20 short rows, and gains one in a burst, comes back whole"
    with scenarios {
  with_office(() => {
    whole = numbered_lines(1, 2000, row => "2026-01-01,Rent for the Oak Street office,{row}.00")
    add_bystanders()
    for bytes in [whole, numbered_lines(1, 20, row => "2027-01-02,tax,{row}.00")] {
      save("ledger.csv", bytes)
      _ = back_up()
    }

    add_to("ledger.csv", "2027-01-02,tax,21.00\n")
    expect ledger_after_burst().size == whole.size
    expect files_in("new")["ledger.csv"] == whole
  })
}

test "a ledger that's cut one night and emptied the next comes back whole" with scenarios {
  with_office(() => {
    for size in [26_000, 1001, 0] {
      save("ledger.csv", rows(1, 2000)[..size])
      _ = back_up()
    }

    expect run_command("plan store").stdout.lines()[1]
      == "ledger.csv comes from backup 1: backup 3 found that it was emptied"
    expect restored_after_prune()["ledger.csv"] == rows(1, 2000)
  })
}

test "damage flags a cut just while it's watched, and is the reason given" with scenarios {
  with_watched_ledger(each(Remnant.all), () => {
    remnant = files_in("office")["ledger.csv"]
    night = each(6, 7)
    for _ in 3..night { _ = back_up() }
    save("ledger.csv", "")
    for _ in 0..7 {
      expect flags_of_next_backup() == ["ledger.csv: it was emptied"]
    }

    expect restored_after_prune()["ledger.csv"] == if night == 6 { good_ledger } else { remnant }
  })
}

test "a night when it can't be read doesn't flag a watched cut" with scenarios {
  with_watched_ledger(:first_rows, () => {
    _ = Mishap.unreadable.befall("ledger.csv", 0)
    expect run_command("plan store").stdout.contains("ledger.csv comes from backup 2")
    add_to("ledger.csv", rows(1, each(0, 1)))
    expect flags_of_next_backup() == [] and is_ledger_watched()
    expect restored_after_prune() == files_in("office")
  })
}

test "however a watch that's carried on ends, later work is kept, and it's harmless just once"
    with scenarios {
  set_time_limit(120s)
  with_watched_ledger(:first_rows, () => {
    end = each(WatchEnd.all)
    for last in 101..=if end is :runs_out { 105 } else { 102 } {
      save("ledger.csv", rows(1, last))
      _ = back_up()
    }

    match end {
      :runs_out => {}
      :accepted => expect run_command("accept store ledger.csv").stdout == "accepted ledger.csv\n"
      :put_back | :repaired => save("ledger.csv", good_ledger)
      :retyped => save("ledger.csv", rows(201, 300))
    }

    if end is not :put_back { add_to("ledger.csv", rows(1, 1)) }
    expect back_up().exit_code == 0 and not is_ledger_watched()
    if each(false, true) {
      expect ledger_after_burst() == files_in("office")["ledger.csv"]
      return
    }

    // It takes a second watch to make shrinking normal.
    for last in [50, 51] {
      for bytes in [good_ledger, rows(1, last)] {
        save("ledger.csv", bytes)
        _ = back_up()
      }

      expect is_ledger_watched() == (last == 50)
    }
  })
}

test "however a watched ledger is added to or cut, a burst or damage brings it back whole" (
  remnant: Remnant,
  sequels: Sequels,
  blow: Blow,
) with scenarios {
  set_time_limit(300s)
  with_watched_ledger(remnant, () => {
    var on_disk = copy remnant.bytes
    for at, sequel in sequels {
      prune_to_newest()
      on_disk = sequel.done_on(on_disk, remnant)
      save("ledger.csv", on_disk)
      if sequel is :missing { remove("ledger.csv") }
      if sequel is :unreadable { deny_access(["ledger.csv"]) }

      if at == sequels.size - 1 { blow.fall() }

      _ = back_up()
      allow_access()
    }

    expect restored_after_prune().get("ledger.csv") == good_ledger
  })
}

test "ledgers that are added to or cut again while they're watched come back whole" with scenarios {
  with_empty_store(() => {
    stock = "item,count\n".bytes + rows(1, 30)
    save("a.txt", "rent is due on Monday\n")
    save("b.txt", "order more paper\n")
    save("c.txt", "send the tax form\n")
    save(
      "ledger.csv",
      "date,amount\n".bytes + numbered_lines(1, 30, day => "2027-01-{day.zero_pad(2)},{100 + day}"),
    )
    save("notes.txt", numbered_lines(1, 15, client => "call client {client} about the order"))
    save("stock.csv", stock)
    var expected = files_in("office")
    scenarios.write_file(stored_path(expected["a.txt"]), expected["a.txt"])
    expect run_command("prune store --keep 1").exit_code == 2
    expect back_up() == CommandResult { stdout: "backup 1: 6 files, 6 added\n" }

    save("ledger.csv", "2027-02-01,7\n2027-02-02,8\n")
    save("notes.txt", "all calls made\n")
    save("stock.csv", stock[..345])
    expect back_up() == CommandResult { stdout: "backup 2: 6 files, 3 changed\n" }

    for name in ["a.txt", "b.txt", "c.txt"] { save(name, "") }
    add_to("ledger.csv", "2027-02-03,9\n")
    save("notes.txt", "one call is left\n")
    save("stock.csv", stock[..280])
    expect back_up() == CommandResult {
      exit_code: 1,
      stdout: """
        backup 3: 6 files, 6 changed, 5 flagged
        burst of damage: 5 files since backup 2
        flagged a.txt: it was emptied
        flagged b.txt: it was emptied
        flagged c.txt: it was emptied
        flagged ledger.csv: it lost over half of its size
        flagged stock.csv: it now stops in the middle of a line

        """,
    }

    expect run_command("prune store --keep 1")
      == CommandResult { stdout: "removed 2 backups and 4 stored copies\n" }
    expect run_command("restore store --to office/sub") == refusal(inside_refusal)
    expect run_command("restore store --to office2") == CommandResult {
      stdout: """
        restore as of backup 3: 1 up to date, 5 rolled back
        a.txt comes from backup 1: backup 3 found that it was emptied
        b.txt comes from backup 1: backup 3 found that it was emptied
        c.txt comes from backup 1: backup 3 found that it was emptied
        ledger.csv comes from backup 1: backup 3 found that it lost over half of its size
        stock.csv comes from backup 1: backup 3 found that it now stops in the middle of a line
        wrote 6 files to office2

        """,
    }

    expected["notes.txt"] = "one call is left\n".bytes
    expect files_in("office2") == expected
  })
}
