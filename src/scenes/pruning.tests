// What `prune` keeps and removes.
import server/scenarios { CommandResult, run_command }
import ../samples { letter, noise }
import ./office {
  back_up, files_in, flags_of_next_backup, prune_to_newest, refusal, restored_after_prune, save,
  stored_path, with_office,
}
import ./setups { add_bystanders, edit_move_and_empty, empty_bystanders }

test "a new store can be verified and pruned" with scenarios {
  with_office(() => {
    expect run_command("verify store")
      == CommandResult { stdout: "checked 0 backups and 0 stored copies: all intact\n" }
    expect run_command("prune store --keep 1")
      == CommandResult { stdout: "removed 0 backups and 0 stored copies\n" }
  })
}

test "a last good version outlives its backup, until the suspicion ends" with scenarios {
  with_office(() => {
    edit_move_and_empty()
    expect run_command("prune store --keep 1")
      == CommandResult { stdout: "removed 3 backups and 1 stored copy\n" }
    for night in 0..8 {
      save("lease.txt", noise(900 + night))
      _ = back_up()
      expect run_command("prune store --keep 1").stdout == "removed 1 backup and 1 stored copy\n"
    }

    expect run_command("restore store --to new").exit_code == 0
    expect files_in("new")["lease.txt"] == letter("rent", 21)
    expect run_command("plan store --pick lease.txt 2").exit_code == 0
    expect run_command("plan store --pick lease.txt 5").exit_code == 2

    _ = run_command("accept store lease.txt")
    expect run_command("prune store --keep 1").stdout == "removed 0 backups and 1 stored copy\n"
  })
}

test "pruning keeps what a later burst would go back to, and no longer than that" with scenarios {
  with_office(() => {
    add_bystanders(3)
    _ = back_up()
    save("rent.txt", letter("rent", 5))
    nights = each(1, 4, 6)
    for _ in 0..nights {
      expect flags_of_next_backup() == []
      prune_to_newest()
    }

    is_watched = nights < 6
    expect (scenarios.read_file_bytes(stored_path(letter("rent", 20))) is not none) == is_watched
    empty_bystanders(3)
    if each(false, true) { save("rent.txt", "") }
    _ = back_up()
    expect restored_after_prune()["rent.txt"] == letter("rent", if is_watched { 20 } else { 5 })
  })
}

test "nothing is pruned if a kept manifest is damaged, or if no backup would be left"
    with scenarios {
  with_office(() => {
    edit_move_and_empty()
    scenarios.write_file("store/manifests/000004", "junk")
    before = files_in("store")
    expect run_command("prune store --keep 2") == refusal("the manifest of backup 4 is damaged")
    expect run_command("prune store --keep 0").exit_code == 2
    expect files_in("store") == before
    expect run_command("restore store --to new --as-of 3").exit_code == 0
  })
}

test "a store that has lost its only manifest isn't called intact, or emptied" with scenarios {
  with_office(() => {
    _ = back_up()
    scenarios.remove_file("store/manifests/000001")
    before = files_in("store")
    expect run_command(each("verify store", "prune store --keep 1"))
      == refusal("the store has stored copies but no backups; a manifest may be missing")
    expect files_in("store") == before

    expect back_up() == CommandResult { stdout: "backup 1: 2 files, 2 added\n" }
    expect restored_after_prune() == files_in("office")
  })
}
