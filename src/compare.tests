import ./paths
import ./samples { backups, contents_of, letter, next_backup, saved, scan_of }

test "a file that can't be read keeps its place, though a copy of it turns up" {
  previous = backups([[saved("a", letter("rent"), 1)]])
  var scan = scan_of([saved("b", letter("rent"), 2)])
  scan.skipped["a"] = :unreadable("it's busy")
  next = next_manifest(previous, scan, moves.follow(previous, scan), Map(), Moment.epoch())
  expect next.files["a"].history.latest().is_flagged()
  expect next.files["b"].origin == :copied("a")
}

test "a deleted file's bytes are held for five backups, and then let go" {
  others = [saved("b", "b", 1), saved("c", "c", 1)]
  var backup = backups([[saved("a", letter("rent"), 1)] + others])
  for night in 1..=6 {
    backup = next_backup(backup, others)
    expect backup.files.has("a") == (night <= 5)
    expect backup.needs().size == backup.files.size
  }
}

test "a deletion isn't blamed on what can't be read elsewhere" {
  others = [saved("b", "b", 1), saved("work/c", "c", 1), saved("work/a", "d", 1)]
  var previous = backups([[saved("a", letter("rent"), 1)] + others])
  previous.skipped["shut"] = :unreadable("access is denied")

  // It's a new file, a known file of the same name, a known folder or one that was shut before.
  blocked = each("new", "work/a", "work", "shut")
  var scan = scan_of(others)
  scan.folders["shut"] = 0o700
  scan.files.retain((path, _) => not paths.is_under(path, blocked))
  scan.skipped[blocked] = :unreadable("access is denied")
  next = next_manifest(previous, scan, moves.follow(previous, scan), Map(), Moment.epoch())
  expect next.files["a"].history.latest().verdict == :watched
}

test "a new file with a deleted one's name and inode doesn't cost that its good copy" {
  backup = backups([
    [saved("ann/notes", letter("rent"), 1)],
    [saved("ann/notes", "", 2)],
    [saved("bob/notes", letter("tax"), 3, "ann/notes")],
  ])
  expect backup.needs().has(contents_of(letter("rent"), 1).digest)
}
