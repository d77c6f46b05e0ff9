import ./paths
import ./plan
import ./samples { backups, contents_of, letter, next_backup, noise, saved, scan_of, sources_of }

test "a file that can't be read keeps its place, though a copy of it turns up" {
  previous = backups([[saved("a", letter("rent"), 1)]])
  var scan = scan_of([saved("b", letter("rent"), 2)])
  scan.unstorable["a"] = :unreadable("it's busy")
  next = next_manifest(previous, scan, sources_of(previous, scan), Map(), Moment.epoch())
  expect next.files["a"].history.latest().is_flagged()
  expect next.files["b"].origin == :copied("a")
}

test "a gone file's bytes are held however many backups pass" {
  others = [saved("b", "b", 1), saved("c", "c", 1)]
  var backup = backups([[saved("a", letter("rent"), 1)] + others])
  for _ in 1..=20 {
    backup = next_backup(backup, others)
    expect backup.files["a"].history.latest().is_gone()
    expect backup.needs().size == backup.files.size
  }
}

test "a deletion isn't blamed on what can't be read elsewhere" {
  others = [saved("b", "b", 1), saved("work/c", "c", 1), saved("work/a", "d", 1)]
  var previous = backups([[saved("a", letter("rent"), 1)] + others])
  previous.unstorable["shut"] = :unreadable("access is denied")

  // It's a new file, a known file of the same name, a known folder or one that was shut before.
  blocked = each("new", "work/a", "work", "shut")
  var scan = scan_of(others)
  scan.folders["shut"] = 0o700
  scan.files.retain((path, _) => not paths.is_under(path, blocked))
  scan.unstorable[blocked] = :unreadable("access is denied")
  next = next_manifest(previous, scan, sources_of(previous, scan), Map(), Moment.epoch())
  expect next.files["a"].history.latest().verdict == :watched
}

test "a new file with a deleted one's name and inode doesn't cost that its good copy" {
  backup = backups([
    [saved("ann/notes", letter("rent"), 1)],
    [saved("ann/notes", "", 2)],
    [saved("bob/notes", letter("tax"), 3, "ann/notes")],
  ])
  expect backup.needs().has(contents_of(letter("rent"), 1).digest)
}

table Bytes | bytes: List<u8> {
  empty     | []
  garbage   | noise(900)
  cut       | letter("rent", 200)[..4096]
  good      | letter("rent", 200)
  edited    | letter("rent", 210)
  small     | letter("rent", 3)
  unrelated | letter("tax", 200)
}

table Place     | path: Str {
  same_name     | "bob/notes.txt"
  same_folder   | "ann/other.txt"
  nothing_alike | "other"
}

data Newcomer { place: Place, bytes: Bytes, has_its_inode: Bool }

test "whatever turns up elsewhere when a flagged file goes, a restore has its good bytes" (
  newcomers: List<Newcomer>,
) {
  good = contents_of(Bytes.good.bytes, 1)
  previous = backups([
    [saved("ann/notes.txt", Bytes.good.bytes, 1)],
    [saved("ann/notes.txt", each(Bytes.empty, Bytes.garbage, Bytes.cut).bytes, 2)],
  ])

  files = newcomers.map(file => {
    created_as = if file.has_its_inode { "ann/notes.txt" } else { file.place.path }
    saved(file.place.path, file.bytes.bytes, 3, created_as)
  })

  planned = plan.propose(next_backup(previous, files), Map()).files
  expect planned.any(file => file.choice.contents.digest == good.digest)
}
