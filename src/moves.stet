// Works out which known file each scanned file is. `guess` goes by names, inodes and digests. Once
// the store has compared the bytes that those guesses call for, `confirm` gives up the unsafe ones.
import codec
import ./contents { Comparison, Contents, Digest, Prefixes, begins_with, surely_begins_with }
import ./history { History }
import ./manifest { Entry, Manifest }
import ./paths { extension_of, last_names, name_of }
import ./scan { Found, Scan }

part moves/specs

// Maps a file's path now to its path in the backup before. New files are left out. A file and its
// copies all map to the same path.
pub type Pairs = Map<Text, Text>

// The pairs that the clues suggest, some of which may be wrong.
pub type Guesses { pub readonly pairs: Pairs }

// The pairs that have been confirmed, and that a backup records.
pub type Sources = Pairs

// Goes from the best evidence to the weakest.
pub fn guess(previous: Manifest, scan: Scan) -> Guesses {
  claim fits(result.pairs, previous.files, scan.files)

  var pairs = pair_in_place(previous.files, scan.files)
  claimed = Set.of(pairs.values())
  var search = Search {
    departed: previous.files.keys()
      .filter(path => not (claimed.has(path) or scan.files.has(path) or scan.is_unread(path)))
      .filter(path => not scan.passed_over(path, previous.files[path])),
    arrived: scan.files.keys().filter(path => not pairs.has(path)),
  }

  // These keep their old paths as well, until their moves are confirmed.
  search.departed += displaced(previous, scan, pairs, search.arrived)

  depth = search.departed.map(path => path.count("/") + 1).max() else 0
  for names in 1..=depth {
    invariant search.has_only_paths_of(previous, scan)

    search.pair_by(:bytes_and_path(names), previous, scan)
  }

  search.pair_by(:bytes, previous, scan)

  // Only its bytes can identify a file that was already missing.
  search.departed.retain(path => previous.files[path].history.latest().state is not :missing)
  search.pair_by(:inode_and_name, previous, scan)
  search.departed.retain(path => not scan.files.has(path))
  for names in 1..=depth {
    invariant search.has_only_paths_of(previous, scan)

    search.pair_by(:path(names), previous, scan)
  }

  search.pair_by(:inode, previous, scan)
  search.find_copies(previous, scan)
  for to, from in search.pairs { _ = pairs.get_or_insert(to, from) }
  Guesses { pairs }
}

// The known files whose paths others have taken, and whose names and inodes are among `arrived`.
fn displaced(previous: Manifest, scan: Scan, pairs: Pairs, arrived: [Text]) -> List<Text> {
  claim every path in result { previous.files.has(path) }

  marks = Set.of(arrived.map(path => (scan.files[path].inode, copy name_of(path))))
  renamed = Set.of(pairs.filter_map((to, from) => if to == from { none } else { copy from }))
  previous.files.keys().filter(path => {
    inode = previous.files[path].inode
    scan.files.get(path) is some(found)
      and found.inode != inode
      and marks.has((inode, copy name_of(path)))
      and not renamed.has(path)
  })
}

// Undoes each guessed move that could cost a file its good version. A new file can have both the
// name and the inode of a deleted one.
pub fn confirm(guesses: Guesses, previous: Manifest, scan: Scan, prefixes: Prefixes) -> Sources {
  proved require fits(guesses.pairs, previous.files, scan.files)
  claim fits(result, previous.files, scan.files)
  claim are_confirmed(result, previous, scan, prefixes)

  var pairs = copy guesses.pairs
  pairs.retain((to, from) => {
    // Only a file that has left its path, or still has that to fall back on, can be given up.
    can_undo = not scan.files.has(from) or (to != from and guesses.pairs.get(from) == from)
    known = previous.files[from].history
    not can_undo or can_follow(known, previous.number, scan.files[to].contents, prefixes)
  })

  prove every to, from in guesses.pairs {
    if scan.files.has(from) { pairs.get(to) == from or pairs.get(from) == from }
  }

  without_newcomers(pairs, previous, scan)
}

// For `can_follow`. The sizes answer it unless the file has grown.
pub fn comparisons_to_confirm(
  from: Str,
  known: History,
  to: Str,
  now: Contents,
) -> List<Comparison> {
  if from == to or now.look.size <= known.last_read().look.size { return [] }
  [Comparison { whole: now, start: known.last_read() }]
}

// Other bytes are followed only if they add to the old ones or are in doubt, and clear no flag.
fn can_follow(known: History, last: Int, now: Contents, prefixes: Prefixes) -> Bool {
  if known.is_cleared_by_other_bytes(now, prefixes) { return false }
  surely_begins_with(now, known.last_read(), prefixes)
    or known.last_good().digest() == now.digest
    or would_be_in_doubt(known, last, now, prefixes)
}

// Whether the backup that follows `last` would watch or flag `now`, as a file's next version.
fn would_be_in_doubt(known: History, last: Int, now: Contents, prefixes: Prefixes) -> Bool {
  known.after_backup(last + 1, :stored(now), prefixes).latest().is_in_doubt()
}

// Once a file has been followed by its name and inode, whatever took its old path is new.
fn without_newcomers(take pairs: Pairs, previous: Manifest, scan: Scan) -> Pairs {
  proved require fits(pairs, previous.files, scan.files)
  claim fits(result, previous.files, scan.files)
  claim every to, from in result { (old pairs).get(to) == from }

  var left = Set<Text>()
  for to, from in pairs {
    invariant every path in left {
      any other, source in pairs { source == path and other != path }
    }

    inode = previous.files[from].inode
    newcomer = scan.files.get(from) else continue
    if newcomer.inode != inode and scan.files[to].inode == inode and name_of(to) == name_of(from) {
      _ = left.add(from)
    }
  }

  pairs.retain((to, from) => to != from or not left.has(from))
  pairs
}

// Finds the files that have stayed where they were, or were certainly renamed.
fn pair_in_place(known: Map<Text, Entry>, found: Map<Text, Found>) -> Pairs {
  claim fits(result, known, found)

  var pairs = pair_unchanged_and_renamed(known, found)
  set_aside = pair_editors_saves(edit pairs, found)
  pair_unclaimed(edit pairs, known, found, set_aside)
  pairs
}

// A rename keeps all of this, even if the drive garbles the bytes.
fn identity(inode: Int, contents: Contents) -> (Int, Int, Int, Int) {
  (inode, contents.look.size, contents.modified.seconds, contents.modified.subsecond_nanos)
}

fn pair_unchanged_and_renamed(known: Map<Text, Entry>, found: Map<Text, Found>) -> Pairs {
  by_identity = Map.of_pairs(known.map((path, entry) => {
    // A gone file has to have its exact bytes as well.
    was = entry.history.last_read()
    digest = if entry.history.latest().is_gone() { some(was.digest) } else { none }
    ((identity(entry.inode, was), digest), copy path)
  }))

  var pairs = Map<Text, Text>()
  for path, file in found {
    if known.get(path)?.history.last_read().digest == file.contents.digest {
      pairs[path] = path
      continue
    }

    key = identity(file.inode, file.contents)
    renamed = by_identity.get((key, none)) else by_identity.get((key, some(file.contents.digest)))
    if renamed is some(source) { pairs[path] = source }
  }

  pairs
}

// The file that an editor would set aside as `path` when it saves.
fn original_of(path: Str) -> Str? { path.strip_suffix("~") else path.strip_suffix(".bak") }

// Whether an editor's save may replace a known file, history and all.
fn is_replaceable(path: Str, known: Entry) -> Bool {
  original_of(path) is not none and not known.history.latest().is_flagged()
}

// When an editor sets a file aside, what has its path is its next version, and the other a copy.
// Returns the paths of those copies.
fn pair_editors_saves(edit pairs: Pairs, found: Map<Text, Found>) -> Set<Text> {
  var set_aside = Set<Text>()
  for to, from in copy pairs {
    if original_of(to) == from and found.has(from) {
      pairs[from] = from
      _ = set_aside.add(to)
    }
  }

  set_aside
}

// A known file that went nowhere else is whatever has its path now, even if that was renamed over
// it. That may in turn leave the renamed file unclaimed.
fn pair_unclaimed(
  edit pairs: Pairs,
  known: Map<Text, Entry>,
  found: Map<Text, Found>,
  set_aside: Set<Text>,
) {
  proved require every to, from in pairs { found.has(to) and known.has(from) }
  claim fits(pairs, known, found)

  var claims = Map<Text, Int>(), pending = known.keys()
  claimed = pairs.values()
  for at, source in claimed {
    invariant every from: Text { (claims.get(from) else 0) == claimed[..at].count_of(from) }

    claims.increment(source)
  }

  while pending.pop() is some(path) {
    invariant every to, from in pairs { found.has(to) and known.has(from) }
    invariant every from in pending { known.has(from) }
    invariant every from: Text { (claims.get(from) else 0) == pairs.values().count_of(from) }
    invariant every from, entry in known {
      not found.has(from)
        or pending.has(from)
        or (claims.get(from) else 0) > 0
        or is_replaceable(from, entry)
    }

    if not found.has(path) or claims.get_or_insert(path, 0) > 0 { continue }
    if set_aside.has(path) and is_replaceable(path, known[path]) { continue }
    if pairs.get(path) is some(renamed) {
      claims.get_or_insert(renamed, 0) -= 1
      pending.push(renamed)
    }

    pairs[path] = path
    claims.increment(path)
  }
}

// What a file that has left one path may share with one that has come to another. A path is
// compared by its last few names.
type Clue = bytes_and_path(names: Int) | bytes | inode_and_name | path(names: Int) | inode

fn Clue.key(self, path: Str, inode: Int, digest: Digest) -> Text {
  match self {
    :bytes_and_path(names) => "{codec.hex(digest)}/{last_names(path, names)}"
    :bytes => codec.hex(digest)
    :inode_and_name => "{inode}/{last_names(path, 1)}"
    :path(names) => last_names(path, names)
    :inode => "{inode}"
  }
}

// Unrelated files share names, and a new file often gets a deleted one's inode. So those clues
// count only if the file is plainly damaged, or plainly an edit. Otherwise the two are kept apart,
// and a restore can have both.
fn Clue.convinces(self, from: Str, known: History, to: Str, found: Contents) -> Bool {
  was = known.last_read()
  signs = known.signs_in(:stored(found)).filter(sign => sign is not :silent_change)
  is_damaged = signs.any(sign => sign.is_strong)

  // A document's format is enough for a guess, so that a remnant of it stays watched. If it was
  // soundly saved again, `confirm` gives the guess up, since it may be a different document.
  is_same_format = was.look.format is not none and was.look.format == found.look.format
  is_alike = is_same_format or was.look.begins_like(found.look)

  // A guess mustn't clear a flagged file, since a wrong one would lose its last good version.
  is_edited = signs.is_empty() and is_alike and not known.latest().is_flagged()

  match self {
    :bytes_and_path(_) | :bytes => is_distinctive(found)
    :inode_and_name => true
    :path(_) => was.digest == found.digest or is_damaged or is_edited
    :inode => {
      is_same_kind = extension_of(from) is some(extension) and extension_of(to) == extension
      (is_damaged and (is_same_kind or was.look.size == found.look.size))
        or (is_edited and was.look.is_text())
    }
  }
}

// Emptied and zeroed files have the same bytes without being related.
fn is_distinctive(contents: Contents) -> Bool { contents.look.entropy > 0 }

// `departed` and `arrived` are the old and new paths that aren't paired yet.
type Search { pairs: Pairs = Map(), departed: List<Text>, arrived: List<Text> }

// Groups the departed paths by a clue, each group with the arrived paths that share it.
fn Search.groups_by(
  self,
  clue: Clue,
  previous: Manifest,
  scan: Scan,
) -> Map<Text, (List<Text>, List<Text>)> {
  claim every _, (old_paths, new_paths) in result {
    every from in old_paths { @departed.has(from) } and every to in new_paths { @arrived.has(to) }
  }

  var groups = Map<Text, (List<Text>, List<Text>)>()
  for path in @departed {
    known = previous.files[path]
    key = clue.key(path, known.inode, known.history.last_read().digest)
    groups.get_or_insert(key, ([], [])).0.push(path)
  }

  for path in @arrived {
    found = scan.files[path]
    key = clue.key(path, found.inode, found.contents.digest)
    if edit groups.get(key) is some(group) { group.1.push(path) }
  }

  groups
}

// Pairs the files that are alone on both sides in sharing a clue. Among files with the same
// bytes, any pairing will do.
fn Search.pair_by(edit self, clue: Clue, previous: Manifest, scan: Scan) {
  proved require @has_only_paths_of(previous, scan)
  claim @has_only_paths_of(previous, scan)

  groups = @groups_by(clue, previous, scan)
  var paired = Set<Text>()
  for _, (old_paths, new_paths) in groups {
    invariant @has_only_paths_of(previous, scan)

    if clue is not :bytes and (old_paths.size > 1 or new_paths.size > 1) { continue }
    for at, to in new_paths.first_items(old_paths.size) {
      from = old_paths[at]
      if clue.convinces(from, previous.files[from].history, to, scan.files[to].contents) {
        @pairs[to] = from
        _ = paired.add(from)
      }
    }
  }

  @departed.retain(path => not paired.has(path))
  @arrived.retain(path => not @pairs.has(path))
}

// A copy takes the original's history, so that copying a damaged file doesn't clear it.
fn Search.find_copies(edit self, previous: Manifest, scan: Scan) {
  proved require @has_only_paths_of(previous, scan)
  claim @has_only_paths_of(previous, scan)

  originals = Map.of_pairs(previous.files.map((path, entry) => {
    (entry.history.last_read().digest, copy path)
  }))

  for path in @arrived {
    contents = scan.files[path].contents
    if is_distinctive(contents) and originals.get(contents.digest) is some(original) {
      @pairs[path] = original
    }
  }
}

// What's known of the places that a scan couldn't read, and that a file may have moved to.
pub type BlindSpots { inodes: Set<Int>, names: Set<Text> = Set(), has_folder: Bool = false }

// Only a new path counts, or a folder that's always shut would make every deletion suspicious.
pub fn BlindSpots.of(previous: Manifest, scan: Scan) -> BlindSpots {
  var spots = BlindSpots { inodes: scan.unread_inodes }
  for path, reason in scan.unstorable {
    is_new =
      not (previous.is_present(path) or previous.folders.has(path) or previous.unstorable.has(path))
    if is_new and reason is :unreadable(_) {
      _ = spots.names.add(name_of(path))
      if scan.folders.has(path) { spots.has_folder = true }
    }
  }

  spots
}

// Whether the file that has just left `path` may be in one of them.
pub fn BlindSpots.may_hide(self, path: Str, inode: Int) -> Bool {
  @has_folder or @inodes.has(inode) or path.split('/').any(name => @names.has(name))
}
