// Works out a backup's manifest from the one before and a scan.
import ./burst
import ./contents { Comparison, Mode, Prefixes }
import ./history {
  History, State, burst_keeps_judgment, is_flagged_by_burst, is_held_back, is_ready_for_any_burst,
  is_rightly_judged, needs_no_more, trusts_no_cut,
}
import ./manifest { Dropped, Entry, Manifest, Origin }
import ./moves { BlindSpots, Guesses, Sources }
import ./paths { folders_above }
import ./scan { Scan }
import ./store { Store }

part compare/specs

// Reads the changed files that have moved or are in doubt, to see if they were only added to or
// cut.
pub fn find_prefixes(store: Store, previous: Manifest, scan: Scan, guesses: Guesses) -> Prefixes {
  // Every answer is the store's.
  claim if succeeds {
    every pair, answer in result {
      any Store.begins_with(_, whole, start) returned found {
        pair == (whole.digest, start.digest) and found == answer
      }
    }
  }

  var prefixes: Prefixes = Map()
  for path, source in guesses.pairs {
    (known, now) = (previous.files[source].history, scan.files[path].contents)
    needed =
      known.comparisons_to_judge(now) + moves.comparisons_to_confirm(source, known, path, now)
    for Comparison { whole, start } in needed {
      if prefixes.has((whole.digest, start.digest)) { continue }
      answer = store.begins_with(whole, start) else continue
      prefixes[(whole.digest, start.digest)] = answer
    }
  }

  prefixes
}

// Judges each file, builds the manifest around them, and then applies any burst.
pub fn next_manifest(
  previous: Manifest,
  scan: Scan,
  sources: Sources,
  prefixes: Prefixes,
  now: Moment,
) -> Manifest {
  proved require moves.fits(sources, previous.files, scan.files)
  proved require moves.are_confirmed(sources, previous, scan, prefixes)

  claim result.number == previous.number + 1
  claim has_what_was_read(result.files, scan, sources)
  claim has_all_that_was_flagged(result.files, previous)
  claim has_all_that_went(result.files, previous, scan, sources, result.burst is not none)
  claim loses_nothing_to_a_sound_file(result.files, previous, scan, sources, prefixes)
  claim brings_nothing_back(result.files, previous, scan)
  claim blames_nothing_skipped(result.files, previous, scan)
  claim every path, entry in result.files {
    if history_before(path, entry.origin, previous) is some(before) {
      is_rightly_judged(before, entry.history, prefixes, result.burst?.since)
        and trusts_no_cut(entry.history)
        and needs_no_more(before, entry.history)
    }
  }

  var next = before_burst(previous, scan, next_files(previous, scan, sources, prefixes), now)
  passed_over = previous.files.count((path, known) => scan.passed_over(path, known))
  next.burst = burst.recognize(next, passed_over)
  if next.burst?.since is some(since) {
    spec judged = next.files
    apply_burst(edit next, since)
    proof burst_keeps_promises(previous, judged, next.files, prefixes, since)
  }

  next
}

// Judges each file by itself, as if there were no burst.
fn next_files(
  previous: Manifest,
  scan: Scan,
  sources: Sources,
  prefixes: Prefixes,
) -> Map<Text, Entry> {
  proved require moves.fits(sources, previous.files, scan.files)
  proved require moves.are_confirmed(sources, previous, scan, prefixes)

  claim has_what_was_read(result, scan, sources)
  claim has_all_that_was_flagged(result, previous)
  claim has_all_that_went(result, previous, scan, sources, false)
  claim loses_nothing_to_a_sound_file(result, previous, scan, sources, prefixes)
  claim brings_nothing_back(result, previous, scan)
  claim blames_nothing_skipped(result, previous, scan)
  claim all_are_ready_for_any_burst(result, previous, prefixes)

  var files = Map<Text, Entry>()
  vacated = add_read_files(edit files, previous, scan, sources, prefixes)
  add_absent_files(edit files, previous, scan, vacated, prefixes)

  // A flagged file that was followed lives on at its new path.
  prove every to, from in sources {
    files.get(to) is some(entry) and source_of(to, entry.origin) == from
  }

  files
}

// Adds the files that the scan read, and returns the known paths that they have moved away from.
fn add_read_files(
  edit files: Map<Text, Entry>,
  previous: Manifest,
  scan: Scan,
  sources: Sources,
  prefixes: Prefixes,
) -> Set<Text> {
  proved require files.is_empty()
  proved require moves.fits(sources, previous.files, scan.files)
  proved require moves.are_confirmed(sources, previous, scan, prefixes)

  claim has_what_was_read(files, scan, sources)
  claim every path, _ in files { scan.files.has(path) }
  claim loses_nothing_to_a_sound_file(files, previous, scan, sources, prefixes)
  claim all_are_ready_for_any_burst(files, previous, prefixes)
  claim every from in result { moves.is_followed(sources, from) }

  number = previous.number + 1
  var vacated = Set<Text>()
  for path, found in scan.files {
    invariant every done, entry in files { is_as_read(done, entry, scan, sources) }
    invariant every done, _ in scan.files { _rest.has(done) or files.has(done) }
    invariant every done, _ in files { scan.files.has(done) }
    invariant every from in vacated { moves.is_followed(sources, from) }

    files[path] = if sources.get(path) is some(source) {
      known = previous.files[source]
      history = known.history.after_backup(number, :stored(found.contents), prefixes)
      has_stayed = sources.get(source) == source
        or scan.is_unread(source)
        or (scan.passed_over(source, known) and found.inode != known.inode)
      if not has_stayed { _ = vacated.add(source) }
      Entry { origin: origin(path, source, has_stayed), inode: found.inode, history }
    } else {
      Entry { origin: :added, inode: found.inode, history: History(number, found.contents) }
    }
  }

  vacated
}

// Adds the known files that weren't read or moved, and that still have to be held.
fn add_absent_files(
  edit files: Map<Text, Entry>,
  previous: Manifest,
  scan: Scan,
  vacated: Set<Text>,
  prefixes: Prefixes,
) {
  proved require every path, _ in files { scan.files.has(path) }
  proved require all_are_ready_for_any_burst(files, previous, prefixes)

  claim only_adds_absent_files(old files, files, scan)
  claim every path, entry in files { scan.files.has(path) or is_absent(path, entry, scan) }
  claim all_are_ready_for_any_burst(files, previous, prefixes)
  claim every path, known in previous.files {
    vacated.has(path) or is_kept_if_absent(path, known, files, scan)
  }

  claim brings_nothing_back(files, previous, scan)
  claim blames_nothing_skipped(files, previous, scan)

  blind_spots = BlindSpots.of(previous, scan)
  for path, known in previous.files {
    invariant every done, was in previous.files {
      _rest.has(done) or vacated.has(done) or is_kept_if_absent(done, was, files, scan)
    }

    if scan.files.has(path) or vacated.has(path) { continue }
    state = state_of_absent(path, known, scan, blind_spots)
    history = known.history.after_backup(previous.number + 1, state, prefixes)

    // An entry ends once its deletion has been accepted, or as soon as it can be if skipped.
    is_skipped = scan.patterns.cover(path)
    if history.latest().is_in_doubt() and (not is_skipped or history.must_be_held()) {
      files[path] = Entry { origin: :same_path, inode: known.inode, history, is_skipped }
    }
  }
}

// What to record of a known file that the scan didn't read. One that had already gone isn't brought
// back by trouble with its folder, and there's no news of one that's skipped by name.
fn state_of_absent(path: Str, known: Entry, scan: Scan, blind_spots: BlindSpots) -> State {
  if scan.patterns.cover(path) { return known.history.latest().state }

  may_be_there = if known.history.latest().state is :missing {
    scan.unstorable.get(path) is some(:unreadable(_))
  } else {
    scan.is_unread(path) or blind_spots.may_hide(path, known.inode)
  }

  if may_be_there { :unreadable } else { :missing }
}

fn origin(path: Str, source: Str, has_source_stayed: Bool) -> Origin {
  if source == path {
    :same_path
  } else if has_source_stayed {
    :copied(source)
  } else {
    :moved(source)
  }
}

// The next manifest, as it is if there's no burst.
fn before_burst(
  previous: Manifest,
  scan: Scan,
  take files: Map<Text, Entry>,
  now: Moment,
) -> Manifest {
  Manifest {
    number: previous.number + 1,
    taken: now,
    lost_folders: lost_folders(previous, scan, files),
    dropped: recently_dropped(previous, dropped_by_skipping(previous, scan, files)),
    files,
    folders: scan.folders,
    unstorable: scan.unstorable,
    skipped_by_name: scan.skipped_by_name.size,
    location: scan.location,
  }
}

// The known files that `files` leave out only because they were skipped by name.
fn dropped_by_skipping(previous: Manifest, scan: Scan, files: Map<Text, Entry>) -> List<Dropped> {
  var dropped = Map<Text, History>()
  for path, known in previous.files {
    if scan.patterns.cover(path) and not files.has(path) and known.history.latest().is_good() {
      dropped[path] = known.history
    }
  }

  for _, entry in files {
    if entry.origin is :moved(from) { _ = dropped.swap_remove(from) }
  }

  dropped.map((path, history) => Dropped { path, history })
}

// Keeps the dropped files that can still count toward a burst.
fn recently_dropped(previous: Manifest, take dropped: List<Dropped>) -> List<Dropped> {
  through = previous.number + 1 - burst.window
  var recent = previous.dropped + dropped
  recent.retain(file => file.history.latest().backup > through)
  for edit file in recent { file.history.settle(through) }
  recent
}

// Keeps the modes of the folders that a restore may have to make again.
fn lost_folders(previous: Manifest, scan: Scan, files: Map<Text, Entry>) -> Map<Text, Mode> {
  var modes = Map<Text, Mode>()
  for path, _ in files {
    if scan.files.has(path) { continue }
    for folder in folders_above(path) {
      if scan.folders.has(folder) { continue }
      modes[folder] = previous.mode_of_folder(folder) else continue
    }
  }

  modes
}

// Flags what's watched, as far back as a burst that began with the backup `since` reaches.
fn apply_burst(edit next: Manifest, since: Int) {
  claim are_flagged_by_burst(old next.files, next.files, since)

  for edit file in next.dropped { file.history.flag_in_burst(since) }
  for _, edit entry in next.files { entry.history.flag_in_burst(since) }
}
