// The terms that the claims about a backup's manifest use.
part of compare

// Where the file at `path` was in the backup before.
spec fn source_of(path: Text, origin: Origin) -> Text? {
  match origin {
    :added => none
    :same_path => path
    :moved(from) | :copied(from) => from
  }
}

spec fn history_before(path: Text, origin: Origin, previous: Manifest) -> History? {
  previous.files.get(try source_of(path, origin))?.history
}

// Whether an entry says that its file wasn't read: it's missing, unreadable or skipped by name.
spec fn is_absent(path: Text, entry: Entry, scan: Scan) -> Bool {
  entry.history.latest().state is not :stored(_) or (entry.is_skipped and scan.patterns.cover(path))
}

// Whether an entry has what was read at `path` as its latest version, and comes from the file that
// it was followed from. A new file is beyond doubt.
spec fn is_as_read(path: Text, entry: Entry, scan: Scan, sources: Sources) -> Bool {
  latest = entry.history.latest()
  found = scan.files.get(path) else return is_absent(path, entry, scan)
  latest.state == :stored(found.contents)
    and not entry.is_skipped
    and source_of(path, entry.origin) == sources.get(path)
    and (sources.has(path) or not latest.is_in_doubt())
}

spec fn has_what_was_read(files: Map<Text, Entry>, scan: Scan, sources: Sources) -> Bool {
  every path, _ in scan.files { files.has(path) }
    and every path, entry in files { is_as_read(path, entry, scan, sources) }
}

// No flagged file is forgotten, whether it has stayed, moved or gone.
spec fn has_all_that_was_flagged(files: Map<Text, Entry>, previous: Manifest) -> Bool {
  every source, known in previous.files {
    if known.history.latest().is_flagged() {
      any path, entry in files { source_of(path, entry.origin) == source }
    }
  }
}

// A file that has left its path, and wasn't followed to another, stays on as gone or flagged unless
// its deletion was accepted. Skipping by name lets off only a file that wasn't gone already.
spec fn has_all_that_went(
  files: Map<Text, Entry>,
  previous: Manifest,
  scan: Scan,
  sources: Sources,
  is_burst: Bool,
) -> Bool {
  every path, known in previous.files {
    if has_left(path, known, scan, sources) {
      files.get(path) is some(entry)
        and entry.origin is :same_path
        and is_held_back(known.history, entry.history, is_burst)
    }
  }
}

spec fn has_left(path: Text, known: Entry, scan: Scan, sources: Sources) -> Bool {
  is_off_its_path(path, known, scan) and not moves.is_followed(sources, path)
}

spec fn is_off_its_path(path: Text, known: Entry, scan: Scan) -> Bool {
  latest = known.history.latest()
  ((latest.state is :stored(_) and not scan.patterns.cover(path)) or latest.is_gone())
    and not scan.files.has(path)
}

// However the moves were guessed, a vanished file is never taken for a different, sound one.
spec fn loses_nothing_to_a_sound_file(
  files: Map<Text, Entry>,
  previous: Manifest,
  scan: Scan,
  sources: Sources,
  prefixes: Prefixes,
) -> Bool {
  every to, entry in files {
    if sources.get(to) is some(from) and not scan.files.has(from) {
      entry.history.latest().is_in_doubt()
        or moves.has_bytes_of(previous.files[from].history, scan.files[to].contents, prefixes)
    }
  }
}

// A file that's skipped by name is held only if it was in doubt already, and then as it last was.
// So a healthy one can't be flagged or gone, and none becomes missing.
spec fn blames_nothing_skipped(files: Map<Text, Entry>, previous: Manifest, scan: Scan) -> Bool {
  every path, entry in files {
    if scan.patterns.cover(path) and not scan.files.has(path) {
      entry.is_skipped
        and previous.files.get(path) is some(known)
        and known.history.latest().is_in_doubt()
        and entry.history.latest().state == known.history.latest().state
    }
  }
}

// A file that was missing still is, unless the scan came upon something at its very path.
spec fn brings_nothing_back(files: Map<Text, Entry>, previous: Manifest, scan: Scan) -> Bool {
  every path, entry in files {
    if not scan.files.has(path)
        and not scan.unstorable.has(path)
        and previous.files.get(path) is some(known)
        and known.history.latest().state is :missing {
      entry.history.latest().state is :missing
    }
  }
}

spec fn all_are_ready_for_any_burst(
  files: Map<Text, Entry>,
  previous: Manifest,
  prefixes: Prefixes,
) -> Bool {
  every path, entry in files {
    if history_before(path, entry.origin, previous) is some(before) {
      is_ready_for_any_burst(before, entry.history, prefixes, previous.number + 1)
    }
  }
}

// Whether `after` has the entries of `before` as they were, and adds only files that weren't read.
spec fn only_adds_absent_files(
  before: Map<Text, Entry>,
  after: Map<Text, Entry>,
  scan: Scan,
) -> Bool {
  every path, _ in before { after.has(path) } and every path, entry in after {
    if scan.files.has(path) {
      before.get(path) is some(was) and identical(entry, was)
    } else {
      entry.origin is :same_path
    }
  }
}

// A known file that wasn't read keeps its entry if it was flagged, and is held back if it has left.
spec fn is_kept_if_absent(path: Text, known: Entry, files: Map<Text, Entry>, scan: Scan) -> Bool {
  if is_off_its_path(path, known, scan) {
    return files.get(path) is some(entry) and is_held_back(known.history, entry.history, false)
  }

  files.has(path) or scan.files.has(path) or not known.history.latest().is_flagged()
}

// Whether `after` is `judged` with a burst's flags, and no other change.
spec fn are_flagged_by_burst(
  judged: Map<Text, Entry>,
  after: Map<Text, Entry>,
  since: Int,
) -> Bool {
  every path, _ in judged { after.has(path) } and every path, entry in after {
    judged.get(path) is some(was)
      and entry.origin == was.origin
      and entry.is_skipped == was.is_skipped
      and is_flagged_by_burst(was.history, entry.history, since)
  }
}

// What was promised of each file before a burst still holds after it.
proof fn burst_keeps_promises(
  previous: Manifest,
  judged: Map<Text, Entry>,
  after: Map<Text, Entry>,
  prefixes: Prefixes,
  since: Int,
) {
  require all_are_ready_for_any_burst(judged, previous, prefixes)
  require are_flagged_by_burst(judged, after, since)
  require previous.number + 1 - burst.window < since <= previous.number + 1

  claim every path, entry in after {
    if history_before(path, entry.origin, previous) is some(before) {
      is_rightly_judged(before, entry.history, prefixes, since)
        and trusts_no_cut(entry.history)
        and needs_no_more(before, entry.history)
        and (is_held_back(before, entry.history, true)
          or not is_held_back(before, judged[path].history, false))
    }
  } by {
    if history_before(path, entry.origin, previous) is some(known) {
      burst_keeps_judgment(
        known,
        judged[path].history,
        entry.history,
        prefixes,
        previous.number + 1,
        since,
      )
    }
  }
}
