// Works out a backup's manifest from the one before and a scan.
import ./burst
import ./contents { Prefixes }
import ./history { History, State }
import ./manifest { Entry, Manifest, Origin }
import ./moves { Sources }
import ./scan { Scan }
import ./store { Store }

// Reads the flagged files that have grown, to see what they begin with.
pub fn find_prefixes(store: Store, previous: Manifest, scan: Scan, sources: Sources) -> Prefixes {
  // Every answer is the store's.
  claim if succeeds {
    every pair, answer in result {
      any Store.begins_with(_, whole, start) returned found {
        pair == (whole.digest, start.digest) and found == answer
      }
    }
  }

  var prefixes: Prefixes = Map()
  for path, source in sources {
    whole = scan.files[path].contents
    for start in previous.files[source].history.possible_prefixes(whole) {
      answer = store.begins_with(whole, start) else continue
      prefixes[(whole.digest, start.digest)] = answer
      if answer { break }
    }
  }

  prefixes
}

pub fn next_manifest(
  previous: Manifest,
  scan: Scan,
  sources: Sources,
  prefixes: Prefixes,
  now: Moment,
) -> Manifest {
  number = previous.number + 1
  var next = Manifest { number, taken: now, folders: scan.folders, skipped: scan.skipped }
  for path, found in scan.files {
    next.files[path] = if sources.get(path) is some(source) {
      history = continued(previous.files[source].history, number, :stored(found.contents), prefixes)
      has_stayed = sources.get(source) == source or scan.is_unread(source)
      Entry { origin: origin(path, source, has_stayed), inode: found.inode, history }
    } else {
      Entry { origin: :added, inode: found.inode, history: History(number, found.contents) }
    }
  }

  followed = Set.of(sources.values())
  for path, known in previous.files {
    is_unread = scan.is_unread(path)
    if followed.has(path) and not is_unread { continue }
    state: State = if is_unread { :unreadable } else { :missing }
    history = continued(known.history, number, state, prefixes)

    // A file is forgotten once its deletion is beyond doubt.
    if history.latest().is_in_doubt() {
      next.files[path] = Entry { origin: :same_path, inode: known.inode, history }
    }
  }

  next.burst = burst.recognize(next)
  if next.burst?.since is some(since) {
    for _, edit entry in next.files { entry.history.flag_watched(since) }
  }

  next
}

fn origin(path: Str, source: Str, has_source_stayed: Bool) -> Origin {
  if source == path {
    :same_path
  } else if has_source_stayed {
    :copied(source)
  } else {
    :moved(source)
  }
}

fn continued(take history: History, number: Int, state: State, prefixes: Prefixes) -> History {
  history.record(number, state, prefixes)
  history.settle(number - burst.window)
  history
}
