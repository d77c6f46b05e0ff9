// Works out a backup's manifest from the one before and a scan.
import ./burst
import ./contents { Contents }
import ./history { History, State }
import ./manifest { Entry, Manifest, Origin }
import ./moves
import ./scan { Scan }

// `begins_with` says whether scanned contents begin with all the bytes of earlier ones, if it can.
pub fn next_manifest<E>(
  previous: Manifest,
  scan: Scan,
  now: Moment,
  begins_with: fn(Contents, Contents) -> Bool? fails E,
) -> Manifest {
  number = previous.number + 1
  var next = Manifest { number, taken: now, folders: scan.folders, skipped: scan.skipped }
  sources = moves.follow(previous, scan)
  for path, found in scan.files {
    next.files[path] = if sources.get(path) is some(source) {
      known = previous.files[source].history
      extends_damage = known.is_damage_extended_by(found.contents, begins_with)
      history = continued(known, number, :stored(found.contents), extends_damage)
      has_stayed = sources.get(source) == source or scan.is_unread(source)
      Entry { origin: origin(path, source, has_stayed), inode: found.inode, history }
    } else {
      Entry { origin: :added, inode: found.inode, history: History(number, found.contents) }
    }
  }

  followed = Set.of(sources.values())
  for path, known in previous.files {
    is_unread = scan.is_unread(path)
    if followed.has(path) and not is_unread { continue }
    history = continued(known.history, number, if is_unread { :unreadable } else { :missing })

    // A file is forgotten once its deletion is beyond doubt.
    if history.latest().is_in_doubt() {
      next.files[path] = Entry { origin: :same_path, inode: known.inode, history }
    }
  }

  next.burst = burst.recognize(next)
  if next.burst?.since is some(since) {
    for _, edit entry in next.files { entry.history.flag_watched(since) }
  }

  next
}

fn origin(path: Str, source: Str, has_source_stayed: Bool) -> Origin {
  if source == path {
    :same_path
  } else if has_source_stayed {
    :copied(source)
  } else {
    :moved(source)
  }
}

fn continued(
  take history: History,
  number: Int,
  state: State,
  extends_damage: Bool = false,
) -> History {
  history.record(number, state, extends_damage)
  history.settle(number - burst.window)
  history
}
