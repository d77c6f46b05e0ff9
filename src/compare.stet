// Works out a backup's manifest from the one before and a scan.
import ./history { History, State }
import ./manifest { Entry, Manifest }
import ./paths { folders_above }
import ./scan { Scan }

// How many backups a weak sign is watched for, counting the one that found it.
const watch_length = 5

pub fn next_manifest(previous: Manifest, scan: Scan, now: Moment) -> Manifest {
  number = previous.number + 1
  var next = Manifest { number, taken: now, folders: scan.folders, skipped: scan.skipped }
  for path, found in scan.files {
    next.files[path] = if previous.files.get(path) is some(known) {
      history = continued(known.history, number, :stored(found.contents))
      Entry { origin: :same_path, inode: found.inode, history }
    } else {
      Entry { origin: :added, inode: found.inode, history: History(number, found.contents) }
    }
  }

  unread = Set.of(scan.skipped.filter(each => each.reason is :unreadable(_)).map(each => each.path))
  for path, known in previous.files {
    if scan.files.has(path) { continue }
    is_unread = unread.has(path) or folders_above(path).any(folder => unread.has(folder))
    history = continued(known.history, number, if is_unread { :unreadable } else { :missing })

    // A file is forgotten once its deletion is beyond doubt.
    if history.latest().is_in_doubt() {
      next.files[path] = Entry { origin: :same_path, inode: known.inode, history }
    }
  }

  next
}

fn continued(take history: History, number: Int, state: State) -> History {
  history.record(number, state)
  history.settle(number - watch_length)
  history
}
