// Follows one file back through the backups that the store has kept.
import error
import ./history { Version }
import ./manifest { Entry, Manifest, Origin }
import ./plan { Choice }
import ./store { Store }

// A backup in which the file appeared, changed or moved.
pub data Event { backup: Int, path: Text, origin: Origin, version: Version }

// Returns the events of the file that `base` has at `path`, oldest first. It looks no further
// back than it must to say how the file stood at the backup `since`.
pub fn events(store: Store, base: Manifest, path: Str, since: Int = 1) -> List<Event> {
  var walk = Walk { path }
  walk.visit(base)
  for number in reverse store.numbers() {
    if since <= number < base.number { walk.visit(store.load(number)) }
  }

  walk.finish()
}

// `versions` has the latest word on each version, since a verdict can change after its backup.
type Walk {
  path: Text,
  events: List<Event> = [],
  versions: Map<Int, Version> = Map(),
  oldest_seen: Entry? = none,
}

fn Walk.visit(edit self, backup: Manifest) {
  entry = backup.files.get(@path) else {
    if backup.forgotten_changes().get(@path) is some(version) {
      @events.push(Event { backup: backup.number, path: @path, origin: :same_path, version })
    }

    return
  }

  for version in entry.history.versions {
    if not @versions.has(version.backup) { @versions[version.backup] = version }
  }

  version = @versions[entry.history.latest().backup]
  if version.backup == backup.number or entry.origin is not :same_path {
    @events.push(Event { backup: backup.number, path: @path, origin: entry.origin, version })
  }

  if entry.origin is :moved(from) | :copied(from) { @path = from }
  @oldest_seen = entry
}

// Adds the versions that are still held, though the backups that found them have been pruned.
fn Walk.finish(take self) -> List<Event> {
  entry = @oldest_seen else return []
  for held in entry.history.held() {
    if @events.any(event => event.backup == held.backup) { continue }
    version = @versions[held.backup]
    @events.push(Event { backup: held.backup, path: @path, origin: :same_path, version })
  }

  @events.sorted_by(event => event.backup)
}

// Returns the file as the backup `number` found it, flagged or not.
pub fn pick(store: Store, base: Manifest, path: Str, number: Int) -> Choice {
  found = events(store, base, path, number)
  if found.last_where(event => event.backup <= number) is some(event)
      and event.version.contents() is some(contents)
      and (event.backup == number or (number <= base.number and store.numbers().has(number))) {
    return Choice { backup: number, contents, reason: :asked }
  }

  fail error.other("there's no version of {path} from backup {number}")
}
