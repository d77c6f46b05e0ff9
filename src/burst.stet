// Recognizes a burst: too many suspicious changes, close together, to be ordinary work.
import ./history { History, Version, watch_length }
import ./manifest { Burst, Manifest }

// A burst is looked for in this many of the latest backups, whose signs are still watched.
pub const window = watch_length

// This many plainly damaged files are a burst, however busy the office is.
const least_damaged = 3

// So are this many files with any sign, if they're a quarter of the files that changed and aren't
// missing.
const least_troubled = 5

// `passed_over` counts the known files that were skipped by name, and so aren't lost.
pub fn recognize(backup: Manifest, passed_over: Size) -> Burst? {
  // Versions from before the window have been settled, and what came before them may be pruned.
  claim if result is some(burst) { backup.number - window < burst.since <= backup.number }

  var troubled = 0, damaged = 0, since = backup.number
  by_file = backup.files.map((_, entry) => recent_troubles(entry.history, backup.number))
    + backup.dropped.map(file => recent_troubles(file.history, backup.number))
  for troubles in by_file {
    if not troubles.is_empty() { troubled += 1 }
    if troubles.any(is_plainly_damaged) { damaged += 1 }
    for version in troubles { since = min(since, version.backup) }
  }

  changes = recent_changes(backup)
  changed = changes.count(change => change.state is not :missing)
  is_widespread = troubled >= least_troubled and troubled * 4 >= changed
  if damaged < least_damaged and not is_widespread {
    return mass_loss(backup, changes, passed_over)
  }

  Burst { since, files: troubled }
}

// These include the versions that others have followed, or writing to a damaged file would hide it.
// One that only carries on a doubt is left out, since the version that raised it counts.
// People delete whole folders, so missing files are a burst only if they're most of the office.
fn recent_troubles(history: History, number: Int) -> List<Version> {
  history.versions.filter(version => {
    version.backup > number - window
      and version.is_in_doubt()
      and version.carried_from is none
      and version.state is not :missing
  })
}

fn is_plainly_damaged(version: Version) -> Bool {
  version.is_flagged() and version.signs.any(sign => sign.is_strong)
}

// Returns the latest version of each file that has changed within the window.
fn recent_changes(backup: Manifest) -> List<Version> {
  backup.files.filter_map((_, entry) => recent_change(entry.history, backup.number))
    + backup.dropped.filter_map(file => recent_change(file.history, backup.number))
}

fn recent_change(history: History, number: Int) -> Version? {
  latest = history.latest()
  if latest.changed_in() > max(history.first_backup, number - window) { latest } else { none }
}

fn mass_loss(backup: Manifest, changes: [Version], passed_over: Size) -> Burst? {
  lost = changes.count(change => change.state is :missing and change.backup == backup.number)
  left = passed_over
    + backup.files.count((path, entry) => backup.is_present(path) and entry.origin is not :added)
  if lost <= left or (lost < least_damaged and left > 0) { return none }
  Burst { since: backup.number, files: lost }
}
