// Recognizes a burst: too many suspicious changes, close together, to be ordinary work.
import ./history { Version }
import ./manifest { Burst, Manifest }

// A burst is looked for in this many of the latest backups.
pub const window = 5

// This many plainly damaged files are a burst, however busy the office is.
const least_damaged = 3

// So are this many files with any sign, if they're a quarter of the files that changed.
const least_troubled = 5

pub fn recognize(backup: Manifest) -> Burst? {
  // Versions from before the window have been settled, and what came before them may be pruned.
  claim if result is some(burst) { burst.since > backup.number - window }

  changes = recent_changes(backup)

  // People delete whole folders, so missing files are a burst only if they're most of the office.
  troubled = changes.filter(change => change.is_in_doubt() and change.state is not :missing)
  damaged =
    troubled.count(change => change.is_flagged() and change.signs.any(sign => sign.is_strong))
  is_widespread = troubled.size >= least_troubled and troubled.size * 4 >= changes.size
  if damaged < least_damaged and not is_widespread { return mass_loss(backup, changes) }

  since = try (troubled + watched_versions(backup)).map(version => version.backup).min()
  Burst { since, files: troubled.size }
}

// These include the ones that more damage has followed, or a file would go back to one of those.
fn watched_versions(backup: Manifest) -> List<Version> {
  claim every version in result { version.backup > backup.number - window }

  var watched = List<Version>()
  for _, entry in backup.files {
    for version in entry.history.versions {
      is_recent = version.backup > backup.number - window
      if is_recent and version.verdict is :watched and version.state is not :missing {
        watched.push(version)
      }
    }
  }

  watched
}

// Returns the latest version of each file that has changed within the window.
fn recent_changes(backup: Manifest) -> List<Version> {
  backup.files.filter_map((_, entry) => {
    latest = entry.history.latest()
    is_recent = latest.backup > max(entry.history.first_backup, backup.number - window)
    if is_recent { some(copy latest) } else { none }
  })
}

fn mass_loss(backup: Manifest, changes: [Version]) -> Burst? {
  lost = changes.count(change => change.state is :missing and change.backup == backup.number)
  left = backup.files.count((path, entry) => backup.is_present(path) and entry.origin is not :added)
  if lost <= left or (lost < least_damaged and left > 0) { return none }
  Burst { since: backup.number, files: lost }
}
