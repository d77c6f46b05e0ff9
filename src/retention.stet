// Removes old backups. Each manifest holds on to the last good version of each of its files,
// however old, so whatever backups are kept can still roll their flagged files back.
import ./manifest { is_restorable_from }
import ./store { Store }

pub type KeepCount = Int where it >= 1, "must be at least 1"

pub data Removed { backups: Size, contents: Size }

// Keeps the newest `keep` backups. Removes nothing if one of their manifests can't be read.
pub fn prune(store: Store, keep: KeepCount) -> Removed {
  // The newest backup is never removed.
  claim before Store.remove_backups(_, expired) {
    last Store.numbers returned numbers
      and expired.size < max(numbers.size, 1)
      and expired == numbers[..expired.size]
  }

  // Nor is a version that a file in a kept backup has now, or may go back to.
  claim before Store.remove_contents(_, unneeded) {
    every Store.load(_, _) returned kept {
      every digest in unneeded { not is_restorable_from(kept, digest) }
    }
  }

  // Every backup that's kept has been consulted by then.
  claim before Store.remove_contents(_, _) {
    last Store.numbers returned numbers
      and last Store.remove_backups(_, expired) returned _
      and every at in expired.size..numbers.size { Store.load(_, numbers[at]) returned _ }
  }

  // A stored copy only goes if there's a backup to say what's needed.
  claim before Store.remove_contents(_, unneeded) {
    unneeded.is_empty() or Store.load(_, _) returned _
  }

  store.check_for_lost_manifests()
  numbers = store.numbers()
  if numbers.is_empty() { return Removed { backups: 0, contents: 0 } }

  first_kept = max(numbers.size - keep, 0)
  var unneeded = store.digests().keys()
  for at in first_kept..numbers.size {
    invariant every done in first_kept..at { Store.load(_, numbers[done]) returned _ }

    needed = store.load(numbers[at]).needs()
    unneeded.retain(digest => not needed.has(digest))
  }

  // In this order, a crash can't leave a backup without its contents.
  store.remove_backups(numbers[..first_kept])
  store.remove_contents(unneeded)
  Removed { backups: first_kept, contents: unneeded.size }
}
