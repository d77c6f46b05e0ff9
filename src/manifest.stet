// What one backup holds. A manifest has every file's history back to a good version, so a restore
// needs no other manifest.
import bytes { Bytes }
import sha256
import ./contents { Digest, Mode }
import ./history { History, Version, can_restore }
import ./paths { is_under, is_under_any }

// Where a file was in the backup before.
pub type Origin = same_path | added | moved(from: Text) | copied(from: Text)

pub data Entry {
  origin: Origin,
  inode: Int,
  history: History,
  is_skipped: Bool = false,  // by name, so it's here only because its history has to be held
}

// A file that the store has let go of, because the user forgot it or a pattern skipped it. Its
// bytes aren't held, but it counts toward a burst as it did before, or dropping it could change
// what other files get.
pub data Dropped { path: Text, history: History }

// Why a backup couldn't store something that it came upon. Links, pipes and devices are special.
pub type WhyUnstorable = unreadable(why: Text) | special

// `files` have shown signs of damage, beginning with the backup `since`.
pub data Burst { since: Int, files: Int }

// Paths are relative to the folder that was backed up, which is itself "".
pub data Manifest {
  number: Int = 0,
  taken: Moment = Moment.epoch(),
  files: Map<Text, Entry> = Map(),
  folders: Map<Text, Mode> = Map(),
  unstorable: Map<Text, WhyUnstorable> = Map(),
  burst: Burst? = none,
  lost_folders: Map<Text, Mode> = Map(),  // those that some of `files` were in, but weren't found
  location: Text? = none,                 // the folder's absolute path, with links resolved
  dropped: List<Dropped> = [],
  skipped_by_name: Size = 0,
}

pub Manifest is Bytes {
  is_saved = true
  unstorable as "skipped"
  dropped as "forgotten"
}

// Whether this backup read a file at `path`.
pub fn Manifest.is_present(self, path: Str) -> Bool {
  @files.get(path) is some(entry)
    and entry.history.latest().state is :stored(_)
    and not entry.is_skipped
}

// Returns the paths of the files that are gone.
pub fn Manifest.gone(self) -> List<Text> {
  @files.keys().filter(path => @files[path].history.latest().is_gone())
}

// Vouches for the files in doubt in `places`, and returns their paths.
pub fn Manifest.accept(edit self, places: [Text]) -> List<Text> {
  var accepted = List<Text>()
  for place in places {
    for path, edit entry in @files {
      if is_under(path, place) and entry.history.accept(entry.is_skipped) { accepted.push(path) }
    }
  }

  accepted
}

// Returns the paths of the files that it forgot.
pub fn Manifest.forget(edit self, places: [Text]) -> List<Text> {
  // The gone files in those places are dropped, and every other file is left exactly as it was.
  claim every path, entry in old @files {
    if entry.history.latest().is_gone() and is_under_any(path, places) {
      not @files.has(path)
    } else {
      @files.get(path) is some(kept) and identical(kept, entry)
    }
  }

  claim every path, _ in @files { (old @files).has(path) }
  claim identical(self, Manifest { ..old self, files: @files, dropped: @dropped })

  var forgotten = List<Text>()
  for path, entry in @files {
    if is_gone_from(places, path, entry) {
      forgotten.push(path)
      @dropped.push(Dropped { path, history: entry.history })
    }
  }

  @files.retain((path, entry) => not is_gone_from(places, path, entry))
  forgotten
}

fn is_gone_from(places: [Text], path: Str, entry: Entry) -> Bool {
  entry.history.latest().is_gone() and is_under_any(path, places)
}

// What this backup found of the files that it was the first to miss, and that were then forgotten.
// A file that it dropped by skipping isn't among them, since that has no version from this backup.
pub fn Manifest.forgotten_changes(self) -> Map<Text, Version> {
  var changes = Map<Text, Version>()
  for file in @dropped {
    missed = file.history.latest()
    if missed.backup == @number {
      changes[file.path] = Version { ..missed, verdict: :accepted }
    }
  }

  changes
}

// The user is told when this many files become gone in one backup.
const least_gone_to_tell = 5

// How many files became gone in this backup, if they're enough to need attention.
pub fn Manifest.many_gone(self) -> Size? {
  count = @gone().count(path => @files[path].history.latest().backup == @number)
  if count >= least_gone_to_tell { count } else { none }
}

// The mode that a folder had when it was last found.
pub fn Manifest.mode_of_folder(self, path: Str) -> Mode? {
  @folders.get(path) else @lost_folders.get(path)
}

pub fn Manifest.has_trouble(self) -> Bool {
  @files.any((_, entry) => entry.history.latest().is_flagged())
    or @unstorable.any((_, reason) => reason is :unreadable(_))
    or @many_gone() is not none
}

// Whether `digest` is the latest version of one of a backup's files, or one that it may go back to.
pub spec fn is_restorable_from(backup: Manifest, digest: Digest) -> Bool {
  any _, entry in backup.files { can_restore(entry.history, digest) }
}

// Returns the contents that the store has to hold for as long as it has this backup.
pub fn Manifest.needs(self) -> Set<Digest> {
  claim every digest: Digest {
    if is_restorable_from(self, digest) { result.has(digest) }
  }

  var needed = Set<Digest>()
  for _, entry in @files {
    invariant every path, done in @files {
      every digest: Digest {
        if not _rest.has(path) and can_restore(done.history, digest) { needed.has(digest) }
      }
    }

    needed.extend(entry.history.needs())
  }

  needed
}

const seal_size = 32

// Returns the manifest's bytes, after their SHA-256.
pub fn Manifest.sealed(self) -> List<u8> {
  body = bytes.encode(self)
  sha256.sha256(body)[..] + body
}

// Returns none if the seal is broken.
pub fn unseal(sealed: [u8]) -> Manifest? {
  body = try sealed.slice(seal_size, sealed.size)
  if sealed.starts_with(sha256.sha256(body)) { bytes.try_decode<Manifest>(body) } else { none }
}
