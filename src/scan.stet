// Reads the folder that's being backed up. The drive may be failing, so what can't be read is
// noted, and the scan goes on.
import file_details
import file_trees
import io
import sha256 { Sha256 }
import ./contents { Contents, Digest, Mode }
import ./look { Meter }
import ./manifest { Entry, WhyUnstorable }
import ./paths { folders_above, name_of }
import ./patterns { Patterns }
import ./store { Store }

pub data Found { inode: Int, contents: Contents }

pub data Scan {
  files: Map<Text, Found> = Map(),
  folders: Map<Text, Mode> = Map(),
  unstorable: Map<Text, WhyUnstorable> = Map(),
  unread_inodes: Set<Int> = Set(),  // of the files that were looked up, but couldn't be read
  location: Text? = none,
  patterns: Patterns = Patterns(),
  skipped_by_name: Set<Text> = Set(),  // the paths that were listed, and that those matched
}

// Whether a file may still be at `path`, though the scan couldn't get at it.
pub fn Scan.is_unread(self, path: Str) -> Bool {
  claim not (result and @files.has(path))

  if @files.has(path) { return false }
  @unstorable.get(path) is some(:unreadable(_))
    or folders_above(path).any(folder => @unstorable.get(folder) is some(:unreadable(_)))
}

// Whether a known file seems still to be at `path`, where the scan was asked not to look.
pub fn Scan.passed_over(self, path: Str, known: Entry) -> Bool {
  @patterns.cover(path)
    and known.history.latest().state is not :missing
    and (@skipped_by_name.has(path)
      or folders_above(path).any(folder => @skipped_by_name.has(folder)))
}

// The source's failures have their own type, so that a failing store isn't taken for one.
data Unreadable { why: Text }

const attempts = 3

fn unreadable(failure: io.Error) -> Unreadable { Unreadable { why: "{failure.reason}" } }

fn unsteady() -> Unreadable { Unreadable { why: "it kept changing as it was read" } }

// Reads every file that `patterns` don't cover in full, since damage needn't change a size or a
// time. Contents that aren't among those `held` go into the backup that the store has begun.
pub fn read_into(
  store: Store,
  source: io.Folder,
  location: Str,
  patterns: Patterns,
  take held: Set<Digest>,
) -> Scan {
  // What's skipped by name is never opened, listed or even looked up.
  claim before io.Folder.open(_, path) { not patterns.cover(path) }
  claim before io.Folder.list_names(_, path) { path == "" or not patterns.cover(path) }
  claim before file_details.metadata_in(_, path) { not patterns.cover(path) }
  claim if succeeds {
    identical(result.patterns, patterns)
      and every path, _ in result.files { not patterns.cover(path) }
  }

  var scan = Scan { location, patterns }, pending = source.list_names().reversed()
  scan.folders[""] = file_details.metadata_of(source).mode & 0o777
  while pending.pop() is some(path) {
    if patterns.cover(path) {
      _ = scan.skipped_by_name.add(path)
      continue
    }

    inside = scan.visit(store, source, path, edit held) catch Unreadable(failure) {
      scan.unstorable[path] = :unreadable(failure.why)
      continue
    }

    for name in reverse inside { pending.push("{path}/{name}") }
  }

  scan
}

// Notes what's at `path`, and returns the names inside it.
fn Scan.visit(
  edit self,
  store: Store,
  source: io.Folder,
  path: Str,
  edit held: Set<Digest>,
) -> List<Text> {
  looked_up = file_details.metadata_in(source, path) catch e { fail unreadable(e) }
  details = looked_up else fail Unreadable { why: "it's listed but isn't there" }
  if details.kind is not :file | :folder or file_trees.is_unfinished(name_of(path)) {
    @unstorable[path] = :special
    return []
  }

  if details.kind is :file {
    @files[path] = save_file(store, source, path, edit held) catch Unreadable(failure) {
      _ = @unread_inodes.add(details.inode)
      fail failure
    }

    return []
  }

  @folders[path] = details.mode & 0o777
  source.list_names(path) catch e { fail unreadable(e) }
}

fn save_file(store: Store, source: io.Folder, path: Str, edit held: Set<Digest>) -> Found {
  for _ in 1..attempts {
    found = save_once(store, source, path, edit held) catch Unreadable(_) { continue }
    return found
  }

  save_once(store, source, path, edit held)
}

fn save_once(store: Store, source: io.Folder, path: Str, edit held: Set<Digest>) -> Found {
  file = source.open(path) catch e { fail unreadable(e) }
  found = measure(file)
  digest = found.contents.digest
  if held.has(digest) { return found }

  store.add_contents(digest, add => {
    if read_through(file, piece => add(piece)) != digest { fail unsteady() }
  })

  _ = held.add(digest)
  found
}

fn measure(file: io.File) -> Found {
  before = file_details.metadata_of(file) catch e { fail unreadable(e) }
  var meter = Meter.new()
  digest = read_through(file, piece => meter.add(piece))
  look = meter.finish()
  after = file.stat() catch e { fail unreadable(e) }
  if after.modified != before.modified or after.size != look.size { fail unsteady() }

  contents = Contents { digest, look, modified: before.modified, mode: before.mode & 0o777 }
  Found { inode: before.inode, contents }
}

fn read_through<E>(file: io.File, handle: fn([u8]) fails E) -> Digest {
  var reader = file.reader(), hash = Sha256.new()
  loop {
    next = reader.next() catch e { fail unreadable(e) }
    piece = next else return hash.digest()
    hash.add(piece)
    handle(piece)
  }
}
