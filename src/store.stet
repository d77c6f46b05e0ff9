// The files of a backup store:
//
//     format          marks the folder as a store
//     manifests/N     the sealed manifest of backup N
//     contents/HASH   a file's bytes, held once however many files and backups have them
//     incoming/HASH   bytes of a backup that isn't finished
//
// A backup exists once its manifest does, and that's saved after its contents are durable.
import codec
import error
import file_trees
import io
import sha256 { Sha256 }
import ./contents { Contents, Digest }
import ./manifest { Manifest }

const format_line = "lastgood store 1\n"

// An open store holds a lock, so commands that change it take turns.
pub type Store { root: Path, lock: io.Lock }

pub type Access = reading | changing

pub data DamagedManifest { number: Int }

pub DamagedManifest is Shown {
  fn text(self) -> LogLine { "the manifest of backup {@number} is damaged" }
}

pub fn create(root: Path) {
  io.make_private_folders(root)
  _lock = io.lock("{root}/")
  if not io.list_names(root).all(name => file_trees.is_unfinished(name)) {
    fail io.error(root, :not_empty)
  }

  io.save("{root}/format", format_line)
}

pub fn open(root: Path, access: Access) -> Store {
  format = io.read("{root}/format") catch io.Error { reason: :missing, .. } { [] }
  if format != format_line.bytes {
    fail error.other("{root} isn't a backup store; init makes one")
  }

  Store { root, lock: io.lock("{root}/", shared: access is :reading) }
}

// Returns the numbers of the backups, oldest first.
pub fn Store.numbers(self) -> List<Int> {
  names_in("{@root}/manifests").filter_map(name => name.parse_digits(10)).sorted()
}

// A store's folders are made by its first backup.
fn names_in(folder: Path) -> List<Text> {
  io.list_names(folder) catch io.Error { reason: :missing, .. } { [] }
}

fn Store.manifest_path(self, number: Int) -> Path { "{@root}/manifests/{number.zero_pad(6)}" }

pub fn Store.load(self, number: Int) -> Manifest {
  sealed = io.read(@manifest_path(number)) catch io.Error { reason: :missing, .. } {
    fail error.other("there's no backup {number}")
  }

  loaded = manifest.unseal(sealed) else fail DamagedManifest { number }
  if loaded.number != number { fail DamagedManifest { number } }
  loaded
}

pub fn Store.newest(self) -> Manifest? { @load(try @numbers().last()) }

// Lists the contents by their names, without reading them.
pub fn Store.digests(self) -> Set<Digest> {
  Set.of(names_in("{@root}/contents").filter_map(name => parse_digest(name)))
}

// Stored copies with no manifest at all may be all that's left of a backup.
pub fn Store.check_for_lost_manifests(self) {
  if @numbers().is_empty() and not @digests().is_empty() {
    fail error.other("the store has stored copies but no backups; a manifest may be missing")
  }
}

fn parse_digest(name: Str) -> Digest? {
  bytes = try codec.from_hex(name)
  var digest: Digest = [0; 32]
  if bytes.size != digest.size { return none }
  for at, byte in bytes { digest[at] = byte }
  digest
}

fn Store.contents_path(self, digest: Digest) -> Path { "{@root}/contents/{codec.hex(digest)}" }

// Reads stored contents, and checks them against their digest.
pub type ContentsReader { path: Path, expected: Digest, reader: io.Reader, hash: Sha256 }

fn ContentsReader.new(path: Path, expected: Digest) -> ContentsReader {
  ContentsReader { reader: io.reader(path), path, expected, hash: Sha256.new() }
}

pub fn Store.read_contents(self, digest: Digest) -> ContentsReader {
  ContentsReader(@contents_path(digest), digest)
}

// Returns the next piece, or none at the end.
pub fn ContentsReader.next(edit self) -> List<u8>? {
  if @reader.next() is some(piece) {
    @hash.add(piece)
    return piece
  }

  if @hash.digest() != @expected { fail io.error(@path, :changed) }
  none
}

const read_attempts = 3

// Reads the contents in full. A disk that reports an error may do better on another try.
pub fn Store.is_intact(self, digest: Digest) -> Bool {
  for _ in 0..read_attempts {
    @read_to_end(digest) catch failure {
      match failure.reason {
        :other => continue
        :missing | :changed => return false
        else => fail failure
      }
    }

    return true
  }

  false
}

fn Store.read_to_end(self, digest: Digest) {
  var reader = @read_contents(digest)
  while reader.next() is not none {}
}

// Starts a backup, and drops what an unfinished one left behind.
pub fn Store.begin(self) {
  io.remove_tree("{@root}/incoming")
  for name in ["incoming", "contents", "manifests"] { io.make_folders("{@root}/{name}") }
}

fn Store.incoming_path(self, digest: Digest) -> Path { "{@root}/incoming/{codec.hex(digest)}" }

// Adds the bytes that `fill` gives to the backup that was begun. Adds nothing if `fill` fails.
pub fn Store.add_contents<E>(
  self,
  digest: Digest,
  fill: fn(fn([u8]) fails io.Error) fails E | io.Error,
) {
  io.save_with(@incoming_path(digest), durable: false, fill)
}

// Whether `whole`, which is stored or incoming, begins with all the bytes of `start`. Those may
// have been pruned, so it goes by their digest. Returns none if the copy of `whole` is damaged or
// gone.
pub fn Store.begins_with(self, whole: Contents, start: Contents) -> Bool? {
  if start.look.size >= whole.look.size { return start.digest == whole.digest }

  incoming = @incoming_path(whole.digest)
  is_incoming = io.exists(incoming)
  path = if is_incoming { incoming } else { @contents_path(whole.digest) }
  found = digest_of_start(ContentsReader(path, whole.digest), start.look.size) catch failure {
    if failure.reason is :changed or not (is_incoming or @is_intact(whole.digest)) { return none }
    fail failure
  }

  found == start.digest
}

// Reads on past the first `size` bytes, so that the reader checks them.
fn digest_of_start(take reader: ContentsReader, size: Size) -> Digest {
  var hash = Sha256.new()
  while reader.next() is some(piece) { hash.add(piece.first_items(size - hash.size())) }
  hash.digest()
}

// Finishes the backup. Contents are synced before they get their names, so that a power cut can't
// leave part of a file under a name that a backup trusts.
pub fn Store.commit(self, backup: Manifest) {
  io.sync_tree("{@root}/incoming")
  for name in io.list_names("{@root}/incoming") {
    io.rename("{@root}/incoming/{name}", "{@root}/contents/{name}", durable: false)
  }

  io.sync("{@root}/contents")
  @save(backup)
}

pub fn Store.save(self, backup: Manifest) {
  io.save(@manifest_path(backup.number), backup.sealed())
}

pub fn Store.remove_backups(self, numbers: [Int]) {
  // An earlier run may have been killed before its change to the manifests was durable.
  io.sync("{@root}/manifests")
  for number in numbers { io.remove(@manifest_path(number)) }
}

pub fn Store.remove_contents(self, digests: [Digest]) {
  for digest in digests { io.remove(@contents_path(digest), durable: false) }
  io.sync("{@root}/contents")
}
