import system { FakeDisk }
import ./history { History }
import ./manifest { Entry }
import ./samples { contents_of, noise }

with Fs, Disk, FileInfo, FileControl = FakeDisk.new()

fn one_file_backup() -> Manifest {
  entry = Entry { origin: :added, inode: 7, history: History(1, contents_of("hello", 1)) }
  Manifest { number: 1, files: Map.of_pairs([("a.txt", entry)]) }
}

fn store_with_a_backup() -> Store {
  create("store")
  store = open("store", :changing)
  store.begin()
  store.add_contents(contents_of("hello", 1).digest, add => add("hello"))
  expect store.newest() is none
  store.commit(one_file_backup())
  store
}

test "a committed backup reads back" {
  store = store_with_a_backup()
  expect store.newest() is some(found) and found.sealed() == one_file_backup().sealed()
  expect store.digests() == one_file_backup().needs()
  expect io.read("store/contents/{codec.hex(contents_of("hello", 1).digest)}") == "hello".bytes
}

test "any change to a manifest breaks its seal" (position: u16, flip: u8) {
  store = store_with_a_backup()
  var sealed = one_file_backup().sealed()
  at = Int(position) % sealed.size
  if flip == 0 { sealed.truncate(at) } else { sealed[at] ^= flip }
  io.save("store/manifests/000001", sealed)
  expect store.load(1) fails DamagedManifest { number: 1 }
}

test "a manifest under another's name is refused" {
  store = store_with_a_backup()
  io.copy_file("store/manifests/000001", "store/manifests/000002")
  expect store.newest() fails DamagedManifest { number: 2 }
}

test "a folder with other things in it is never taken for a store" {
  Fs.files["papers/a.txt"] = []
  expect create("papers") fails io.Error { reason: :not_empty, .. }
  expect open("papers", :changing) fails error.Error { .. }
}

test "comparing with stored contents agrees with comparing the bytes" {
  store = store_with_a_backup()
  whole = noise(300_000)
  stored = contents_of(whole, 1)
  store.add_contents(stored.digest, add => add(whole))
  if each(false, true) { store.commit(one_file_backup()) }

  // Some of these end where a piece that's read may end.
  for size in [1, 4096, 65_535, 65_536, 65_537, 262_144, 299_999, 300_000] {
    var start = copy whole[..size]
    expect store.begins_with(stored, contents_of(start, 1)) == true
    start[size - 1] ^= 1
    expect store.begins_with(stored, contents_of(start, 1)) == false
  }

  expect store.begins_with(stored, contents_of(whole + [0], 1)) == false
}
