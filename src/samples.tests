// Office files for the tests, and ways to damage them.
import crc
import random
import sha256
import system { FileTime }
import ./compare
import ./contents { Comparison, Contents, Prefixes }
import ./look { Look, Meter }
import ./manifest { Manifest }
import ./moves { Sources }
import ./paths { folders_above }
import ./patterns { Patterns }
import ./scan { Found, Scan }

pub fn look_of(bytes: [u8]) -> Look {
  var meter = Meter.new()
  meter.add(bytes)
  meter.finish()
}

pub fn letter(topic: Str, lines: Int = 60) -> List<u8> {
  var text = ""
  for line in 0..lines {
    text.add("{topic}: item {line} is due at the end of the month.\n")
  }

  text.into_bytes()
}

// Each row has 13 bytes.
pub fn rows(first: Int, last: Int) -> List<u8> {
  var text = ""
  for part in first..=last { text.add("part{part.zero_pad(4)},{100 + part % 900}\n") }
  text.into_bytes()
}

pub fn noise(size: Size, seed: u64 = 1) -> List<u8> {
  var rng = random.new(seed)
  List.filled_by(size, _ => u8(rng.below(256)))
}

pub fn zeros(size: Size) -> List<u8> { List.filled(size, u8(0)) }

// Looks like a .docx or an .xlsx: compressed data between a ZIP's header and its end mark.
pub fn document(size: Size, seed: u64 = 1) -> List<u8> {
  var bytes: List<u8> = ['P', 'K', 3, 4]
  bytes.extend(noise(size - 26, seed))
  bytes.extend(['P', 'K', 5, 6])
  bytes + zeros(18)
}

pub fn overwritten(bytes: [u8], at: Size, patch: [u8]) -> List<u8> {
  bytes[..at] + patch + bytes[at + patch.size..]
}

pub fn contents_of(bytes: [u8], modified: Int) -> Contents {
  Contents {
    digest: sha256.sha256(bytes),
    look: look_of(bytes),
    modified: FileTime.from_seconds(modified),
    mode: 0o644,
  }
}

// A file as a scan finds it. It has the inode of a file that was created as `created_as`.
pub fn saved(path: Str, bytes: [u8], modified: Int, created_as: Str? = none) -> (Text, Found) {
  inode = crc.crc32(0, created_as else path)
  (path, Found { inode, contents: contents_of(bytes, modified) })
}

pub fn scan_of(files: [(Text, Found)]) -> Scan {
  var scan = Scan {}
  for (path, found) in files {
    scan.files[path] = found
    for folder in folders_above(path) { scan.folders[folder] = 0o755 }
  }

  scan
}

// The moves that a backup follows if no bytes have been compared.
pub fn sources_of(previous: Manifest, scan: Scan) -> Sources {
  moves.confirm(moves.guess(previous, scan), previous, scan, Map())
}

// There's no store here to compare bytes in, so a flagged file's go uncompared, and a watched one's
// are taken as rewritten. Adding to or cutting either is tested in scenes/.
pub fn next_backup(
  previous: Manifest,
  files: [(Text, Found)],
  patterns: Patterns = Patterns(),
) -> Manifest {
  scan = Scan {
    ..scan_of(files.filter(((path, _)) => not patterns.cover(path))),
    patterns,
    skipped_by_name: Set.of(
      files.map(((path, _)) => copy path).filter(path => patterns.cover(path))
    ),
  }

  sources = sources_of(previous, scan)
  var prefixes: Prefixes = Map()
  for path, source in sources {
    history = previous.files[source].history
    if history.latest().is_flagged() { continue }
    for Comparison { whole, start } in history.comparisons_to_judge(scan.files[path].contents) {
      prefixes[(whole.digest, start.digest)] = false
    }
  }

  compare.next_manifest(previous, scan, sources, prefixes, Moment.epoch())
}

// Backs up each night's files, and returns the last manifest.
pub fn backups(nights: [List<(Text, Found)>]) -> Manifest {
  var backup = Manifest {}
  for files in nights { backup = next_backup(backup, files) }
  backup
}
