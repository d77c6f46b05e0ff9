// Office files for the tests, and ways to damage them.
import random
import sha256
import system { FileTime }
import ./contents { Contents }
import ./look { Look, Meter }

pub fn look_of(bytes: [u8]) -> Look {
  var meter = Meter.new()
  meter.add(bytes)
  meter.finish()
}

pub fn letter(topic: Str, lines: Int = 60) -> List<u8> {
  var text = ""
  for line in 0..lines {
    text.add("{topic}: item {line} is due at the end of the month.\n")
  }

  text.into_bytes()
}

pub fn noise(size: Size, seed: u64 = 1) -> List<u8> {
  var rng = random.new(seed)
  List.filled_by(size, _ => u8(rng.below(256)))
}

pub fn zeros(size: Size) -> List<u8> { List.filled(size, u8(0)) }

// Looks like a .docx or an .xlsx: compressed data between a ZIP's header and its end mark.
pub fn document(size: Size, seed: u64 = 1) -> List<u8> {
  var bytes: List<u8> = ['P', 'K', 3, 4]
  bytes.extend(noise(size - 26, seed))
  bytes.extend(['P', 'K', 5, 6])
  bytes + zeros(18)
}

pub fn overwritten(bytes: [u8], at: Size, patch: [u8]) -> List<u8> {
  bytes[..at] + patch + bytes[at + patch.size..]
}

pub fn contents_of(bytes: [u8], modified: Int) -> Contents {
  Contents {
    digest: sha256.sha256(bytes),
    look: look_of(bytes),
    modified: FileTime.from_seconds(modified),
    mode: 0o644,
  }
}
