// What's noted about a file's bytes when they're read.
import system { FileTime }
import ./look { Look }

// The SHA-256 of a file's bytes, which also names them in the store.
pub type Digest = [u8; 32]

pub type Mode = Int where 0 <= it <= 0o777

pub data Contents { digest: Digest, look: Look, modified: FileTime, mode: Mode }

// A question for the store: does `whole` begin with all the bytes of `start`?
pub data Comparison { whole: Contents, start: Contents }

// Whether the contents with the first digest begin with all the bytes of those with the second. A
// pair that wasn't compared, or couldn't be, is left out.
pub type Prefixes = Map<(Digest, Digest), Bool>

// Whether `whole` begins with all the bytes of `start`, if their sizes or `prefixes` tell.
pub fn begins_with(whole: Contents, start: Contents, prefixes: Prefixes) -> Bool? {
  if start.look.size == 0 { return true }
  if start.look.size >= whole.look.size { return start.digest == whole.digest }
  prefixes.get((whole.digest, start.digest))
}

// Takes a comparison that's unknown for a no.
pub fn surely_begins_with(whole: Contents, start: Contents, prefixes: Prefixes) -> Bool {
  begins_with(whole, start, prefixes) else false
}

// Takes a comparison that's unknown for a yes.
pub fn may_begin_with(whole: Contents, start: Contents, prefixes: Prefixes) -> Bool {
  begins_with(whole, start, prefixes) else true
}
