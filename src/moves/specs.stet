// The terms that the claims about moves use.
part of moves

pub spec fn is_followed(pairs: Pairs, known: Str) -> Bool {
  any _, source in pairs { source == known }
}

// Whether `pairs` match only found files with known ones, and lose no known file while something
// is at its path, other than an editor's leftover. That holds however badly the clues mislead.
pub spec fn fits(pairs: Pairs, known: Map<Text, Entry>, found: Map<Text, Found>) -> Bool {
  every path, source in pairs { found.has(path) and known.has(source) }
    and every path, entry in known {
      not found.has(path) or is_followed(pairs, path) or is_replaceable(path, entry)
    }
}

spec fn Search.has_only_paths_of(self, previous: Manifest, scan: Scan) -> Bool {
  every to, from in @pairs { scan.files.has(to) and previous.files.has(from) }
    and every to in @arrived { scan.files.has(to) }
    and every from in @departed { previous.files.has(from) }
}

// Whether `now` begins with all the bytes that a file last had, or is its last good version.
pub spec fn has_bytes_of(known: History, now: Contents, prefixes: Prefixes) -> Bool {
  begins_with(now, known.last_read(), prefixes) == true or known.last_good().digest() == now.digest
}

// Whether each vanished file is followed only to one that has its bytes, or will be in doubt.
pub spec fn are_confirmed(
  sources: Sources,
  previous: Manifest,
  scan: Scan,
  prefixes: Prefixes,
) -> Bool {
  every to, from in sources {
    if previous.files.get(from) is some(known) and scan.files.get(to) is some(found) {
      scan.files.has(from)
        or has_bytes_of(known.history, found.contents, prefixes)
        or would_be_in_doubt(known.history, previous.number, found.contents, prefixes)
    }
  }
}
