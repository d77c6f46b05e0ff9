fn covers(pattern: Str, path: Str) -> Bool { Patterns.parse([pattern]).cover(path) }

test "a pattern matches a whole name at any depth, and case counts" {
  expect covers("*.tmp", each("a.tmp", ".tmp", ".a.tmp", "docs/a.tmp", "docs/a.tmp/b/c.txt"))
  expect not covers("*.tmp", each("a.TMP", "a.tmp.txt", "tmp"))
}

expect not covers("a*b", "a/b") and not covers("cache", "my cache")
expect not Patterns().cover("a")

// A slow model: a star is any run of characters, even none, and every other character is itself.
fn matches_slowly(pattern: [Char], name: [Char]) -> Bool {
  first = pattern.first() else return name.is_empty()
  if first != '*' {
    return name.first() == first and matches_slowly(pattern[1..], name[1..])
  }

  matches_slowly(pattern[1..], name) or (not name.is_empty() and matches_slowly(pattern, name[1..]))
}

// Every text of those characters, from one of them up to `longest`.
fn texts_of(alphabet: Str, longest: Int) -> List<Text> {
  if longest == 0 { return [] }

  var rests = texts_of(alphabet, longest - 1)
  rests.push("")
  alphabet.char_list().flat_map(first => rests.map(rest => "{first}{rest}"))
}

test "a star is any run of characters, and every other character is itself" {
  texts = each(texts_of(`a*?\[]é`, 3), texts_of("ab*", 5))
  for pattern in texts {
    patterns = Patterns.parse([pattern])
    for name in texts {
      expect patterns.cover(name) == matches_slowly(pattern.char_list(), name.char_list())
    }
  }
}
