// The names that a backup is asked to skip.
import error
import glob
import system

pub type Patterns { wildcards: List<Text> }

pub fn Patterns.new() -> Patterns { Patterns { wildcards: [] } }

// Only `*` is special, so the two other characters that `glob` gives a meaning to are escaped.
pub fn Patterns.parse(patterns: [Text]) -> Patterns {
  if patterns.first_where(pattern => pattern.is_empty() or pattern.has('/')) is some(invalid) {
    quoted = system.unquoted_line("\"{invalid}\"")
    fail error.other("can't skip {quoted}: a pattern can't be empty or have a /")
  }

  Patterns { wildcards: patterns.map(pattern => pattern.replace(`\`, `\\`).replace("?", `\?`)) }
}

// Whether a pattern matches the whole of a path's own name, or of one of its folders' names.
pub fn Patterns.cover(self, path: Str) -> Bool {
  @wildcards.any(wildcard => path.split('/').any(name => glob.matches_wildcard(wildcard, name)))
}
