// The parts of a path in a manifest, such as "clients/ann.txt".

pub fn name_of(path: Str) -> Str { path.cut_last('/').1 else path }

// Returns the folders that a path goes through, outermost first.
pub fn folders_above(path: Str) -> List<Text> {
  var folders = List<Text>()
  for at, byte in path.bytes {
    if byte == '/' { folders.push(path[..at]) }
  }

  folders
}

expect name_of("a/b/c.txt") == "c.txt" and name_of("c.txt") == "c.txt"
expect folders_above("a/b/c.txt") == ["a", "a/b"] and folders_above("c.txt").is_empty()
