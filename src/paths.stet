// The parts of a path in a manifest, such as "clients/ann.txt".

pub fn name_of(path: Str) -> Str { path.cut_last('/').1 else path }

pub fn extension_of(path: Str) -> Str? { name_of(path).cut_last('.').1 }

pub fn last_names(path: Str, count: Int) -> Text {
  path.split('/').list().last_items(count).join("/")
}

// A FILE or a PLACE as the user typed it, without any leading "./". That alone means ".".
pub fn without_dot_slash(typed: Str) -> Text {
  var rest = typed
  while rest.strip_prefix("./") is some(shorter) {
    rest = if shorter == "" { "." } else { shorter }
  }

  rest
}

// Whether `path` is what the user named, or is inside it. "." names the whole folder.
pub fn is_under(path: Str, named: Str) -> Bool {
  place = named.trim_suffix("/")
  place == "." or path == place or (path.starts_with(place) and path.get(place.size) == '/')
}

pub fn is_under_any(path: Str, places: [Text]) -> Bool {
  places.any(place => is_under(path, place))
}

// Returns the folders that a path goes through, outermost first.
pub fn folders_above(path: Str) -> List<Text> {
  var folders = List<Text>()
  for at, byte in path.bytes {
    if byte == '/' { folders.push(path[..at]) }
  }

  folders
}

expect name_of("a/b/c.txt") == "c.txt" and name_of("c.txt") == "c.txt"
expect folders_above("a/b/c.txt") == ["a", "a/b"] and folders_above("c.txt").is_empty()
expect extension_of("a/b.tar.gz") == "gz" and extension_of("a.d/b") is none
expect last_names("a/b/c", 2) == "b/c" and last_names("c", 2) == "c"
expect is_under("a/b", "a/") and is_under("a/b", ".") and not is_under("ab", "a")

expect ["././a", "./", "./.a", "../a", ""].map(typed => without_dot_slash(typed))
  == ["a", ".", ".a", "../a", ""]
