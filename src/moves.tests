import ./samples { backups, document, letter, noise, saved, scan_of, sources_of, zeros }

// Lists each pair that's guessed, as "old>new".
fn guessed(before: List<(Text, Found)>, after: List<(Text, Found)>) -> Text {
  guess(backups([before]), scan_of(after)).pairs.map((to, from) => "{from}>{to}").sorted().join(" ")
}

const rent = letter("rent")
const tax = letter("tax", 50)

test "a move is followed by its bytes, even to another drive" {
  expect guessed([saved("a", rent, 1)], [saved("x/b", rent, 2)]) == "a>x/b"
  expect guessed([saved("a", rent, 1)], [saved("a", "", 2), saved("b", rent, 2)]) == "a>a a>b"
}

test "files that swap names keep their own histories" {
  before = [saved("a", rent, 1), saved("b", tax, 1)]
  expect guessed(before, [saved("a", tax, 1, "b"), saved("b", rent, 1, "a")]) == "a>b b>a"
}

test "a new file that takes a moved file's name is new" {
  after = [saved("log", "", 2, "fresh"), saved("log.1", rent, 1, "log")]
  expect guessed([saved("log", rent, 1)], after) == "log>log.1"
}

test "a file that's renamed over another is a change to that one" {
  before = [saved("draft", rent, 1), saved("final", tax, 1)]
  expect guessed(before, [saved("final", rent, 1, "draft")]) == "final>final"
}

test "what an editor sets aside is a copy, whatever had its name or takes its place" {
  aside = each("a~", "a.bak")
  (original, renamed) = (saved("a", rent, 1), saved(aside, rent, 1, "a"))
  expect guessed([original], [renamed]) == "a>{aside}"
  for other in [aside, "draft"] {
    before = [original, saved(other, tax, 1)]
    expect guessed(before, [saved("a", "", 2, "fresh"), renamed]) == "a>a a>{aside}"
  }

  expect guessed([original, saved("draft", tax, 1)], [saved("a", tax, 1, "draft"), renamed])
    == "a>a a>{aside}"
}

test "a flagged file keeps its history, though an editor sets another aside over it" {
  previous = backups([
    [saved("a", rent, 1), saved("a.bak", tax, 1)],
    [saved("a", rent, 1), saved("a.bak", "", 2)],
  ])
  scan = scan_of([saved("a", letter("rent", 70), 3, "fresh"), saved("a.bak", rent, 1, "a")])
  expect guess(previous, scan).pairs.all((to, from) => to == from)
}

test "a file that's moved and damaged or added to on the same day is guessed to have moved" {
  bytes = each(zeros(0), noise(900), letter("rent", 70))
  expect guessed([saved("a.txt", rent, 1)], [saved("b.txt", bytes, 2, "a.txt")]) == "a.txt>b.txt"
  expect guessed([saved("x/a", rent, 1)], [saved("y/a", bytes, 2)]) == "x/a>y/a"
}

test "a document that's moved and saved again is guessed, but followed only as a remnant" {
  size = each(900, 9900)
  (before, after) = ([saved("x/a", document(size), 1)], [saved("y/a", document(950, 2), 2)])
  expect guessed(before, after) == "x/a>y/a"
  expect sources_of(backups([before]), scan_of(after)).has("y/a") == (size == 9900)
}

test "damaged files of one name are told apart by their folders" {
  before = [saved("ann/notes", rent, 1), saved("bob/notes", tax, 1)]
  expect guessed(before, [saved("old/bob/notes", "", 2), saved("old/ann/notes", "", 2)])
    == "ann/notes>old/ann/notes bob/notes>old/bob/notes"
  expect guessed(before, [saved("notes", "", 2)]) == ""
}

test "a reused inode, a common name or blank bytes don't make a new file an old one" {
  expect guessed([saved("a.txt", rent, 1)], [saved("b.txt", tax, 2, "a.txt")]) == ""
  expect guessed([saved("a.txt", rent, 1)], [saved("b.key", noise(99), 2, "a.txt")]) == ""
  expect guessed([saved("a", document(900), 1)], [saved("b", document(950, 2), 2, "a")]) == ""
  expect guessed([saved("x/notes", rent, 1)], [saved("y/notes", tax, 1)]) == ""
  expect guessed([saved("a", zeros(600), 1)], [saved("b", zeros(600), 2)]) == ""
}

test "a file that went missing earlier doesn't confuse a later move" {
  previous = backups([
    [saved("a/notes", rent, 1), saved("b/notes", tax, 1)],
    [saved("a/notes", "", 2), saved("b/notes", tax, 1)],
    [saved("b/notes", tax, 1)],
  ])
  expect guess(previous, scan_of([saved("c/notes", "", 4)])).pairs.values() == ["b/notes"]
}

test "a healthy file that only resembles a flagged one isn't taken for it" {
  previous = backups([[saved("a/notes", rent, 1)], [saved("a/notes", rent + noise(512), 2)]])
  edited = letter("rent", 70)
  expect guess(previous, scan_of([saved("b/notes", edited, 3)])).pairs.is_empty()
  expect guess(previous, scan_of([saved("b/notes", edited, 3, "a/notes")])).pairs.values()
    == ["a/notes"]
}

test "a file that can't be read isn't taken to have moved" {
  var scan = scan_of([saved("y/notes", "", 2)])
  scan.unstorable["x"] = :unreadable("it's busy")
  expect guess(backups([[saved("x/notes", rent, 1)]]), scan).pairs.is_empty()
}

test "only its exact bytes show that a gone file has moved, however late" {
  other = saved("other", tax, 1)
  previous = backups([[saved("x/a", rent, 1), other]] + List.filled(each(1, 9), [other]))
  bytes = each(rent, noise(rent.size), letter("rent", 70), zeros(0))
  arrived = saved("y/a", bytes, each(1, 2), each("x/a", "y/a"))
  expect guess(previous, scan_of([other, arrived])).pairs.has("y/a") == (bytes == rent)
}

test "it takes both its name and its inode to follow a file whose path another has taken" {
  before = [saved("x/a.txt", rent, 1)]
  newcomer = saved("x/a.txt", tax, 2, "fresh")
  for other in [saved("y/a.txt", "", 2), saved("y/b.txt", "", 2, "x/a.txt")] {
    expect guessed(before, [newcomer, other]) == "x/a.txt>x/a.txt"
  }

  // A hard link has both, but the file is still where it was.
  links = [saved("x/a.txt", "", 2), saved("y/a.txt", "", 2, "x/a.txt")]
  expect guessed(before, links) == "x/a.txt>x/a.txt"
}
