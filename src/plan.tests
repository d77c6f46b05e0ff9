import ./samples { backups, contents_of, letter, noise, saved }

fn proposal(backup: Manifest) -> List<(Text, Int)> {
  propose(backup, Map()).files.map(file => (file.target, file.choice.backup))
}

test "a plan mixes old versions with healthy later work" {
  backup = backups([
    [saved("a", letter("a"), 1), saved("b", letter("b"), 1), saved("deleted", letter("c"), 1)],
    [saved("a", letter("a", 61), 2), saved("b", letter("b"), 1)],
    [saved("a", "", 3), saved("b", letter("b", 61), 3), saved("new", "hello", 3)],
  ])
  expect proposal(backup) == [("a", 2), ("b", 3), ("new", 3)]
}

test "a lost file gives way to what has its name now" {
  backup = backups([
    [saved("a", letter("a"), 1), saved("b/c", letter("c"), 1)],
    [saved("a", "", 2), saved("b/c", "", 2)],
    [saved("a/x", "x", 3), saved("a.recovered", "y", 3), saved("b", "z", 3)],
  ])
  expect proposal(backup) == [
    ("a.recovered.recovered", 1),
    ("a.recovered", 3),
    ("a/x", 3),
    ("b", 3),
    ("b.recovered/c", 1),
  ]
  expect propose(backup, Map()).folders.keys() == ["a", "b.recovered"]
}

test "an undeleted file gives way to every other, even a lost one" {
  kept = [saved("x", "x", 1), saved("y", "y", 1)]
  backup = backups([
    kept + [saved("a", letter("a"), 1), saved("b", letter("b"), 1)],
    kept + [saved("a", "", 2), saved("b/new", "new", 2)],
    kept + [saved("a/c", letter("c"), 3), saved("b/new", "new", 2)],
    kept + [saved("b/new", "new", 2)],
  ])
  expect propose(backup, Map(), ["."]).files.map(file => file.target)
    == ["a", "a.recovered/c", "b.recovered", "b/new", "x", "y"]
}

test "a damaged file that's moved or copied goes back under its new name" {
  backup = backups([
    [saved("a", letter("a"), 1)],
    [saved("a", noise(900), 2)],
    [saved("b", noise(900), 2, "a"), saved("c", noise(900), 3)],
  ])
  expect backup.files.map((_, entry) => entry.origin) == [:moved("a"), :moved("a")]
  expect proposal(backup) == [("b", 1), ("c", 1)]
}

table Name  | text: Str {
  plain     | "a"
  recovered | "a.recovered"
  other     | "b"
}

type Names = List<Name> where 1 <= it.size <= 3

fn path_of(names: Names) -> Text { names.map(name => name.text).join("/") }

fn overlap(a: Str, b: Str) -> Bool { "{a}/".starts_with("{b}/") or "{b}/".starts_with("{a}/") }

test "whatever names clash, a plan is a tree that a disk can hold" (
  present: List<Names>,
  lost: List<Names>,
) {
  var office = List<Text>()
  for path in present.map(path_of) {
    if not office.any(other => overlap(path, other)) { office.push(path) }
  }

  pick = Choice { backup: 1, contents: contents_of("lost", 1), reason: :asked }
  picks = Map.of(lost, names => (path_of(names), copy pick))
  plan = propose(backups([office.map(path => saved(path, path, 1))]), picks)
  targets = plan.files.map(file => file.target)
  for target in targets {
    expect targets.count(other => overlap(target, other)) == 1
    expect not plan.folders.has(target)
  }

  // The restore makes them in this order.
  places = plan.folders.keys() + targets
  for at, place in places {
    if place.cut_last('/') is (folder, some(_)) { expect places[..at].has(folder) }
  }
}

test "long names that are cut to the same beginning still get places that fit" {
  names = List.filled_by(3, at => "{"n".repeat(254)}{at}")
  pick = Choice { backup: 1, contents: contents_of("lost", 1), reason: :asked }
  backup = backups([names.map(name => saved("{name}/new", name, 1))])
  plan = propose(backup, Map.of(names, name => (copy name, copy pick)))
  expect plan.files.filter(file => file.choice == pick).map(file => file.target)
    == List.filled_by(3, at => "n".repeat(245 - at * 10) + ".recovered".repeat(at + 1))
}
