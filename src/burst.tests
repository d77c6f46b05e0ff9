import ./look { Format }
import ./patterns { Patterns }
import ./samples { backups, letter, next_backup, rows, saved }
import ./scan { Found }

// Each letter is a file: it's healthy (h), edited (e), shortened (s), emptied (0) or gone (-).
fn office(files: Str) -> List<(Text, Found)> {
  var found = List<(Text, Found)>()
  for at, state in files.bytes {
    lines = match state {
      'h' => 20
      'e' => 21
      's' => 5
      '0' => 0
      else => continue
    }

    found.push(saved("{at}", letter("topic {at}", lines), state))
  }

  found
}

fn after_nights(nights: Str) -> Manifest { backups(nights.words().map(files => office(files))) }

// Returns the numbers of the flagged files.
fn flagged_after(nights: Str) -> Text {
  files = after_nights(nights).files
  files.keys().filter(path => files[path].history.latest().is_flagged()).sorted().join("")
}

test "weak signs and deletions aren't flagged outside a burst" {
  expect flagged_after("hhhhhh 00s-eh") == "01"
  expect after_nights("hhhhhh 00s-eh").burst is none
}

test "in a burst they are, but healthy work isn't" {
  expect flagged_after("hhhhhh 000s-e") == "01234"
  expect after_nights("hhhhhh 000s-e").burst == Burst { since: 2, files: 4 }
}

test "a burst that builds up over days reaches back to its start, and no further" {
  nights = "hhhhhh hhhhh- shhhh- s0hh-- s00h-- s000--"
  expect after_nights(nights).burst == Burst { since: 3, files: 4 }
  expect flagged_after(nights) == "01234"
  expect after_nights(nights).files["0"].history.last_good().backup == 1
}

test "a weak sign is watched for five backups" {
  expect flagged_after("hhhh shhh shhh shhh shhh s000") == "0123"
  expect flagged_after("hhhh shhh shhh shhh shhh shhh s000") == "123"
}

test "more damage to a file doesn't hide its earlier weak sign from a burst" {
  backup = after_nights("hhhh shhh {each("s", "0", "-")}000")
  expect backup.burst?.since == 2
  expect backup.files["0"].history.last_good().backup == 1
}

test "more happening to a damaged file neither hides a burst nor shortens it" {
  // The first file is emptied, and then written to or lost.
  expect flagged_after("hhhh 0hhs {each("s", "-")}0hs s00s") == "0123"
  expect flagged_after("hhhhh 0hhhh 0hhh- s000-") == "01234"
}

test "a burst doesn't reach back to a weak sign that a healthy save has followed" {
  backup = after_nights("hhhh shhh ehhh 0000")
  expect backup.burst?.since == 4
  expect backup.files["0"].history.last_good().backup == 3
}

test "weak signs alone are a burst, unless they're few among the changes" {
  expect flagged_after("hhhhhh sssshh") == ""
  expect flagged_after("hhhhhh sssssh") == "01234"
  expect flagged_after("{"h".repeat(21)} sssss{"e".repeat(16)}") == ""
}

test "losing most of the office is a burst" {
  expect flagged_after("hhhhhh ---hhh") == ""
  expect flagged_after("hhhhhh ----hh") == "0123"
  expect flagged_after("h -") == "0"
}

test "losing most of the office reaches back to a cut that's still watched, but not to a deletion" {
  expect flagged_after("hhhhhhh hhhhs-h ----s-h") == "01234"
  expect flagged_after("hhhhhhh{" hhhhs-h".repeat(5)} ----s-h") == "0123"
}

test "files that have long been gone neither make a burst, nor hide one, nor are flagged by one" {
  expect flagged_after("hhhhhh{" hhh---".repeat(6)} hh----") == ""
  expect flagged_after("hhhhhh{" hhh---".repeat(6)} 000---") == "012"
  expect flagged_after("{"h".repeat(40)}{" {"h".repeat(20)}".repeat(6)} sssss{"h".repeat(15)}")
    == "01234"
}

test "new files hide neither kind of burst" {
  expect flagged_after("hhhhh sssss{"h".repeat(16)}") == "01234"
  expect flagged_after("hhhh ---hhhhh") == "012"
}

test "a burst ends, but its flags stay" {
  nights = "hhhhh" + " 000s-".repeat(6)
  expect after_nights(nights).burst is none
  expect flagged_after(nights) == "01234"
}

// What a file that has been emptied is like on a later night. None of these repairs it.
table Aftermath | letter: Str {
  empty         | "0"
  written_to    | "s"
  lost          | "-"
}

type Night = Int where 2 <= it <= 8

data Casualty { emptied_on: Night, later: [Aftermath; 6] }

fn Casualty.on(self, night: Night) -> Str {
  if night < @emptied_on { return "h" }
  if night == @emptied_on { "0" } else { @later[night - @emptied_on - 1].letter }
}

test "three files emptied within five backups are a burst from the first, whatever follows" (
  files: [Casualty; 3],
) {
  var nights = "hhhhhhh"
  for night in 2..=8 {
    nights += " {files.map(file => "{file.on(night)}").join("")}hhhh"
    if files.all(file => night - 5 < file.emptied_on <= night) {
      expect after_nights(nights).burst?.since == files.map(file => file.emptied_on).min()
    }
  }
}

data Shape { begins_anew: Bool, has_ending: Bool }

fn Shape.bytes(self, format: Format?, count: Int) -> List<u8> {
  first = if @begins_anew { 1001 } else { 1 }
  body = rows(first, first + count)
  known = format else return if @has_ending { body } else { body[..body.size - 1] }
  known.signature + body + if @has_ending { known.end_mark } else { [] }
}

test "a file of any kind that loses nine tenths is in doubt, and a burst rolls it back" (
  format: Format?,
  before: Shape,
  after: Shape,
  left: u8,
) {
  first = office("hhh") + [saved("file", before.bytes(format, 330), 1)]
  remnant = saved("file", after.bytes(format, left % 32), 2)
  expect backups([first, office("hhh") + [remnant]]).files["file"].history.latest().is_in_doubt()

  in_burst = backups([first, office("000") + [remnant]]).files["file"].history
  expect in_burst.latest().is_flagged() and in_burst.last_good().backup == 1
}

// Checks that forgetting the gone files before each backup changes no burst and no other file.
fn check_forgetting(nights: Str) {
  var plain = Manifest {}, forgetful = Manifest {}
  for files in nights.words() {
    _ = forgetful.forget(["."])
    plain = next_backup(plain, office(files))
    forgetful = next_backup(forgetful, office(files))
    expect forgetful.burst == plain.burst
    expect forgetful.files.all((path, entry) => entry == plain.files[path])
    expect forgetful.dropped.all(file => file.history.latest().backup > plain.number - 5)
  }
}

test "forgetting a file neither hides a burst nor makes one" {
  check_forgetting("hhhhhh sssshh -ssshh -ssssh")
  check_forgetting("{"h".repeat(40)} {"h".repeat(20)} sssss{"h".repeat(15)}")
}

table Fate  | letter: Str {
  healthy   | "h"
  edited    | "e"
  shortened | "s"
  emptied   | "0"
}

test "whenever files go and are forgotten, the others fare the same" (
  files: [([Fate; 9], Night?); 8],
) {
  var nights = "hhhhhhhh"
  for night in 2..=10 {
    nights += " "
    for (fates, gone_on) in files {
      nights += if gone_on is some(first) and night >= first {
        "-"
      } else {
        fates[night - 2].letter
      }
    }
  }

  check_forgetting(nights)
}

// Checks that skipping the first `count` files from the night `first` on changes no burst and no
// other file. Those files mustn't change from then on, since only one of the two runs would see it.
fn check_skipping(nights: Str, count: Size, first: Int) {
  patterns = Patterns.parse(List.filled_by(count, at => "{at}"))
  var plain = Manifest {}, skipping = Manifest {}
  for files in nights.words() {
    plain = next_backup(plain, office(files))
    skipping = if plain.number < first {
      plain
    } else {
      next_backup(skipping, office(files), patterns)
    }

    expect skipping.burst == plain.burst
    expect skipping.files.all((path, entry) => entry.history == plain.files[path].history)
    for path, entry in plain.files {
      if entry.history.latest().is_flagged() or not patterns.cover(path) {
        expect skipping.files.has(path)
      }
    }
  }
}

test "skipping most or all of the files isn't a mass loss, and doesn't make one of a few deletions" {
  check_skipping("hhhh hhhh", each(3, 4), 2)
  check_skipping("hh h-", 1, 2)
  check_skipping("hhhhhh hhh---", 2, 2)
  check_skipping("hhhhhhh hhh----", 2, 2)
}

test "junk that vanished with everything else doesn't hide that loss" {
  backup = next_backup(after_nights("hhhh"), [], Patterns.parse(["0", "1", "2"]))
  expect backup.burst == Burst { since: 2, files: 1 } and backup.files.keys() == ["3"]
}

test "a few signs in a busy office don't become a burst when the busy files are skipped" {
  busy = " {"e".repeat(16)}sssss"
  check_skipping("h".repeat(21) + busy.repeat(7), 16, 3)
}

test "whenever idle files come to be skipped, the others fare the same" (
  files: [[Fate; 9]; 8],
  first: Night,
) {
  var nights = "hhhhhhhh", letters = List.filled(8, "h")
  for night in 2..=10 {
    for at, fates in files {
      if at >= 4 or night < first { letters[at] = fates[night - 2].letter }
    }

    nights += " " + letters.join("")
  }

  check_skipping(nights, 4, first)
}

// The 16 files that come and go are too few to be most of the office.
test "five signs are a burst just if they're a quarter of the changes, whatever else goes missing" (
  absences: [[Bool; 16]; 6],
) {
  edits = each(15, 16)
  var nights = "h".repeat(5 + edits + 16)
  for at, night in absences {
    nights += if at == absences.size - 1 {
      " sssss{"e".repeat(edits)}"
    } else {
      " hhhhh{"h".repeat(edits)}"
    }

    for is_absent in night {
      nights += if is_absent { "-" } else { "h" }
    }
  }

  expect after_nights(nights).burst
    == if edits == 15 { some(Burst { since: 7, files: 5 }) } else { none }
}

test "an edit counts among the changes for five backups, except while its file is missing" {
  idle = " {"h".repeat(20)}e"
  away = " {"h".repeat(20)}-"
  for (before, last, is_burst) in [
    (idle + away + idle + away, "e", false),
    (idle + away + idle + away + away, "e", true),
    (away, "e", false),
    (idle, "-", true),
  ] {
    nights = "{"h".repeat(21)}{before} sssss{"e".repeat(15)}{last}"
    expect (after_nights(nights).burst is not none) == is_burst
  }
}
