import ./burst
import ./samples { contents_of, letter, noise, overwritten, rows }

// Records a state that begins with none of the file's earlier versions.
fn History.note(edit self, backup: Int, state: State) {
  var prefixes: Prefixes = Map()
  if state is :stored(contents) {
    for Comparison { whole, start } in @comparisons_to_judge(contents) {
      prefixes[(whole.digest, start.digest)] = false
    }
  }

  @record(backup, state, prefixes)
}

// Each version is saved at a new time, and found by the next backup.
fn History.save(edit self, bytes: [u8]) -> Verdict {
  backup = @latest().backup + 1
  @note(backup, :stored(contents_of(bytes, backup)))
  @latest().verdict
}

fn rent() -> History { History(1, contents_of(letter("rent"), 1)) }

test "damage upon damage still goes back to the last good version" {
  var history = rent()
  expect history.save(letter("rent", 70)) == :sound
  expect history.save(noise(3000)) == :flagged
  expect history.save(noise(3100, 2)) == :flagged
  history.note(5, :unreadable)
  history.note(6, :missing)
  history.settle(1_000_000)
  expect history.latest().is_flagged()
  expect history.last_good().backup == 2
}

test "healthy work after damage ends the suspicion" {
  var history = rent()
  expect history.save("") == :flagged
  expect history.save(letter("typed again", 3)) == :flagged
  expect history.save(letter("typed anew", 40)) == :sound
  expect history.versions.map(version => version.backup) == [4]
}

fn ledger() -> History { History(1, contents_of(rows(1, 100), 1)) }

test "a flagged file needs half of its good size to be cleared" {
  var history = ledger()
  expect history.save("") == :flagged
  expect history.save(rows(201, 250)[1..]) == :flagged
  expect history.latest().signs == [:shrank]
  expect history.save(rows(301, 350)) == :sound
}

test "small bytes that were once healthy, or only watched, don't clear a flag" {
  var history = ledger()
  expect history.save(rows(1, 40)) == :watched
  expect history.save(rows(1, 300) + [0xe9]) == :watched
  expect history.save("") == :flagged
  expect history.save(rows(1, each(40, 100))) == :flagged
  expect history.last_good().backup == 3
}

test "adding to damage doesn't clear a flag by making an older version than the last good one" {
  var history = ledger()
  expect history.save(rows(1, 120) + [0xe9]) == :watched
  history.note(3, :stored(contents_of(rows(1, 90), 2)))
  added = contents_of(rows(1, 100), 4)
  history.record(
    4,
    :stored(added),
    Map.of_pairs([((added.digest, history.last_read().digest), true)]),
  )
  expect history.latest().signs == [:adds_to_damage] and history.last_good().backup == 2
}

test "if no bytes were compared, only the good ones clear a damaged file that has grown" {
  var history = ledger()
  history.note(2, :stored(contents_of(rows(1, 90), 1)))
  count = each(91, 100, 101)
  history.record(3, :stored(contents_of(rows(1, count), 3)), Map())
  expect history.latest().is_flagged() == (count != 100)
}

test "the last good bytes clear a flag, even if they were once flagged as too small" {
  var history = ledger()
  expect history.save(rows(1, 300) + [0xe9]) == :watched
  expect history.save("") == :flagged
  expect history.save(rows(1, 100)) == :flagged
  history.flag_watched(2)
  expect history.save("") == :flagged
  expect history.last_good().backup == 1
  expect history.save(rows(1, 100)) == :sound
}

test "damaged bytes that come back are flagged again, while the file is only watched" {
  var history = ledger()
  watched = rows(1, 40)
  altered = overwritten(watched, 9, "999")
  expect history.save(watched) == :watched
  history.note(3, :stored(contents_of(altered, 2)))
  expect history.save(watched) == :watched
  expect history.save(altered) == :flagged
  expect history.latest().signs == [:silent_change]
}

test "a new time alone is no new version" {
  var history = rent()
  expect history.save(letter("rent")) == :sound
  expect history.latest().backup == 1 and history.last_read().modified.seconds == 2
}

test "silent damage stays flagged after a touch, or a night when it can't be read" {
  var history = History(1, contents_of("pay 100\n", 1))
  history.note(2, :stored(contents_of("pay 900\n", 1)))
  expect history.latest().signs == [:silent_change]
  expect history.save("pay 900\n") == :flagged
  history.note(4, :unreadable)
  expect history.save("pay 900\n") == :flagged
  expect history.save("pay 100\n") == :sound
}

test "a watched version counts as good, and the one before is held until it settles" {
  var history = rent()
  expect history.save(letter("rent", 10)) == :watched
  history.settle(1)
  expect history.last_good().backup == 2 and history.versions.size == 2
  history.settle(2)
  expect history.versions.map(version => version.verdict) == [:sound]
}

test "a file that often shrinks is no longer watched for it" {
  var history = rent(), verdicts = List<Verdict>()
  for round in 0..3 {
    verdicts.push(history.save(letter("rent", 10 + round)))
    expect history.save(letter("rent", 70 + round)) == :sound
  }

  expect verdicts == [:watched, :watched, :sound]
  expect history.save("") == :flagged
}

test "one shrinking isn't counted twice because the file was unreadable for a night" {
  var history = rent()
  expect history.save(letter("rent", 10)) == :watched
  history.note(3, :unreadable)
  expect history.save(letter("rent", 10)) == :watched
  expect history.save(letter("rent", 70)) == :sound
  expect history.save(letter("rent", 11)) == :watched
}

type Night = as_it_was | unreadable | missing

test "a sign counts once, however often its bytes go out of reach and come back" (
  nights: List<Night>,
  is_accepted: Bool,
) {
  var history = rent()
  shrunken: State = :stored(contents_of(letter("rent", 10), 2))
  for at, night in [Night.as_it_was] + nights + [Night.as_it_was] {
    history.note(at + 2, match night {
      :as_it_was => shrunken
      :unreadable => :unreadable
      :missing => :missing
    })

    history.settle(at + 2 - burst.window)
  }

  if is_accepted { _ = history.accept() }
  for (lines, verdict) in [(11, Verdict.watched), (12, Verdict.sound)] {
    expect history.save(letter("rent", 70)) == :sound
    expect history.save(letter("rent", lines)) == verdict
  }
}

test "a rewrite under a tenth of the size is watched, until that's normal for the file" {
  var history = ledger(), verdicts = List<Verdict>()
  for size in [130, 129, 129, 129] {
    verdicts.push(history.save(rows(201, 210).last_items(size)))
    expect history.save(rows(1, 100)) == :sound
  }

  expect verdicts == [:sound, :watched, :watched, :sound]

  // What's normal for a healthy file doesn't clear a flag.
  expect history.save("") == :flagged
  expect history.save(rows(201, 201)) == :flagged
}

test "a sign that's normal for a file doesn't excuse losing nine tenths of it" {
  var history = ledger()
  for _ in 0..2 {
    expect history.save(rows(1, 100) + [0xe9, '\n']) == :watched
    expect history.save(rows(1, 100)) == :sound
  }

  expect history.save(rows(201, 201) + [0xe9, '\n']) == :watched
}

test "whatever else is normal for a file, any remnant under a tenth of it is in doubt" (
  remnant: List<u8>,
  ends_its_line: Bool,
) {
  var history = ledger()
  habits = Sign.all.filter(sign => sign is not :shrank | :emptied)
  history.harmless = habits + habits
  _ = history.save(remnant.first_items(128) + if ends_its_line { "\n".bytes } else { "".bytes })
  expect history.latest().is_in_doubt()
}

test "a log that's often emptied is flagged, then watched, and then left alone" {
  var history = rent(), verdicts = List<Verdict>()
  for round in 0..3 {
    verdicts.push(history.save(""))
    _ = history.accept()
    expect history.save(letter("rent", 70 + round)) == :sound
  }

  expect verdicts == [:flagged, :watched, :sound]
  expect history.save(noise(3000)) == :flagged
}

test "a file that often goes missing is watched each time" {
  var history = rent()
  for _ in 0..4 {
    history.note(history.latest().backup + 1, :missing)
    expect history.latest().verdict == :watched
    expect history.save(letter("rent")) == :sound
  }
}

test "a version that was never read can't be accepted" {
  var history = rent()
  history.note(2, :unreadable)
  expect not history.accept()
  expect history.latest().is_flagged()
}

test "a gone file that's begun again is flagged, however often that has been accepted" {
  small = each(rows(1, 1), rows(1, 0))
  var history = ledger()
  for round in 0..4 {
    history.note(history.latest().backup + 1, :missing)
    expect history.save(small) == :flagged
    expect history.latest().signs
      == if small.is_empty() and round == 0 { [Sign.emptied] } else { [Sign.shrank] }
    expect history.accept()
    expect history.save(rows(1, 100)) == :sound
  }
}
