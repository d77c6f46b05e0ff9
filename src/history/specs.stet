// The terms that the claims about a history use. They restate the rules with their own numbers and
// comparisons, so that one slip can't change both a rule and its check. A comparison may be
// unknown, so `!= true` means no or unknown, and `!= false` means yes or unknown.
part of history

spec fn has_reasons(history: History) -> Bool {
  every version in history.versions { not version.is_in_doubt() or not version.signs.is_empty() }
}

pub spec fn is_last_good(versions: [Version], at: Int) -> Bool {
  0 <= at < versions.size
    and versions[at].is_good()
    and every later in at + 1..versions.size { not versions[later].is_good() }
}

// Whether a version is still good after a burst that began with the backup `since`.
pub spec fn survives(version: Version, since: Int) -> Bool {
  version.is_good() and (version.verdict is not :watched or version.doubted_since() < since)
}

pub spec fn last_survivor(history: History, since: Int) -> State? {
  at = try history.versions.find_last_where(version => survives(version, since))
  history.versions[at].state
}

// No burst gets past a last good version that isn't watched.
proof fn trusted_survives(history: History, since: Int) {
  claim history.last_good().verdict is :watched
    or last_survivor(history, since) == history.last_good().state
}

// Whether a restore could take these bytes, now or after a burst.
pub spec fn can_restore(history: History, digest: Digest) -> Bool {
  history.latest().digest() == digest
    or any version in history.versions { version.is_good() and version.digest() == digest }
}

// Whether `after` relies on no older bytes than `before` did. Any others may have been pruned.
pub spec fn needs_no_more(before: History, after: History) -> Bool {
  every version in after.versions {
    if version.is_good() and version.digest() is some(digest) {
      after.latest().digest() == digest or can_restore(before, digest)
    }
  }
}

// Whether a file is watched for a cut, and nothing shows that `state` is more than added to or cut
// further, or that it begins with all that the file had before.
spec fn is_still_cut(history: History, state: State, prefixes: Prefixes) -> Bool {
  :stored(now) = state else return false
  first = history.versions.find_where(version => version.is_watched_cut()) else return false
  was = history.last_read()
  (begins_with(now, was, prefixes) != false or begins_with(was, now, prefixes) != false)
    and begins_with(now, history.good_contents_before(first), prefixes) != true
}

// Whether each watched cut in `after` was in `before`, unless the backup `number` found it and so
// didn't flag the file.
pub spec fn has_no_other_cuts(before: History, after: History, number: Int) -> Bool {
  every cut in after.versions {
    if cut.is_watched_cut() and (cut.backup != number or after.latest().is_flagged()) {
      any known in before.versions { known.is_watched_cut() and known.backup == cut.backup }
    }
  }
}

// Whether a file isn't there, and that's beyond doubt.
pub spec fn is_deleted(history: History) -> Bool {
  history.latest().state is not :stored(_) and not history.latest().is_in_doubt()
}

spec fn size_of(state: State) -> Int {
  if state is :stored(contents) { contents.look.size } else { 0 }
}

// Whether a file is flagged and `state` is no repair: the file is out of reach, is as it was, is
// under half its good size, has grown or shrunk with nothing to show that it was more than added to
// or cut, or has other bytes than the good ones though it's no larger and hasn't been saved since.
pub spec fn is_still_damaged(history: History, state: State, prefixes: Prefixes) -> Bool {
  if history.latest().verdict is not :flagged { return false }
  :stored(now) = state else return true
  :stored(good) = history.last_good().state else return true
  was = history.last_read()
  only_adds = 0 < was.look.size < now.look.size
    and now.digest != good.digest
    and prefixes.get((now.digest, was.digest)) is none | some(true)
    and prefixes.get((now.digest, good.digest)) is none | some(false)
  only_cuts = now.look.size < was.look.size
    and now.digest != good.digest
    and begins_with(now, good, prefixes) != true
    and match begins_with(was, now, prefixes) {
      some(is_start) => is_start
      none if begins_with(good, was, prefixes) == true => begins_with(good, now, prefixes) != false
      none => was.look.begins_like(now.look)
    }

  is_unsaved =
    now.modified == good.modified and now.digest != good.digest and now.look.size <= good.look.size
  history.latest().digest() == now.digest
    or now.look.size * 2 < good.look.size
    or only_adds
    or only_cuts
    or is_unsaved
}

// Whether a file is gone, and `state` has under a tenth of what undeleting it would give.
pub spec fn is_remnant_of_gone(history: History, state: State) -> Bool {
  history.latest().is_gone()
    and state is :stored(_)
    and size_of(state) * 10 < size_of(history.last_good().state)
}

// Whether `state` has no sign against the last good version, and is at least a tenth of its size.
spec fn shows_no_sign(history: History, state: State) -> Bool {
  state is :stored(now)
    and history.last_good().state is :stored(good)
    and signs.between(good.look, now.look).is_empty()
    and not signs.is_silent_change(history.last_read(), now)
    and now.look.size * 10 >= good.look.size
}

spec fn had_verdict(history: History, state: State, verdict: Verdict) -> Bool {
  state is :stored(now) and any version in history.versions {
    version.digest() == now.digest and version.verdict == verdict
  }
}

// Whether nothing counts against `state`: it's a file beyond doubt that hasn't changed, or a
// version with no sign whose bytes have never been in doubt.
pub spec fn is_healthy(history: History, state: State, prefixes: Prefixes) -> Bool {
  if is_unchanged(history.latest().state, state) { return not history.latest().is_in_doubt() }
  shows_no_sign(history, state)
    and not is_still_damaged(history, state, prefixes)
    and not is_still_cut(history, state, prefixes)
    and not had_verdict(history, state, :watched)
    and not had_verdict(history, state, :flagged)
}

// A gone file has the good version that it had before. `is_rightly_judged` says what a flagged one
// has. A burst that flags a watched version flags the later loss too, but that rests on their
// order, which no claim states.
pub spec fn is_held_back(before: History, after: History, is_burst: Bool) -> Bool {
  good = before.last_good()
  has_it = after.last_good().state == good.state or (is_burst and good.verdict is :watched)
  after.latest().is_flagged() or (after.latest().is_gone() and has_it)
}

// A file is flagged while it's damaged or if it's a gone one's remnant, and not if it's healthy. A
// flagged file has the last good version that it had before or, if the burst has flagged that, the
// last that it leaves. A burst may reach back to a watched cut, and so may the file's own damage.
pub spec fn is_rightly_judged(
  before: History,
  after: History,
  prefixes: Prefixes,
  burst_since: Int?,
) -> Bool {
  state = after.latest().state
  if not after.latest().is_flagged() {
    return not is_still_damaged(before, state, prefixes) and not is_remnant_of_gone(before, state)
  }

  if is_healthy(before, state, prefixes) { return false }
  good = after.last_good().state
  if burst_since is some(since) { return is_left_by_burst(before, since, good) }

  good == before.last_good().state
    or (state is :stored(_) and any cut in before.versions {
      cut.is_watched_cut() and good == last_survivor(before, cut.backup)
    })
}

spec fn is_left_by_burst(before: History, since: Int, good: State?) -> Bool {
  good == last_survivor(before, since) or any cut in before.versions {
    cut.is_watched_cut() and cut.backup < since and good == last_survivor(before, cut.backup)
  }
}

// A damaged file has no cut that's still only watched, so it's never rolled back to one.
pub spec fn trusts_no_cut(history: History) -> Bool {
  not history.latest().is_flagged()
    or history.latest().state is not :stored(_)
    or every version in history.versions { not version.is_watched_cut() }
}

// A file is rightly judged, trusts no cut and needs no older bytes. That will still be so after any
// burst that the backup `number` goes on to recognize.
pub spec fn is_ready_for_any_burst(
  before: History,
  after: History,
  prefixes: Prefixes,
  number: Int,
) -> Bool {
  is_rightly_judged(before, after, prefixes, none)
    and trusts_no_cut(after)
    and needs_no_more(before, after)
    and not (is_healthy(before, after.latest().state, prefixes) and after.latest().is_in_doubt())
    and every cut in after.versions {
      not cut.is_watched_cut() or cut.backup > number - watch_length
    }
    and has_no_other_cuts(before, after, number)
    and every since: Int {
      if since > number - watch_length and not survives(after.latest(), since) {
        is_left_by_burst(before, since, last_survivor(after, since))
      }
    }
}

// Whether `after` is `judged` with the flags of a burst that began with the backup `since`.
pub spec fn is_flagged_by_burst(judged: History, after: History, since: Int) -> Bool {
  opaque
  reach = judged.reach_of_burst(since)
  (was, now) = (judged.latest(), after.latest())
  now.state == was.state
    and now.is_in_doubt() == was.is_in_doubt()
    and (now.is_flagged() or not was.is_flagged())
    and (now.is_gone() or now.is_flagged() or not was.is_gone())
    and not (survives(was, reach) and now.is_flagged())
    and after.last_good().state == last_survivor(judged, reach)
    and needs_no_more(judged, after)
    and every version in after.versions {
      if version.verdict is :watched {
        version.doubted_since() < reach and judged.versions.has(version)
      }
    }
}

// A file that was ready for a burst is still rightly judged, and still held back, after it.
pub proof fn burst_keeps_judgment(
  before: History,
  judged: History,
  after: History,
  prefixes: Prefixes,
  number: Int,
  since: Int,
) {
  require is_ready_for_any_burst(before, judged, prefixes, number)
  require is_flagged_by_burst(judged, after, since)
  require number - watch_length < since <= number

  claim is_rightly_judged(before, after, prefixes, since)
  claim trusts_no_cut(after) and needs_no_more(before, after)
  claim if is_held_back(before, judged, false) { is_held_back(before, after, true) }

  trusted_survives(before, judged.reach_of_burst(since))
}
