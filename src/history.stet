// One file's recent versions, and the verdict on each. `after_backup` is all that a backup does to
// them, apart from a burst. history/verdict.stet has the rules for a new version's verdict.
import bytes { Bytes }
import ./contents {
  Comparison, Contents, Digest, Prefixes, begins_with, may_begin_with, surely_begins_with,
}
import ./signs { Sign }

part history/comparisons, history/specs, history/verdict

// What a backup found where the file should be.
pub type State = stored(Contents) | unreadable | missing

pub type Verdict =
  | sound
  | watched  // it has a weak sign, and a burst would get it flagged
  | flagged
  | accepted  // it was under suspicion, and the user vouched for it

pub data Version {
  backup: Int,  // the first backup that found the file this way
  state: State,
  signs: List<Sign> = [],
  verdict: Verdict = :sound,
  carried_from: Int? = none,  // if it only carries on an earlier version's doubt, that one's backup
  found_before: Int? = none,  // if it only brings back bytes that went missing, their first backup
}

// The backup that found a change. Coming back as it was isn't one.
pub fn Version.changed_in(self) -> Int { @found_before else @backup }

fn Version.doubted_since(self) -> Int { @carried_from else @backup }

pub fn Version.contents(self) -> Contents? {
  if @state is :stored(contents) { contents } else { none }
}

pub fn Version.digest(self) -> Digest? {
  if @state is :stored(contents) { contents.digest } else { none }
}

pub fn Version.is_flagged(self) -> Bool { @verdict is :flagged }

pub fn Version.is_in_doubt(self) -> Bool { @verdict is :flagged | :watched }

// Whether the file went missing, and that's neither flagged nor accepted.
pub fn Version.is_gone(self) -> Bool { @state is :missing and @verdict is :watched }

// Whether a file can be rolled back to this version.
pub fn Version.is_good(self) -> Bool { @state is :stored(_) and @verdict is not :flagged }

fn Version.is_trusted(self) -> Bool { @state is :stored(_) and not @is_in_doubt() }

// Whether this version began a watch for losing part of the file, which later ones can carry on.
pub fn Version.is_watched_cut(self) -> Bool {
  @verdict is :watched
    and @state is :stored(_)
    and @carried_from is none
    and (@signs.has(:shrank) or @signs.has(:ends_mid_line))
}

// A weak sign is watched for this many backups.
pub const watch_length = 5

// A sign that has proved harmless in a file this many times is normal for that file.
const habit_count = 2

// `versions` goes back only as far as the newest one that's beyond doubt. `harmless` lists a sign
// once for each time that it came to nothing.
pub type History {
  pub readonly first_backup: Int,
  pub readonly versions: List<Version>,
  harmless: List<Sign> = [],
}
  // There's always a good version to go back to.
  claim @versions.size > 0 and @versions[0].is_trusted()

  // Nothing makes a file go back to bytes that it had let go of.
  claim every method { needs_no_more(old self, self) }

  // Nothing puts a version in doubt without a sign to give as the reason.
  claim every method {
    if has_reasons(old self) { has_reasons(self) }
  }

pub History is Bytes

// A first version has nothing to be compared with, so it's taken as sound.
pub fn History.new(backup: Int, contents: Contents) -> History {
  History { first_backup: backup, versions: [Version { backup, state: :stored(contents) }] }
}

pub fn History.latest(self) -> read Version { @versions[@versions.size - 1] }

pub fn History.last_good(self) -> read Version {
  claim result.is_good() and @versions.has(result)
  claim every at, version in @versions {
    if is_last_good(@versions, at) { identical(result, version) }
  }

  at = @versions.find_last_where(version => version.is_good()) else panic("the first is good")
  @versions[at]
}

pub fn History.good_contents(self) -> Contents {
  @last_good().contents() else panic("a good version is stored")
}

fn History.good_contents_before(self, at: Int) -> Contents {
  @versions[..at].last_where(version => version.is_good())?.contents()
    else panic("the first is good")
}

// The version that was last read, damaged or not.
fn History.last_stored(self) -> read Version {
  at = @versions.find_last_where(version => version.state is :stored(_))
    else panic("the first version is stored")
  @versions[at]
}

// The file's bytes when they were last read.
pub fn History.last_read(self) -> Contents {
  claim every at, version in @versions {
    if version.state is :stored(contents)
        and every later in at + 1..@versions.size { @versions[later].state is not :stored(_) } {
      result == contents
    }
  }

  @last_stored().contents() else panic("it's stored")
}

// The versions whose contents have to be kept: the latest, and any that it may be rolled back to.
pub fn History.held(self) -> List<Version> {
  claim result.has(@latest()) and result.has(@last_good())
  claim every version in @versions { result.has(version) or not version.is_good() }

  @versions[..@versions.size - 1].filter(version => version.is_good()) + [copy @latest()]
}

pub fn History.needs(self) -> List<Digest> {
  claim every digest: Digest { result.has(digest) == can_restore(self, digest) }

  @held().filter_map(version => version.digest())
}

// Whether letting go of the file would break a promise to bring it back: it's flagged or gone, or a
// burst could still undo its cut.
pub fn History.must_be_held(self) -> Bool {
  @latest().is_flagged()
    or @latest().is_gone()
    or @versions.any(version => version.is_watched_cut())
}

// The history once the backup `number` has found `state`. The new version is judged, the watches
// whose time is up end, and then damage flags any cut that's still watched.
pub fn History.after_backup(take self, number: Int, state: State, prefixes: Prefixes) -> History {
  claim result.latest().state == state
  claim is_ready_for_any_burst(old self, result, prefixes, number)
  claim if state is not :stored(_)
      and ((old self).latest().state is :stored(_) or (old self).latest().is_gone()) {
    is_held_back(old self, result, false)
  }

  @record(number, state, prefixes)
  @settle(number - watch_length)
  prove needs_no_more(old self, self)
  prove has_no_other_cuts(old self, self, number)
  prove every since: Int {
    if since > number - watch_length and not survives(@latest(), since) {
      last_survivor(self, since) == last_survivor(old self, since)
    }
  }

  // Damage makes a watched cut suspicious, as a burst does. Being out of reach doesn't.
  if state is :stored(_) and @latest().is_flagged() and @first_cut() is some(cut) {
    prove cut > number - watch_length
    prove any known in old @versions { known.is_watched_cut() and known.backup == cut }
    @flag_watched(cut)
    prove needs_no_more(old self, self)
  }

  self
}

// Notes what a backup found. That's a new version unless only the time or the mode differs.
fn History.record(edit self, backup: Int, state: State, prefixes: Prefixes) {
  claim @latest().state == state
  claim has_no_other_cuts(old self, self, backup)

  // More damage never costs a file the version that it would be rolled back to.
  claim if @latest().is_flagged() {
    every at, version in old @versions {
      if version.is_good() { at < @versions.size and identical(@versions[at], version) }
    }
  }

  // Nor does it change which version that is, now or in a burst.
  spec good = (old self).last_good().state
  claim if @latest().is_flagged() { @last_good().state == good }
  claim every since: Int {
    survives(@latest(), since) or last_survivor(self, since) == last_survivor(old self, since)
  }

  // A file that's out of reach keeps its last good version, and is in doubt unless it was accepted.
  claim if state is not :stored(_) {
    @last_good().state == good and (@latest().is_in_doubt() or is_deleted(old self))
  }

  // A flagged file stays flagged for as long as it's still damaged.
  spec is_damaged = is_still_damaged(old self, state, prefixes)
  claim if is_damaged { @latest().is_flagged() }

  // A gone file is flagged if it comes back with under a tenth of its size.
  claim if is_remnant_of_gone(old self, state) { @latest().is_flagged() }

  // A file that's watched for a cut stays in doubt while it's still cut, and forgets no version.
  spec is_cut = is_still_cut(old self, state, prefixes)
  claim if is_cut and not is_unchanged((old self).latest().state, state) {
    @latest().is_in_doubt() and identical(@versions[..@versions.size - 1], (old @versions)[..])
  }

  // Whatever else is odd about it, a watched remnant is first of all watched for its cut.
  claim if not is_unchanged((old self).latest().state, state)
      and @latest().verdict is :watched
      and 0 < size_of(state) * 10 < size_of(good) {
    @latest().signs.first() == Sign.shrank
  }

  // Any other version with no sign is beyond doubt, unless its bytes have had that verdict before.
  claim if not is_damaged and not is_cut and shows_no_sign(old self, state) {
    not @latest().is_in_doubt() or had_verdict(old self, state, @latest().verdict)
  }

  // A file that hasn't changed keeps its verdict.
  claim if is_unchanged((old self).latest().state, state) {
    @latest().verdict == (old self).latest().verdict
  }

  // Putting back the good bytes clears a flag.
  spec is_put_back = is_unchanged(good, state)
    and size_of(state) == size_of(good)
    and not is_unchanged((old self).latest().state, state)
  claim if is_put_back { not @latest().is_flagged() }

  if is_unchanged(@latest().state, state) {
    @versions[@versions.size - 1].state = state
    return
  }

  judged = @judge(state, prefixes)
  version = Version {
    backup,
    state,
    signs: judged.signs,
    verdict: judged.verdict,
    carried_from: judged.carried_from,
    found_before: @found_before(state),
  }

  @versions.push(version)
  if version.is_trusted() { @settle(backup) }
}

// The backup that first found `state`, if the file is missing and that's how it was last read.
fn History.found_before(self, state: State) -> Int? {
  if @latest().state is not :missing { return none }
  was = @last_stored()
  if is_unchanged(was.state, state) { was.changed_in() } else { none }
}

fn is_unchanged(before: State, after: State) -> Bool {
  if before is :stored(was) and after is :stored(now) { return was.digest == now.digest }
  before == after
}

// Going missing never becomes normal, or a gone file would be dropped.
fn is_habit(harmless: [Sign], sign: Sign) -> Bool {
  sign is not :missing and harmless.count(other => other == sign) >= habit_count
}

// Notes the signs of the version `at`, unless it only brought back or carried on a good version's.
fn note_harmless(edit harmless: List<Sign>, versions: [Version], at: Int) {
  version = versions[at]
  is_repeat = versions[..at].any(earlier => {
    earlier.is_good()
      and (earlier.digest() == version.digest() or earlier.backup == version.carried_from)
  })

  if is_repeat { return }

  for sign in version.signs {
    if sign is not :missing and not is_habit(harmless, sign) { harmless.push(sign) }
  }
}

// Trusts the versions whose watch began by the backup `through`, and forgets what came before them.
// A gone file stays gone, though no burst will reach back to it any more.
pub fn History.settle(edit self, through: Int) {
  // Time never ends suspicion, or raises a doubt.
  claim @latest().is_flagged() == (old self).latest().is_flagged()
  claim (old self).latest().is_in_doubt() or not @latest().is_in_doubt()
  claim @latest().is_gone() == (old self).latest().is_gone()

  // What's still watched is as it was, and its time isn't up unless the file is gone.
  claim every version in @versions {
    if version.verdict is :watched {
      (version.doubted_since() > through or version.is_gone()) and (old @versions).has(version)
    }
  }

  // What's forgotten is never the last good version, or the one that a later burst would leave.
  claim @last_good().state == (old self).last_good().state
  claim every since: Int {
    if since > through {
      last_survivor(self, since) == last_survivor(old self, since)
        and survives(@latest(), since) == survives((old self).latest(), since)
    }
  }

  end = if @latest().is_gone() { @versions.size - 1 } else { @versions.size }
  for at in 0..end {
    if @versions[at].verdict is :watched and @versions[at].doubted_since() <= through {
      @versions[at].verdict = :sound
      note_harmless(edit @harmless, @versions, at)
    }
  }

  if @versions.find_last_where(version => version.is_trusted()) is some(trusted) {
    // A version that carried on a watch may have followed others, whose own watches end with it.
    for at in 0..trusted {
      if @versions[at].verdict is :watched { note_harmless(edit @harmless, @versions, at) }
    }

    @versions.remove_range(0, trusted)
  }
}

// The backup that found the earliest cut that's still watched.
fn History.first_cut(self) -> Int? {
  claim every cut in @versions {
    if cut.is_watched_cut() { result is some(first) and first <= cut.backup }
  }

  claim if result is some(first) {
    any cut in @versions { cut.is_watched_cut() and cut.backup == first }
  }

  @versions.filter(version => version.is_watched_cut()).min_by(cut => cut.backup)?.backup
}

// The backup that a burst reaches back to in this file. Even one that began later takes in a cut.
fn History.reach_of_burst(self, since: Int) -> Int { min(since, @first_cut() else since) }

// Flags what's watched within reach of a burst that began with the backup `since`.
pub fn History.flag_in_burst(edit self, since: Int) {
  claim is_flagged_by_burst(old self, self, since)

  @flag_watched(@reach_of_burst(since))
}

// Flags the versions watched from the backup `since` on, which a burst or damage has made
// suspicious.
fn History.flag_watched(edit self, since: Int) {
  // A burst never drags in a version that showed no sign, or ends a doubt.
  claim @latest().is_in_doubt() == (old self).latest().is_in_doubt()

  // Nor does it clear a flag.
  claim if (old self).latest().is_flagged() { @latest().is_flagged() }

  // A gone file that it doesn't flag stays gone.
  claim if (old self).latest().is_gone() { @latest().is_gone() or @latest().is_flagged() }

  // The file goes back only if it must, and no further.
  claim @latest().state == (old self).latest().state
  claim if survives((old self).latest(), since) { not @latest().is_flagged() }
  claim @last_good().state == last_survivor(old self, since)
  claim every other: Int {
    last_survivor(self, other) == last_survivor(old self, min(since, other))
  }

  // What's still watched is as it was, and from before then.
  claim every version in @versions {
    if version.verdict is :watched {
      version.doubted_since() < since and (old @versions).has(version)
    }
  }

  for edit version in @versions {
    if version.verdict is :watched and version.doubted_since() >= since {
      version.verdict = :flagged
    }
  }
}

// Takes the user's word that the latest version is as they meant it. Returns false if there's
// nothing to vouch for: it wasn't in doubt, or it's yet to be read. A skipped file never will be.
pub fn History.accept(edit self, is_skipped: Bool = false) -> Bool {
  claim @latest().state == (old self).latest().state
  claim if result { not @latest().is_in_doubt() }

  edit latest = @versions[@versions.size - 1]
  if not latest.is_in_doubt() or (latest.state is :unreadable and not is_skipped) { return false }

  latest.verdict = :accepted
  note_harmless(edit @harmless, @versions, @versions.size - 1)
  @settle(@latest().backup)
  true
}
