// The verdict on a file's new version. `judge` has all the rules, in order.
part of history

// A version is a remnant if it's under the last good size divided by this.
const remnant_divisor = 10

// A flagged file stays so while it's under the last good size divided by this.
const repair_divisor = 2

// What judging decides of a `Version`.
data Judgment { verdict: Verdict, signs: List<Sign>, carried_from: Int? = none }

// The first rule that applies decides.
fn History.judge(self, state: State, prefixes: Prefixes) -> Judgment {
  looks = @by_looks(state)

  // 1. A file that's missing or unreadable has nothing else to go by.
  :stored(now) = state else return looks

  // 2. Bytes that look damaged are flagged.
  if looks.verdict is :flagged { return @flagged_for(looks.signs, now, prefixes) }

  // 3. So is a gone file that's begun again.
  is_remnant = @is_remnant(now)
  if @latest().is_gone() and is_remnant { return @flagged_for([:shrank], now, prefixes) }

  // 4. So is a flagged file that isn't repaired, however healthy it looks.
  if @latest().is_flagged() and @sign_of_lasting_damage(now, prefixes) is some(sign) {
    return @flagged_for([sign], now, prefixes)
  }

  // 5. Bytes with a weak sign are watched. If they've come back and no longer show the sign that
  // they had, they're left to rules 7 and 8.
  if looks.verdict is :watched and (is_remnant or not @signs_in(state).is_empty()) {
    return @watched_for(looks.signs, now, looks.carried_from)
  }

  // 6. So is a remnant that looks healthy, unless shrinking is normal for the file. Emptying is the
  // only other habit that excuses it.
  has_shrunk = is_remnant and not looks.signs.has(:emptied)
  if has_shrunk and not is_habit(@harmless, :shrank) { return @watched_for([:shrank], now) }

  // 7. Only adding to a watched cut, or cutting more off, carries that watch on.
  if @cut_carried_on_by(now, prefixes) is some(cut) {
    return @watched_for(cut.signs, now, cut.backup)
  }

  // 8. Anything else is as it looks. Shrinking that's normal is still noted.
  if has_shrunk { Judgment { verdict: :sound, signs: [:shrank] } } else { looks }
}

// Whether recording `now` would clear a flag, though it isn't the last good version.
pub fn History.is_cleared_by_other_bytes(self, now: Contents, prefixes: Prefixes) -> Bool {
  @latest().is_flagged()
    and now.digest != @good_contents().digest
    and @judge(:stored(now), prefixes).verdict is not :flagged
}

// What a version's own signs suggest. Bytes that come back look as they did before, and as the last
// good version did if they're that.
fn History.by_looks(self, state: State) -> Judgment {
  good = @last_good()
  if is_unchanged(good.state, state) {
    return Judgment { verdict: good.verdict, signs: good.signs, carried_from: good.carried_from }
  }

  if state is :stored(now)
      and @versions.last_where(version => version.digest() == now.digest) is some(earlier) {
    return Judgment { verdict: earlier.verdict, signs: earlier.signs }
  }

  found = @signs_in(state)
  Judgment { verdict: @verdict_on(found), signs: found }
}

// Compares with the last good version, so that damage never becomes the measure of what's normal.
pub fn History.signs_in(self, state: State) -> List<Sign> {
  match state {
    :unreadable => [:unreadable]
    :missing => [:missing]
    :stored(contents) => {
      var found = signs.between(@good_contents().look, contents.look)
      if signs.is_silent_change(@last_read(), contents) { found.push(:silent_change) }
      found
    }
  }
}

fn History.verdict_on(self, found: [Sign]) -> Verdict {
  if found.is_empty() { return :sound }
  if @latest().is_flagged() or found.has(:unreadable) { return :flagged }
  if found.any(sign => sign.is_strong and not @harmless.has(sign)) { return :flagged }
  if found.all(sign => is_habit(@harmless, sign)) { :sound } else { :watched }
}

fn History.is_remnant(self, now: Contents) -> Bool {
  now.look.size * remnant_divisor < @good_contents().look.size
}

fn History.is_too_small_for_repair(self, now: Contents) -> Bool {
  now.look.size * repair_divisor < @good_contents().look.size
}

// People go on writing to a flagged file, and a drive may give other bytes each time that it's
// read. Either can look healthy.
fn History.sign_of_lasting_damage(self, now: Contents, prefixes: Prefixes) -> Sign? {
  if @is_too_small_for_repair(now) { return :shrank }
  if @is_damage_extended_by(now, prefixes) { return :adds_to_damage }
  if signs.is_silent_change(@good_contents(), now) { return :silent_change }
  if @is_damage_cut_to(now, prefixes) { :cuts_more } else { none }
}

// A flag that only carries on earlier damage says so, since a burst mustn't count that twice.
fn History.flagged_for(
  self,
  take found: List<Sign>,
  now: Contents,
  prefixes: Prefixes,
) -> Judgment {
  carried_from = if found.has(:cuts_more) {
    some(@latest().doubted_since())
  } else {
    @damage_carried_on_by(now, prefixes)?.doubted_since()
  }

  Judgment { verdict: :flagged, signs: found, carried_from }
}

// Whatever else is odd about a remnant that isn't empty, it's first of all watched for its cut.
fn History.watched_for(self, found: [Sign], now: Contents, carried_from: Int? = none) -> Judgment {
  reasons: List<Sign> = if @is_remnant(now) and now.look.size > 0 {
    [Sign.shrank] + found.filter(sign => sign is not :shrank)
  } else {
    found
  }

  Judgment { verdict: :watched, signs: reasons, carried_from }
}
