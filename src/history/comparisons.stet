// Whether a file's new bytes only add to earlier ones, or only cut them. Judging can't read the
// store, so each question here comes with the comparisons that have to be made for it beforehand.
//
// A comparison stays unknown if a stored copy is damaged or pruned. That mustn't clear a flag or
// end a watch, so a repair has to be sure, while more damage need only be possible.
part of history

// All that has to be compared before `now` is recorded.
pub fn History.comparisons_to_judge(self, now: Contents) -> List<Comparison> {
  if @latest().digest() == now.digest { return [] }

  @comparisons_for_added_damage(now)
    + @comparisons_for_cut_damage(now)
    + @comparisons_for_watched_cuts(now)
}

fn History.has_damage_grown(self, now: Contents) -> Bool {
  @latest().is_flagged()
    and 0 < @last_read().look.size < now.look.size
    and now.digest != @good_contents().digest
}

// For `is_damage_extended_by`. `damage_carried_on_by` goes by the second of them too.
fn History.comparisons_for_added_damage(self, now: Contents) -> List<Comparison> {
  if not @has_damage_grown(now) { return [] }

  [
    Comparison { whole: now, start: @good_contents() },  // is it repaired?
    Comparison { whole: now, start: @last_read() },      // is it only added to?
  ]
}

// Whether `now` only adds to the end of a flagged file, without repairing it.
fn History.is_damage_extended_by(self, now: Contents, prefixes: Prefixes) -> Bool {
  if not @has_damage_grown(now) { return false }

  // Unlike `surely_begins_with`, this needs the store's answer even if the good version is empty.
  is_repaired = prefixes.get((now.digest, @good_contents().digest)) else false
  not is_repaired and may_begin_with(now, @last_read(), prefixes)
}

// The flagged version that `now` only adds to, whatever signs it shows.
fn History.damage_carried_on_by(self, now: Contents, prefixes: Prefixes) -> Version? {
  was = @last_read()
  only_adds = was.look.size > 0 and may_begin_with(now, was, prefixes)
  if @last_stored().is_flagged() and only_adds { @last_stored() } else { none }
}

// This leaves out what's under half the good size, which stays flagged whatever its bytes.
fn History.has_damage_shrunk(self, now: Contents) -> Bool {
  @latest().is_flagged()
    and now.look.size < @last_read().look.size
    and not @is_too_small_for_repair(now)
    and now.digest != @good_contents().digest
}

// For `is_damage_cut_to`.
fn History.comparisons_for_cut_damage(self, now: Contents) -> List<Comparison> {
  if not @has_damage_shrunk(now) { return [] }

  (good, was) = (@good_contents(), @last_read())
  [
    Comparison { whole: now, start: good },  // is the good version left whole?
    Comparison { whole: was, start: now },   // is it only cut?
    Comparison { whole: good, start: was },  // can the good bytes stand in for the damaged ones?
    Comparison { whole: good, start: now },  // if so, is it only cut?
  ]
}

// Whether `now` only cuts more off a flagged file, and doesn't leave its good version whole.
fn History.is_damage_cut_to(self, now: Contents, prefixes: Prefixes) -> Bool {
  if not @has_damage_shrunk(now) { return false }

  (good, was) = (@good_contents(), @last_read())
  if surely_begins_with(now, good, prefixes) { return false }
  if begins_with(was, now, prefixes) is some(is_cut) { return is_cut }

  // Damaged bytes can be pruned while their file is out of reach. The good ones stand in for them
  // if they begin with them, and otherwise there are only their first few to go by.
  if surely_begins_with(good, was, prefixes) { return may_begin_with(good, now, prefixes) }
  was.look.begins_like(now.look)
}

// For `cut_carried_on_by`.
fn History.comparisons_for_watched_cuts(self, now: Contents) -> List<Comparison> {
  var needed = List<Comparison>()
  for at, version in @versions {
    if not version.is_watched_cut() { continue }
    needed.push(Comparison { whole: now, start: @good_contents_before(at) })  // is it mended?
    needed.push(Comparison { whole: now, start: @last_read() })               // only added to?
    needed.push(Comparison { whole: @last_read(), start: now })               // only cut?
  }

  needed
}

// The newest watched cut that `now` doesn't mend, if it only adds to the bytes last read or cuts
// more off.
fn History.cut_carried_on_by(self, now: Contents, prefixes: Prefixes) -> Version? {
  claim (result is not none) == is_still_cut(self, :stored(now), prefixes)
  claim if result is some(cut) { cut.is_watched_cut() }

  was = @last_read()
  if not (may_begin_with(now, was, prefixes) or may_begin_with(was, now, prefixes)) { return none }

  var cut: Version? = none
  for at, version in @versions {
    invariant (cut is none) == every done in 0..at { not @versions[done].is_watched_cut() }

    if not version.is_watched_cut() { continue }
    if surely_begins_with(now, @good_contents_before(at), prefixes) { break }
    cut = version
  }

  cut
}
