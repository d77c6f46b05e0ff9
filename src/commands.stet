// What each command does.
import cli
import error
import io
import ./compare
import ./manifest { Manifest }
import ./moves
import ./paths { is_under, is_under_any }
import ./patterns { Patterns }
import ./plan { Plan }
import ./report
import ./restore
import ./retention
import ./scan
import ./store { Store }
import ./timeline
import ./verify

// A command's output is printed once it has let go of the store.
pub data Outcome { output: Text = "", needs_attention: Bool = false }

pub fn init(root: Path) -> Outcome {
  store.create(root)
  Outcome {}
}

pub data BackupOptions {
  repair: Bool,      // also replace damaged copies in the store, from the folder
  skip: List<Text>,  // leave out files and folders with this name, where * is any characters
}

pub BackupOptions is cli.Cli { skip as "--skip PATTERN" }

pub fn backup(root: Path, folder: Path, options: BackupOptions) -> Outcome {
  // A backup goes on from the newest one, with what was read and compared in this run.
  claim before compare.next_manifest(from, scanned, _, compared, _) {
    last Store.newest returned newest
      and (newest is none or identical(newest, some(from)))
      and last scan.read_into returned what_was_read
      and identical(scanned, what_was_read)
      and last compare.find_prefixes returned answers
      and identical(compared, answers)
  }

  // It skips by the patterns that the user gave.
  claim before scan.read_into(_, _, _, skipping, _) {
    last Patterns.parse(given) returned parsed
      and given == options.skip
      and identical(skipping, parsed)
  }

  // It saves the manifest that it worked out, and doesn't succeed unless it has.
  claim before Store.save(_, saved) {
    last compare.next_manifest returned made and identical(saved, made)
  }

  claim if succeeds { Store.save returned _ }

  patterns = Patterns.parse(options.skip)
  opened = store.open(root, :changing)
  if io.is_within(root, folder) or io.is_within(folder, root) {
    fail error.other("the store and the folder can't be inside one another")
  }

  source = io.Folder.open_to_read(folder)
  previous = opened.newest() else Manifest {}
  var held = previous.needs().intersection(opened.digests())
  if options.repair {
    for digest in held.keys() {
      if not opened.is_intact(digest) { _ = held.swap_remove(digest) }
    }
  }

  opened.begin()
  found = scan.read_into(opened, source, io.real_path(folder), patterns, held)
  guesses = moves.guess(previous, found)
  prefixes = compare.find_prefixes(opened, previous, found, guesses)
  sources = moves.confirm(guesses, previous, found, prefixes)
  next = compare.next_manifest(previous, found, sources, prefixes, Clock.now())
  opened.commit(next)
  Outcome { output: report.summary(next), needs_attention: next.has_trouble() }
}

pub fn list(root: Path) -> Outcome {
  opened = store.open(root, :reading)
  var outcome = Outcome {}
  for number in opened.numbers() {
    line = report.list_line(opened.load(number)) catch store.DamagedManifest(damage) {
      outcome.needs_attention = true
      "{damage}\n"
    }

    outcome.output += line
  }

  outcome
}

// Loads the backup that the user named, or else the newest.
fn load(opened: Store, number: Int?) -> Manifest {
  if number is some(named) { return opened.load(named) }
  opened.newest() else fail error.other("there are no backups yet")
}

pub fn show(root: Path, number: Int?) -> Outcome {
  Outcome { output: report.changes(load(store.open(root, :reading), number)) }
}

pub fn history(root: Path, path: Str) -> Outcome {
  opened = store.open(root, :reading)
  events = timeline.events(opened, load(opened, none), path)
  if events.is_empty() { fail error.other("no backup has a file at {path}") }
  Outcome { output: report.event_table(events) }
}

pub fn gone(root: Path, as_of: Int?) -> Outcome {
  Outcome { output: report.gone(load(store.open(root, :reading), as_of)) }
}

// A file's path, and the backup that the user wants it from.
pub type Pick = (Text, Int)

pub data Selection {
  as_of: Int?,           // leave out all that came after this backup
  pick: List<Pick>,      // take this file from that backup, flagged or not
  undelete: List<Text>,  // add the gone files at this file or folder
  only: List<Text>,      // keep just this file or folder
}

pub Selection is cli.Cli {
  as_of as "--as-of BACKUP",
  pick as "--pick FILE BACKUP",
  undelete as "--undelete PLACE",
  only as "--only PLACE"
}

fn check_for_gone_files(base: Manifest, places: [Text]) {
  gone_paths = base.gone()
  for place in places {
    if not gone_paths.any(path => is_under(path, place)) {
      fail error.other("backup {base.number} has no gone file at {place}")
    }
  }
}

fn make_plan(opened: Store, base: Manifest, selection: Selection) -> Plan {
  // The files that are picked or undeleted are those that the user named.
  claim before plan.propose(from, chosen, wanted) {
    identical(from, base) and wanted == selection.undelete and every path: Text {
      chosen.has(path) == any pick in selection.pick { pick.0 == path }
    }
  }

  check_for_gone_files(base, selection.undelete)
  var choices = Map<Text, plan.Choice>()
  for (path, number) in selection.pick { choices[path] = timeline.pick(opened, base, path, number) }
  whole = plan.propose(base, choices, selection.undelete)
  if selection.only.is_empty() { return whole }

  check_only(whole, base, selection)
  whole.only(base, selection.only)
}

fn check_only(whole: Plan, base: Manifest, selection: Selection) {
  for place in selection.only {
    if not whole.has_anything_at(base, place) {
      fail error.other("the plan has no file or folder at {place}")
    }
  }

  for (path, _) in selection.pick {
    if not is_under_any(path, selection.only) {
      fail error.other("--only {selection.only.join(", ")} would drop the pick of {path}")
    }
  }
}

pub fn propose(root: Path, selection: Selection) -> Outcome {
  opened = store.open(root, :reading)
  base = load(opened, selection.as_of)
  Outcome { output: report.proposal(base, make_plan(opened, base, selection)) }
}

// Where the newest backup that can be read found the folder. `base` has been read already.
fn folder_location(opened: Store, base: Manifest) -> Text? {
  for number in reverse opened.numbers() {
    if number <= base.number { break }
    newer = opened.load(number) catch _ { continue }
    return newer.location
  }

  base.location
}

pub fn restore_to(root: Path, to: Path, selection: Selection) -> Outcome {
  // What's written is what was proposed, or the part of it that the user named.
  claim before restore.write(_, written, _) {
    last plan.propose returned planned
      and if selection.only.is_empty() {
        identical(written, planned)
      } else {
        last Plan.only(whole, _, places) returned part
          and identical(whole, planned)
          and places == selection.only
          and identical(written, part)
      }
  }

  opened = store.open(root, :reading)
  if io.exists(to) {
    fail error.other("{to} already exists; a restore needs a new folder")
  }

  if io.is_within(to, root) { fail error.other("a restore can't go inside the store") }

  base = load(opened, selection.as_of)
  if folder_location(opened, base) is some(folder) and restore.would_be_inside(to, folder) {
    fail error.other("a restore can't go inside the folder that's backed up")
  }

  proposed = make_plan(opened, base, selection)
  left_out = restore.write(opened, proposed, to)
  Outcome {
    output: report.proposal(base, proposed) + report.restored(proposed, left_out, to),
    needs_attention: not left_out.is_empty(),
  }
}

fn check_for_files(base: Manifest, places: [Text]) {
  for place in places {
    if not base.files.any((path, _) => is_under(path, place)) {
      fail error.other("backup {base.number} has no file at {place}")
    }
  }
}

// Each of `places` is a file, or a folder whose files are all meant.
pub fn accept(root: Path, places: [Text]) -> Outcome {
  opened = store.open(root, :changing)
  var newest = load(opened, none)
  check_for_files(newest, places)
  accepted = newest.accept(places)
  opened.save(newest)
  Outcome { output: report.accepted(accepted) }
}

pub fn forget(root: Path, places: [Text]) -> Outcome {
  opened = store.open(root, :changing)
  var newest = load(opened, none)
  check_for_gone_files(newest, places)
  forgotten = newest.forget(places)
  opened.save(newest)
  Outcome { output: report.forgot(forgotten) }
}

pub fn prune(root: Path, keep: retention.KeepCount) -> Outcome {
  Outcome { output: report.pruned(retention.prune(store.open(root, :changing), keep)) }
}

pub fn verify_store(root: Path) -> Outcome {
  findings = verify.examine(store.open(root, :reading))
  Outcome { output: report.verified(findings), needs_attention: findings.has_damage() }
}
