// The text that the commands print.
import printf
import unicode
import ./history { Version }
import ./look { Look }
import ./manifest { Entry, Manifest, WhyUnstorable }
import ./plan { Plan, PlannedFile }
import ./retention { Removed }
import ./signs
import ./timeline { Event }
import ./verify { Findings }

// A name may have a line break or a terminal's escape code in it.
fn printable(lines: [Text]) -> Text {
  lines.map(line => "{printf.replace_control_chars(line)}\n").join("")
}

type Change = added | copied | moved | changed | missing | unreadable

fn change_in(backup: Manifest, entry: Entry) -> Change? {
  latest = entry.history.latest()
  match entry.origin {
    :added => :added
    :copied(_) => :copied
    :moved(_) => :moved
    :same_path if latest.backup != backup.number => none
    :same_path => match latest.state {
      :stored(_) => :changed
      :missing => :missing
      :unreadable => :unreadable
    }
  }
}

fn totals(backup: Manifest) -> Text {
  present = backup.files.count((path, _) => backup.is_present(path))
  var parts: List<Text> = [present.with_noun("file", "files")]
  for change in Change.all {
    var count = backup.files.count((_, entry) => change_in(backup, entry) == change)
    if change is :missing { count += backup.forgotten_changes().size }
    if count > 0 { parts.push("{count.with_commas()} {change.name}") }
  }

  flagged = backup.files.count((_, entry) => entry.history.latest().is_flagged())
  if flagged > 0 { parts.push("{flagged.with_commas()} flagged") }
  if backup.skipped_by_name > 0 {
    parts.push("{backup.skipped_by_name.with_commas()} skipped by name")
  }

  parts.join(", ")
}

fn unstorable_line(path: Text, reason: WhyUnstorable) -> Text {
  match reason {
    :unreadable(why) => "couldn't read {path}: {why}"
    :special => "skipped {path}: it isn't an ordinary file or folder"
  }
}

pub fn summary(backup: Manifest) -> Text {
  var lines: List<Text> = ["backup {backup.number}: {totals(backup)}"]
  if backup.burst is some(burst) {
    lines.push(
      "burst of damage: {burst.files.with_noun("file", "files")} since backup {burst.since}"
    )
  }

  for path, entry in backup.files {
    latest = entry.history.latest()
    if latest.is_flagged() {
      lines.push("flagged {path}: it {signs.describe(latest.signs)}")
    }
  }

  lines += backup.unstorable.map(unstorable_line)
  if backup.many_gone() is some(count) {
    lines.push("{count.with_commas()} files have gone since backup {backup.number - 1}")
  }

  printable(lines)
}

pub fn gone(backup: Manifest) -> Text {
  paths = backup.gone().sorted()
  if paths.is_empty() { return "nothing is gone\n" }

  printable(paths.map(path => {
    history = backup.files[path].history
    size = history.last_read().look.size
    "{path}: {size.with_noun("byte")}, gone since backup {history.latest().backup}"
  }))
}

pub fn list_line(backup: Manifest) -> Text {
  burst = if backup.burst is none { "" } else { " (burst of damage)" }
  "backup {backup.number} at {time_text(backup.taken)}: {totals(backup)}{burst}\n"
}

// In UTC, to the minute.
fn time_text(moment: Moment) -> Text { "{moment}".first_bytes(16).replace("T", " ") }

// Gives a reason for each file that isn't simply at its latest version.
pub fn proposal(backup: Manifest, plan: Plan) -> Text {
  latest = plan.files.count(file => file.choice.reason is :latest)
  rolled_back = plan.files.count(file => file.choice.reason is :rolled_back(_))
  asked = plan.files.count(file => file.choice.reason is :asked)
  undeleted = plan.files.count(file => file.choice.reason is :undeleted(_))
  var heading = "restore as of backup {backup.number}: {latest.with_commas()} up to date"
  heading += ", {rolled_back.with_commas()} rolled back"
  if asked > 0 { heading += ", {asked.with_commas()} picked" }
  if undeleted > 0 { heading += ", {undeleted.with_commas()} undeleted" }

  reasons = plan.files.filter_map(reason_line)
  doubts = plan.files.filter_map(file => doubt_line(backup, file))
  var lines = [heading] + reasons + doubts + plan.unstorable.map(unstorable_line)
  if not plan.gone.is_empty() {
    lines.push("leaving out {plan.gone.size.with_noun("gone file")}")
  }

  printable(lines)
}

// A weak sign doesn't roll a file back, but the user may know better.
fn doubt_line(backup: Manifest, file: PlannedFile) -> Text? {
  if file.choice.reason is not :latest { return none }

  latest = backup.files[file.path].history.latest()
  if latest.verdict is not :watched { return none }
  "{file.path} stays as it is, though {finding(latest)}"
}

fn finding(version: Version) -> Text {
  "backup {version.backup} found that it {signs.describe(version.signs)}"
}

fn reason_line(file: PlannedFile) -> Text? {
  why = match file.choice.reason {
    :latest => return none
    :rolled_back(flagged) => finding(flagged)
    :asked => "you asked for it"
    :undeleted(gone_since) => "it has been gone since backup {gone_since}"
  }

  renamed = if file.target == file.path { "" } else { " (as {file.target})" }
  "{file.path}{renamed} comes from backup {file.choice.backup}: {why}"
}

pub fn restored(plan: Plan, left_out: [Text], to: Path) -> Text {
  written = plan.files.size - left_out.size
  var lines = left_out.map(path => "left out {path}: the store's copy is damaged")
  lines.push("wrote {written.with_noun("file", "files")} to {to.display()}")
  printable(lines)
}

// Lists what a backup's manifest notes about each file that changed.
pub fn changes(backup: Manifest) -> Text {
  var events = List<Event>()
  for path, entry in backup.files {
    if change_in(backup, entry) is none { continue }
    version = entry.history.latest()
    events.push(Event { backup: backup.number, path, origin: entry.origin, version })
  }

  for path, version in backup.forgotten_changes() {
    events.push(Event { backup: backup.number, path, origin: :same_path, version })
  }

  list_line(backup) + event_table(events) + printable(backup.unstorable.map(unstorable_line))
}

pub fn event_table(events: [Event]) -> Text {
  if events.is_empty() { return "" }

  heading: List<Text> = ["BACKUP", "FILE", "BYTES", "ENTROPY", "BLANK", "KIND", "VERDICT"]
  unicode.format_table([heading] + events.map(event_row), [:right, :left, :right, :right, :right])
}

fn event_row(event: Event) -> List<Text> {
  file = match event.origin {
    :same_path | :added => copy event.path
    :moved(from) => "{event.path} (moved from {from})"
    :copied(from) => "{event.path} (copied from {from})"
  }

  var row: List<Text> = ["{event.backup}", file]
  row += if event.version.state is :stored(contents) {
    measures(contents.look)
  } else {
    ["", "", "", ""]
  }

  row + [verdict_text(event.version)]
}

fn measures(look: Look) -> List<Text> {
  [
    look.size.with_commas(),
    (F64(look.entropy) / 100.0).to_fixed(2),
    "{look.percent(look.blank_bytes)}%",
    kind(look),
  ]
}

fn kind(look: Look) -> Text {
  if look.format is some(format) { return format.title }
  if look.size == 0 { "empty" } else if look.is_text() { "text" } else { "binary" }
}

fn verdict_text(version: Version) -> Text {
  if version.signs.is_empty() { return version.verdict.name }
  "{version.verdict.name}: {signs.describe(version.signs)}"
}

pub fn accepted(paths: [Text]) -> Text {
  if paths.is_empty() { return "nothing to accept\n" }
  printable(paths.map(path => "accepted {path}"))
}

pub fn forgot(paths: [Text]) -> Text { printable(paths.sorted().map(path => "forgot {path}")) }

pub fn pruned(removed: Removed) -> Text {
  "removed {store_totals(removed.backups, removed.contents)}\n"
}

fn store_totals(backups: Size, contents: Size) -> Text {
  "{backups.with_noun("backup", "backups")} and {contents.with_noun("stored copy", "stored copies")}"
}

pub fn verified(findings: Findings) -> Text {
  var lines = findings.damaged_manifests.map(damage => "{damage}")
  for (path, backup) in findings.lost_versions {
    lines.push("the store's copy of {path} from backup {backup} is damaged")
  }

  verdict = if findings.has_damage() { "the store is damaged" } else { "all intact" }
  lines.push("checked {store_totals(findings.backups, findings.is_intact.size)}: {verdict}")
  printable(lines)
}
