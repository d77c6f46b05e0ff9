// The text that the commands print.
import printf
import ./manifest { Entry, Manifest, Skipped }
import ./signs

// A name may have a line break or a terminal's escape code in it.
fn printable(lines: [Text]) -> Text {
  lines.map(line => "{printf.replace_control_chars(line)}\n").join("")
}

type Change = added | copied | moved | changed | missing | unreadable

fn change_in(backup: Manifest, entry: Entry) -> Change? {
  latest = entry.history.latest()
  match entry.origin {
    :added => :added
    :copied(_) => :copied
    :moved(_) => :moved
    :same_path if latest.backup != backup.number => none
    :same_path => match latest.state {
      :stored(_) => :changed
      :missing => :missing
      :unreadable => :unreadable
    }
  }
}

fn totals(backup: Manifest) -> Text {
  present = backup.files.count((_, entry) => entry.history.latest().state is :stored(_))
  var parts: List<Text> = [present.with_noun("file", "files")]
  for change in Change.all {
    count = backup.files.count((_, entry) => change_in(backup, entry) == change)
    if count > 0 { parts.push("{count.with_commas()} {change.name}") }
  }

  flagged = backup.files.count((_, entry) => entry.history.latest().is_flagged())
  if flagged > 0 { parts.push("{flagged.with_commas()} flagged") }
  parts.join(", ")
}

fn skipped_line(skipped: Skipped) -> Text {
  match skipped.reason {
    :unreadable(why) => "couldn't read {skipped.path}: {why}"
    :special => "skipped {skipped.path}: it isn't an ordinary file or folder"
  }
}

pub fn summary(backup: Manifest) -> Text {
  var lines: List<Text> = ["backup {backup.number}: {totals(backup)}"]
  for path, entry in backup.files {
    latest = entry.history.latest()
    if latest.is_flagged() {
      lines.push("flagged {path}: it {signs.describe(latest.signs)}")
    }
  }

  printable(lines + backup.skipped.map(skipped_line))
}

pub fn list_line(backup: Manifest) -> Text {
  "backup {backup.number} at {time_text(backup.taken)}: {totals(backup)}\n"
}

// In UTC, to the minute.
fn time_text(moment: Moment) -> Text { "{moment}".first_bytes(16).replace("T", " ") }
