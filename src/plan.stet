// Chooses a version of each file for a restore.
import ./contents { Contents, Mode }
import ./history { History, Version }
import ./manifest { Entry, Manifest, WhyUnstorable }
import ./paths { folders_above, is_under, is_under_any, name_of }

pub type Reason = latest | rolled_back(flagged: Version) | asked | undeleted(gone_since: Int)

pub data Choice { backup: Int, contents: Contents, reason: Reason }

// Returns none for a file that was deleted or skipped, and isn't flagged.
fn choose(entry: Entry) -> Choice? {
  latest = entry.history.latest()
  if latest.is_flagged() { return choose_last_good(entry.history, :rolled_back(latest)) }
  if entry.is_skipped { return none }
  Choice { backup: latest.backup, contents: try latest.contents(), reason: :latest }
}

fn choose_last_good(history: History, reason: Reason) -> Choice {
  Choice { backup: history.last_good().backup, contents: history.good_contents(), reason }
}

// `is_wanted` says whether the user asked for the file, should it be gone.
spec fn is_right_choice(entry: Entry, is_wanted: Bool, choice: Choice?) -> Bool {
  history = entry.history
  latest = history.versions[history.versions.size - 1]
  if latest.is_gone() and is_wanted {
    return choice is some(chosen)
      and history.last_good().state == :stored(chosen.contents)
      and chosen.backup == history.last_good().backup
      and chosen.reason == :undeleted(latest.backup)
  }

  if latest.verdict is :flagged {
    return choice is some(chosen)
      and history.last_good().state == :stored(chosen.contents)
      and chosen.backup == history.last_good().backup
      and chosen.reason == :rolled_back(latest)
  }

  if choice is some(chosen) {
    latest.state == :stored(chosen.contents) and chosen.reason is :latest and not entry.is_skipped
  } else {
    latest.state is not :stored(_) or entry.is_skipped
  }
}

// `picks` are the versions that the user asked for, and `wanted` the places to undelete.
fn choose_all(backup: Manifest, picks: Map<Text, Choice>, wanted: [Text]) -> Map<Text, Choice> {
  // A file goes back only if its latest version is flagged, and then to its last good one.
  claim every path, entry in backup.files {
    picks.has(path) or is_right_choice(entry, is_under_any(path, wanted), result.get(path))
  }

  // The user gets what they ask for, and no file comes from nowhere.
  claim every path, pick in picks { result.get(path) == pick }
  claim every path, _ in result { picks.has(path) or backup.files.has(path) }

  // No file that's still in the office is left out, unless it was skipped by name.
  claim every path, entry in backup.files {
    if entry.history.latest().state is :stored(_) and not entry.is_skipped { result.has(path) }
  }

  var choices = copy picks
  for path, entry in backup.files {
    invariant every done, known in backup.files {
      picks.has(done)
        or if _rest.has(done) {
          not choices.has(done)
        } else {
          is_right_choice(known, false, choices.get(done))
        }
    }

    if not picks.has(path) and choose(entry) is some(choice) { choices[path] = choice }
  }

  // These come last, so that they take no other file's place.
  for path, entry in backup.files {
    invariant every done, known in backup.files {
      picks.has(done)
        or is_right_choice(
          known,
          is_under_any(done, wanted) and not _rest.has(done),
          choices.get(done),
        )
    }

    if not picks.has(path) and entry.history.latest().is_gone() and is_under_any(path, wanted) {
      choices[path] = choose_last_good(entry.history, :undeleted(entry.history.latest().backup))
    }
  }

  choices
}

// `target` is where the file goes. That's its `path`, unless something else has that place now.
pub data PlannedFile { path: Text, target: Text, choice: Choice }

// A folder comes after the one that holds it.
pub data Plan {
  folders: Map<Text, Mode>,
  files: List<PlannedFile>,
  gone: List<Text>,                      // the gone files that it leaves out
  unstorable: Map<Text, WhyUnstorable>,  // what its backup couldn't store
}

spec fn are_apart(files: [PlannedFile]) -> Bool {
  every at, file in files {
    every other_at, other in files {
      at == other_at or (file.path != other.path and file.target != other.target)
    }
  }
}

pub fn propose(backup: Manifest, picks: Map<Text, Choice>, wanted: [Text] = []) -> Plan {
  // Every pick is planned, and so is every file that the backup read or that's flagged.
  claim every path, _ in picks { result.files.any(file => file.path == path) }
  claim every path, entry in backup.files {
    if (entry.history.latest().state is :stored(_) and not entry.is_skipped)
        or entry.history.latest().is_flagged() {
      result.files.any(file => file.path == path)
    }
  }

  // So is every gone file in the places that are wanted.
  claim every path, entry in backup.files {
    if entry.history.latest().is_gone() and is_under_any(path, wanted) {
      result.files.any(file => file.path == path)
    }
  }

  // Each has the right version, and nothing else is planned.
  claim every file in result.files {
    if picks.get(file.path) is some(pick) {
      file.choice == pick
    } else {
      backup.files.get(file.path) is some(entry)
        and is_right_choice(entry, is_under_any(file.path, wanted), file.choice)
    }
  }

  // No file is planned twice, and no two get the same place.
  claim are_apart(result.files)

  // A file that's still in the office keeps its place, and a lost one never gets a folder's.
  claim every file in result.files {
    if backup.is_present(file.path) {
      file.target == file.path
    } else {
      not result.folders.has(file.target)
    }
  }

  var layout = Layout.of(backup), files = List<PlannedFile>()
  choices = choose_all(backup, picks, wanted)
  for path, choice in choices {
    invariant are_apart(files)
    invariant every file in files { layout.files.has(file.target) and not _rest.has(file.path) }
    invariant every file in files {
      file.target == file.path or not backup.is_present(file.target)
    }

    invariant every kept, _ in backup.files {
      layout.files.has(kept) or not backup.is_present(kept)
    }

    target = if backup.is_present(path) { copy path } else { layout.make_room(path, backup) }
    files.push(PlannedFile { path, target, choice })
  }

  files.sort_by(file => file.path[..])
  gone = backup.gone().filter(path => not choices.has(path))
  Plan { folders: layout.folders, files, gone, unstorable: backup.unstorable }
}

// This goes by the backup's folders, since one that's made for a lost file may have another name.
pub fn Plan.has_anything_at(self, backup: Manifest, place: Str) -> Bool {
  @files.any(file => is_under(file.path, place))
    or backup.folders.any((path, _) => is_under(if path == "" { "." } else { path[..] }, place))
}

// Keeps just the files and folders whose latest path is in `places`, and the folders above them.
pub fn Plan.only(take self, backup: Manifest, places: [Text]) -> Plan {
  // Each file that's kept has the version and the place that it had.
  claim identical(result.files, (old @files).filter(file => is_under_any(file.path, places)))

  @files.retain(file => is_under_any(file.path, places))
  @gone.retain(path => is_under_any(path, places))
  @unstorable.retain((path, _) => is_under_any(path, places))

  folders = backup.folders.keys().filter(path => path == "" or is_under_any(path, places))
  var needed = Set.of(folders)
  for folder in folders { needed.extend(folders_above(folder)) }
  for file in @files { needed.extend(folders_above(file.target)) }
  @folders.retain((path, _) => needed.has(path))
  self
}

// The names that are taken in the restored folder.
type Layout { folders: Map<Text, Mode> = Map(), files: Set<Text> = Set() }

fn Layout.of(backup: Manifest) -> Layout {
  claim every path: Text { result.files.has(path) == backup.is_present(path) }

  var layout = Layout {}
  for path, mode in backup.folders { layout.folders[path] = mode }
  for path, _ in backup.files {
    invariant every done: Text {
      layout.files.has(done) == (backup.is_present(done) and not _rest.has(done))
    }

    if backup.is_present(path) { _ = layout.files.add(path) }
  }

  layout
}

// For a folder whose own mode has been forgotten.
const private_mode = 0o700

// Finds a place for a file that was lost. A folder may have its name by now, or a file may have
// the name of one of its folders.
fn Layout.make_room(edit self, path: Str, backup: Manifest) -> Text {
  claim not (old @files).has(result) and not @folders.has(result) and @files.has(result)
  claim every taken in old @files {
    @files.has(taken) and @folders.has(taken) == (old @folders).has(taken)
  }

  var prefix = ""
  for above in folders_above(path) {
    folder = free_place(prefix, name_of(above), place => @files.has(place))
    if not @folders.has(folder) {
      @folders[folder] = backup.mode_of_folder(above) else private_mode
    }

    prefix = "{folder}/"
  }

  target = free_place(prefix, name_of(path), place => @files.has(place) or @folders.has(place))
  _ = @files.add(target)
  target
}

// File systems refuse a longer name, and that would fail the whole restore.
const max_name_bytes = 255

fn free_place(prefix: Str, name: Str, is_taken: fn(Str) -> Bool) -> Text {
  var place = prefix + name, suffix = ""
  while is_taken(place) {
    suffix += ".recovered"
    place = prefix + name.first_bytes(max(max_name_bytes - suffix.size, 0)) + suffix
  }

  place
}
