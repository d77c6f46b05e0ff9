// Writes a plan's files to a new folder, which appears whole or not at all.
import error
import file_details
import file_trees
import io
import system { EntryMetadata, FileTime, TreeOptions, UnpackStep }
import unix
import ./paths { folders_above, is_under }
import ./plan { Plan }
import ./store { ContentsReader, Store }

// Whether a new folder at `to` would be below `folder`, which is absolute and has no links in it.
// `io.is_within` would look at `folder`, which may be failing and which a restore may not read.
pub fn would_be_inside(to: Path, folder: Str) -> Bool {
  parent = real_parent(to) catch io.Error { reason: :missing | :unsupported, .. } {
    return is_written_inside(to.display(), folder)
  }

  is_under(parent, folder)
}

// The absolute path of the folder that holds `path`, with links resolved. Unlike `io.real_path`,
// this needs the limits to allow only `path` itself.
fn real_parent(path: Path) -> Text {
  parent = match FileInfo.open_parent(path, :read) {
    :ok(opened) => opened
    :failed(reason) => fail io.error(path, reason)
  }

  match FileInfo.real_path_of(parent) {
    :ok(real) => real
    :failed(reason) => fail io.error(path, reason)
  }
}

// A path that can't be resolved goes by its names: those that it begins with end `folder`.
fn is_written_inside(path: Str, folder: Str) -> Bool {
  names = path.split('/').filter(name => name is not "" | "." | "..").join("/")
  folders_above(names).any(above => folder.ends_with("/{above}"))
}

// Returns the files that were left out because the store's copy is damaged.
pub fn write(store: Store, plan: Plan, to: Path) -> List<Text> {
  // The top folder can't be given an exact mode. It's private unless everyone could read it.
  is_public = plan.folders.get("") is some(mode) and mode & 0o055 == 0o055
  options = TreeOptions {
    max_total_bytes: Size.largest(),
    max_entries: Size.largest(),
    max_name_bytes: Size.largest(),
    max_depth: Size.largest(),
    allow_control_chars: true,
    mode: if is_public { 0o666 } else { 0o600 },
  }

  var writer = Writer { folders: plan.folders.keys().filter(path => path != "").reversed() }
  keep = file_trees.Preserve { times: true, modes: true }
  untimed = file_trees.save_tree_preserving(to, options, keep, none, (_, edit out) => {
    writer.step(store, plan, edit out)
  }) catch error.Error(failure) {
    fail error.other("couldn't restore to {to}: {failure.detail()}")
  }

  set_times(plan, Set.of(untimed), to)
  writer.left_out
}

// The tree is saved without the times that are centuries away, so those are set afterwards.
fn set_times(plan: Plan, untimed: Set<Text>, to: Path) {
  for file in plan.files {
    if not untimed.has(file.target) { continue }
    modified = FileTime.from_seconds(file.choice.contents.modified.seconds)

    // The restore is whole by now, and a disk that takes no times mustn't fail it.
    file_details.set_metadata(
      io.Folder.open_to_edit(to),
      file.target,
      modified: modified,
    ) catch _ {}
  }
}

type Writer {
  folders: List<Text>,  // those still to make, with the next one last
  files_begun: Size = 0,
  reader: ContentsReader? = none,
  left_out: List<Text> = [],
}

fn Writer.step(edit self, store: Store, plan: Plan, edit out: List<u8>) -> UnpackStep {
  if @folders.pop() is some(folder) {
    return :folder(folder, EntryMetadata { mode: plan.folders[folder] })
  }

  if edit @reader is some(reader) {
    if reader.next() is some(piece) { out.extend(piece) } else { @reader = none }
    return :bytes
  }

  file = plan.files.get(@files_begun) else return :done
  @files_begun += 1
  contents = file.choice.contents

  // The reader checks the bytes too, but by then a failure would cost the whole restore.
  if not store.is_intact(contents.digest) {
    @left_out.push(file.path)
    return :ignored
  }

  @reader = store.read_contents(contents.digest)
  :file(file.target, EntryMetadata { mode: contents.mode, modified: contents.modified.seconds })
}
