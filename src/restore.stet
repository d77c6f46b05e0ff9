// Writes a plan's files to a new folder, which appears whole or not at all.
import error
import file_trees
import system { EntryMetadata, TreeOptions, UnpackStep }
import ./plan { Plan }
import ./store { ContentsReader, Store }

// Returns the files that were left out because the store's copy is damaged.
pub fn write(store: Store, plan: Plan, to: Path) -> List<Text> {
  // The top folder can't be given an exact mode. It's private unless everyone could read it.
  is_public = plan.folders.get("") is some(mode) and mode & 0o055 == 0o055
  options = TreeOptions {
    max_total_bytes: Size.largest(),
    max_entries: Size.largest(),
    max_name_bytes: Size.largest(),
    max_depth: Size.largest(),
    allow_control_chars: true,
    mode: if is_public { 0o666 } else { 0o600 },
  }

  var writer = Writer { folders: plan.folders.keys().filter(path => path != "").reversed() }
  keep = file_trees.Preserve { times: true, modes: true }
  _ = file_trees.save_tree_preserving(to, options, keep, none, (_, edit out) => {
    writer.step(store, plan, edit out)
  }) catch error.Error(failure) {
    fail error.other("couldn't restore to {to}: {failure.detail()}")
  }

  writer.left_out
}

type Writer {
  folders: List<Text>,  // those still to make, with the next one last
  files_begun: Size = 0,
  reader: ContentsReader? = none,
  left_out: List<Text> = [],
}

fn Writer.step(edit self, store: Store, plan: Plan, edit out: List<u8>) -> UnpackStep {
  if @folders.pop() is some(folder) {
    return :folder(folder, EntryMetadata { mode: plan.folders[folder] })
  }

  if edit @reader is some(reader) {
    if reader.next() is some(piece) { out.extend(piece) } else { @reader = none }
    return :bytes
  }

  file = plan.files.get(@files_begun) else return :done
  @files_begun += 1
  contents = file.choice.contents

  // The reader checks the bytes too, but by then a failure would cost the whole restore.
  if not store.is_intact(contents.digest) {
    @left_out.push(file.path)
    return :ignored
  }

  @reader = store.read_contents(contents.digest)
  :file(file.target, EntryMetadata { mode: contents.mode, modified: contents.modified.seconds })
}
