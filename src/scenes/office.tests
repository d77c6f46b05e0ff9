// What every scene does on its simulated machine: change the office, run a command, and look at
// what came of it.
import codec
import file_details
import io
import sha256
import system { FileTime }
import unix
import server/scenarios { CommandResult, main_host, run_command }
import ../main { with_empty_store }
import ../samples { document, letter }

// The machine has an empty store, and an office with a letter and a report in it.
pub fn with_office(scene: fn()) {
  with_empty_store(() => {
    save("rent.txt", letter("rent", 20))
    save("work/report.docx", document(1500))
    scene()
  })
}

// Saves a file in the office, at a later time than any before it.
pub fn save(path: Str, bytes: [u8]) {
  scenarios.wait(1m)
  scenarios.write_file("office/{path}", bytes)
}

pub fn add_to(path: Str, bytes: [u8]) { save(path, files_in("office")[path] + bytes) }

// Changes a file as the drive would, leaving its time as it was.
pub fn alter_silently(path: Str, bytes: [u8]) {
  main_host().edit_disk(disk => disk.files["office/{path}"] = bytes)
}

pub fn remove(path: Str) { scenarios.remove_file("office/{path}") }

fn edit_office(change: fn(io.Folder) fails io.Error) {
  main_host().run_function(() => {
    change(io.Folder.open_to_edit("office")) catch e { panic("couldn't edit the office: {e}") }
  })
}

pub fn rename(from: Str, to: Str) {
  edit_office(office => {
    if to.has('/') { office.make_folders(to.cut_last('/').0) }
    office.rename(from, to)
  })
}

pub fn remove_folder(path: Str) { edit_office(office => office.remove_tree(path)) }

pub fn set_mode(path: Str, mode: Int) {
  edit_office(office => file_details.set_metadata(office, path, mode: mode))
}

pub fn set_time(path: Str, seconds: Int) {
  modified = FileTime.from_seconds(seconds)
  edit_office(office => file_details.set_metadata(office, path, modified: modified))
}

pub fn make_link(target: Path, at: Path) {
  main_host().run_function(() => {
    file_details.make_symlink(target, at) catch e { panic("couldn't make a link: {e}") }
  })
}

// Makes just these paths in the office unreadable. "" is the office itself.
pub fn deny_access(paths: [Str]) {
  denied = paths.map(path => copy "office/{path}".trim_suffix("/"))
  main_host().edit_disk(disk => disk.denied = denied)
}

pub fn allow_access() { deny_access([]) }

pub fn back_up() -> CommandResult { run_command("backup store office") }

pub fn flags_of_next_backup() -> List<Text> {
  done = back_up()
  flags =
    done.stdout.lines().filter_map(line => line.strip_prefix("flagged ").map(flag => "{flag}"))
  expect done.exit_code == if flags.is_empty() { 0 } else { 1 }
  flags
}

pub fn prune_to_newest() { expect run_command("prune store --keep 1").exit_code == 0 }

pub fn restored_after_prune() -> Map<Text, List<u8>> {
  prune_to_newest()
  expect run_command("restore store --to new").exit_code == 0
  files_in("new")
}

pub fn gone_list() -> Text { run_command("gone store").stdout }

pub fn refusal(message: Str) -> CommandResult {
  CommandResult { exit_code: 2, stderr: "lastgood: {message}\n" }
}

pub const inside_refusal = "a restore can't go inside the folder that's backed up"

pub fn files_in(folder: Str) -> Map<Text, List<u8>> {
  var files = Map<Text, List<u8>>()
  for path, bytes in main_host().edit_disk(disk => copy disk.files) {
    if path.strip_prefix("{folder}/") is some(name) { files[name] = bytes }
  }

  files
}

pub fn stored_path(bytes: [u8]) -> Text { "store/contents/{codec.hex(sha256.sha256(bytes))}" }

// `path` may be anywhere in the working folder.
fn details_of(path: Str) -> unix.Metadata? {
  main_host().run_function(() => {
    file_details.metadata_in(io.Folder.open_to_read("."), path) catch e {
      panic("couldn't look up a file: {e}")
    }
  })
}

pub fn mode_of(path: Str) -> Int? { details_of(path)?.mode }

pub fn time_of(path: Str) -> Int? { details_of(path)?.modified.seconds }
