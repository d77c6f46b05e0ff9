// The command line. It exits with 0 if all is well, with 1 if the command did its work and found
// damage or loss, and with 2 if it couldn't do its work.
import cli
import io
import system
import ./commands { BackupOptions, Outcome, Selection }
import ./paths { without_dot_slash }
import ./retention { KeepCount }

// Backs up a folder, notices damaged files, and restores the last good version of each.
type Command =
  | init(store: cli.File)  // make an empty store
  | backup(store: cli.File, folder: cli.File, BackupOptions)  // back up a folder, and flag damage
  | list(store: cli.File)  // list the backups
  | show(store: cli.File, backup: Int?)  // list a backup's changes
  | history(store: cli.File, file: Text)  // list a file's versions and moves
  | gone(store: cli.File, GoneOptions)  // list the files that have vanished
  | plan(store: cli.File, Selection)  // propose a restore, with reasons
  | restore(store: cli.File, Destination, Selection)  // write that restore to a new folder
  | accept(store: cli.File, files: Places)  // vouch for flagged files, or folders of them
  | forget(store: cli.File, places: Places)  // say that gone files were deleted on purpose
  | prune(store: cli.File, Retention)  // remove old backups, but no last good version
  | verify(store: cli.File)  // check every byte in the store

type Places = List<Text> where it.size > 0

data GoneOptions {
  as_of: Int?,  // leave out all that came after this backup
}

data Destination {
  to: cli.File,  // the folder to make
}

data Retention {
  keep: KeepCount,  // how many of the newest backups to keep
}

Command is cli.Cli
Retention is cli.Cli { keep as "--keep COUNT" }
GoneOptions is cli.Cli { as_of as "--as-of BACKUP" }
Destination is cli.Cli { to as "--to FOLDER" }

// A manifest's paths have no leading "./", so this takes it off each FILE and PLACE.
fn Command.strip_dot_slashes(edit self) {
  match edit self {
    :history(_, file) => file = without_dot_slash(file)
    :accept(_, places) | :forget(_, places) => places = places.map(without_dot_slash)
    :plan(_, selection) | :restore(_, _, selection) => {
      selection.pick = selection.pick.map(((file, backup)) => (without_dot_slash(file), backup))
      selection.undelete = selection.undelete.map(without_dot_slash)
      selection.only = selection.only.map(without_dot_slash)
    }
    :init(_) | :backup(_, _, _) | :list(_) | :show(_, _) => {}
    :gone(_, _) | :prune(_, _) | :verify(_) => {}
  }
}

fn run(command: Command) -> Outcome {
  match command {
    :init(store) => commands.init(store.path())
    :backup(store, folder, options) => commands.backup(store.path(), folder.path(), options)
    :list(store) => commands.list(store.path())
    :show(store, backup) => commands.show(store.path(), backup)
    :history(store, file) => commands.history(store.path(), file)
    :gone(store, options) => commands.gone(store.path(), options.as_of)
    :plan(store, selection) => commands.propose(store.path(), selection)
    :restore(store, destination, selection) =>
      commands.restore_to(store.path(), destination.to.path(), selection)
    :accept(store, files) => commands.accept(store.path(), files)
    :forget(store, places) => commands.forget(store.path(), places)
    :prune(store, retention) => commands.prune(store.path(), retention.keep)
    :verify(store) => commands.verify_store(store.path())
  }
}

fn give_up(message: Str) -> u8 { io.report(2, "lastgood: {system.unquoted_line(message)}") }

fn main() -> u8 {
  var command = cli.read<Command>("lastgood") catch e { return cli.report(e) }
  command.strip_dot_slashes()
  outcome = run(command) catch e { return give_up("{e}") }
  io.with_stdout(add => add(outcome.output)) catch e { return give_up("output was lost: {e}") }
  if outcome.needs_attention { 1 } else { 0 }
}
