// These tests run the real main on a simulated machine.
import server/scenarios { CommandResult, check_all_or_nothing, check_concurrent, run_command }
import ./samples { document, letter, noise, overwritten, zeros }
import ./scenes/office {
  back_up, files_in, gone_list, prune_to_newest, refusal, remove, rename, save, with_office,
}
import ./scenes/setups { with_gone_report }

pub fn with_empty_store(scene: fn()) {
  scenarios.run(main, autostart: false, () => {
    expect run_command("init store") == CommandResult {}
    scene()
  })
}

// Backup 3 has flagged the letter, and the report has been edited since.
fn with_damaged_office(scene: fn()) {
  with_office(() => {
    for lines in [20, 21, 0] {
      save("rent.txt", letter("rent", lines))
      _ = back_up()
    }

    save("work/report.docx", document(1600, 2))
    scene()
  })
}

table Action | arguments: Str {
  backup     | "backup store office"
  accept     | "accept store rent.txt"
  prune      | "prune store --keep 1"
  restore    | "restore store --to new"
}

// The plan shows the newest backup, and verify shows that each backup has all of its contents.
const state_of_store: List<Text> = ["plan store", "verify store"]

test "two commands at once act as if one ran after the other" (first: Action, second: Action)
    with scenarios {
  set_time_limit(300s)
  with_damaged_office(
    () => check_concurrent(first.arguments, second.arguments, reads: state_of_store)
  )
}

// These two commands go on past a file that a disk won't read, so the next two tests say what a
// disk's errors may leave.
test "a backup or a restore that's cut off happens whole or not at all" with scenarios {
  set_time_limit(300s)
  with_damaged_office(() => if each(true, false) {
    check_all_or_nothing("backup store office", reads: state_of_store, except: [:error])
  } else {
    check_all_or_nothing("restore store --to new", except: [:error])
  })
}

test "on a failing disk, a backup gives up or names each file that it didn't save" with scenarios {
  set_time_limit(300s)
  with_damaged_office(() => {
    attempt = simulate(only: [:error], () => back_up())
    expect run_command("verify store").exit_code == 0

    restored = run_command("restore store --to new").stdout
    is_made = restored.starts_with("restore as of backup 4")
    expect is_made or attempt.exit_code == 2
    is_saved = is_made and not restored.contains("couldn't read work")
    expect files_in("new") == Map.of_pairs([
      ("rent.txt", letter("rent", 21)),
      ("work/report.docx", if is_saved { document(1600, 2) } else { document(1500) }),
    ])
  })
}

test "on a failing disk, a restore gives up or names each file that it left out" with scenarios {
  set_time_limit(300s)
  with_damaged_office(() => {
    attempt = simulate(only: [:error], () => run_command("restore store --to new"))
    if attempt.exit_code == 2 and files_in("new").is_empty() { return }

    var expected: Map<Text, List<u8>> =
      Map.of_pairs([("rent.txt", letter("rent", 21)), ("work/report.docx", document(1500))])
    expected.retain((path, _) => not attempt.stdout.contains("left out {path}"))
    expect files_in("new") == expected
    expect (attempt.exit_code == 1) == (expected.size < 2)
  })
}

test "whatever fails, accepting and pruning leave every backup whole" with scenarios {
  set_time_limit(300s)
  command = each("accept store rent.txt", "prune store --keep 2")
  with_damaged_office(() => check_all_or_nothing(command, reads: state_of_store))
}

test "one read error in the store doesn't cost a restore a file" with scenarios {
  with_damaged_office(() => {
    fault = "error(Disk.read_at_yielding, 1, failed(other))"
    expect simulate(replay: fault, () => run_command("restore store --to new")).exit_code == 0
    expect files_in("new").size == 2
  })
}

type Fate = untouched | edited | emptied | zeroed | garbled

// A rename keeps a file's inode, and a copy has another.
type Move = stays | renamed | copied_and_deleted

data FileDay { fate: Fate, move: Move }
data Day { files: [FileDay; 3], is_pruned: Bool }
type Days = List<Day> where it.size <= 8

// What the office knows, and the program has to work out.
data ModelFile { path: Text, healthy: List<u8>, on_disk: List<u8> }

fn ModelFile.is_damaged(self) -> Bool { @on_disk != @healthy }

// Nothing then shows that the two are one file, since a new file may get a deleted one's inode.
fn ModelFile.is_retyped_elsewhere(self, events: FileDay) -> Bool {
  @is_damaged() and events.fate is :edited and events.move is not :stays
}

// Nor does anything if a healthy file is saved elsewhere, and doesn't begin with all that it had.
fn ModelFile.is_replaced_elsewhere(self, events: FileDay, next: [u8]) -> Bool {
  not @is_damaged()
    and events.fate is :edited
    and events.move is not :stays
    and not next.starts_with(@healthy)
}

// The backup that a burst reaches back to, if one was reported.
fn burst_since(printed: Str) -> Int? {
  line = try printed.lines().first_where(line => line.starts_with("burst of damage"))
  (try line.cut_last(' ').1).to_int()
}

fn healthy_bytes(index: Int, day: Int) -> List<u8> {
  if index == 0 { document(1500 + day, u64(day)) } else { letter("topic {index}", 20 + day) }
}

fn ModelFile.live(edit self, index: Int, day: Int, events: FileDay) {
  if events.fate is :edited { @healthy = healthy_bytes(index, day) }
  match events.fate {
    :untouched => {}
    :edited => @on_disk = @healthy
    :emptied => @on_disk = []
    :zeroed => @on_disk = zeros(@healthy.size)
    :garbled => @on_disk = overwritten(@healthy, 0, noise(512, u64(day * 3 + index)))
  }

  old_path = copy @path
  if events.move is not :stays { @path = "day{day}/file{index}" }
  if events.move is :renamed { rename(old_path, @path) }
  if events.move is :copied_and_deleted or events.fate is not :untouched { save(@path, @on_disk) }
  if events.move is :copied_and_deleted { remove(old_path) }
}

test "after any days of work, damage, moves and pruning, a restore is the healthy office" (
  days: Days,
) with scenarios {
  set_time_limit(300s)
  with_office(() => {
    var expected = files_in("office"), abandoned = List<ModelFile>()
    var gone = List<(ModelFile, Int)>()
    var files = List.filled_by(3, index => {
      ModelFile {
        path: "file{index}",
        healthy: healthy_bytes(index, 0),
        on_disk: healthy_bytes(index, 0),
      }
    })

    for file in files { save(file.path, file.on_disk) }
    _ = back_up()
    for at, day in days {
      for index, edit file in files {
        events = day.files[index]
        if file.is_retyped_elsewhere(events) { abandoned.push(file) }
        if file.is_replaced_elsewhere(events, healthy_bytes(index, at + 1)) {
          gone.push((ModelFile { ..file, on_disk: [] }, at + 2))
        }

        file.live(index, at + 1, events)
      }

      done = back_up()
      if burst_since(done.stdout) is some(since) {
        for (file, missed) in gone {
          if missed >= since { abandoned.push(file) }
        }

        gone.retain(((_, missed)) => missed < since)
      }

      has_damage = (files + abandoned).any(file => file.is_damaged())
      expect done.exit_code == if has_damage { 1 } else { 0 }
      if day.is_pruned { prune_to_newest() }
    }

    restored = run_command("restore store --to new")
    for file in files + abandoned {
      expected[file.path] = file.healthy
      expect restored.stdout.contains("\n{file.path} comes from") == file.is_damaged()
    }

    expect files_in("new") == expected
    if gone.is_empty() {
      expect gone_list() == "nothing is gone\n"
      return
    }

    for (file, _) in gone { expected[file.path] = file.healthy }
    _ = run_command("restore store --to all --undelete .")
    expect files_in("all") == expected
  })
}

type PickDays = List<(FileDay, Bool)> where it.size <= 5

test "a pick gives the bytes that its backup found, unless that backup was pruned" (days: PickDays)
    with scenarios {
  set_time_limit(300s)
  with_office(() => {
    var file = ModelFile {
      path: "file1",
      healthy: healthy_bytes(1, 0),
      on_disk: healthy_bytes(1, 0),
    }

    var found: List<List<u8>> = [file.on_disk], pruned = 0
    save(file.path, file.on_disk)
    _ = back_up()
    for at, (events, is_pruned) in days {
      if file.is_retyped_elsewhere(events) { break }
      file.live(1, at + 1, events)
      _ = back_up()
      found.push(file.on_disk)
      if is_pruned {
        expect run_command("prune store --keep 2").exit_code == 0
        pruned = found.size - 2
      }
    }

    for at, bytes in found {
      restored = run_command("restore store --to new{at} --pick {file.path} {at + 1}")
      if restored == refusal("there's no version of {file.path} from backup {at + 1}") {
        expect at < pruned
      } else {
        expect restored.exit_code == 0 and files_in("new{at}")[file.path] == bytes
      }
    }
  })
}

test "forgetting happens whole or not at all, and takes turns with a backup or a prune"
    with scenarios {
  set_time_limit(300s)
  with_gone_report(2, () => match each(none, some(Action.backup), some(Action.prune)) {
    none => check_all_or_nothing("forget store work", reads: state_of_store)
    some(other) => check_concurrent("forget store work", other.arguments, reads: state_of_store)
  })
}

test "a leading ./ doesn't hide a gone folder or a file's history" with scenarios {
  with_gone_report(2, () => {
    expect run_command("plan store --undelete ./work").stdout.lines().first()
      == "restore as of backup 2: 1 up to date, 0 rolled back, 1 undeleted"
    expect run_command("history store ./rent.txt").exit_code == 0
  })
}

// Runs a command on a store with a flagged letter and a gone report, and then asks for the plan.
fn results_of(command: Str) -> List<CommandResult> {
  var results = List<CommandResult>()
  with_gone_report(2, () => {
    save("rent.txt", "")
    _ = back_up()
    results = [run_command(command), run_command("plan store")]
  })

  results
}

test "wherever a FILE or a PLACE is given, a leading ./ changes nothing" with scenarios {
  set_time_limit(120s)
  command = each(
    "history store NAME",
    "accept store NAME",
    "forget store NAME",
    "plan store --pick NAME 1",
    "plan store --undelete NAME",
    "plan store --only NAME",
    "restore store --to new --undelete NAME --only NAME --pick work/report.docx 1",
    "restore store --to new --only rent.txt --pick NAME 1",
  )
  (dotted, plain) = each(
    ("./rent.txt", "rent.txt"),
    ("./work/", "work/"),
    ("././work/report.docx", "work/report.docx"),
    ("./", "."),
  )
  expect results_of(command.replace("NAME", dotted)) == results_of(command.replace("NAME", plain))
}
