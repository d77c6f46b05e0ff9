// Generated days of work, damage, moves and pruning, compared with a model of the office.
import server/scenarios { run_command }
import ../samples { document, letter, noise, overwritten, zeros }
import ./office {
  back_up, files_in, gone_list, prune_to_newest, refusal, remove, rename, save, with_office,
}

type Fate = untouched | edited | emptied | zeroed | garbled

// A rename keeps a file's inode, and a copy has another.
type Move = stays | renamed | copied_and_deleted

data FileDay { fate: Fate, move: Move }
data Day { files: [FileDay; 3], is_pruned: Bool }
type Days = List<Day> where it.size <= 8

// What the office knows, and the program has to work out.
data ModelFile { path: Text, healthy: List<u8>, on_disk: List<u8> }

fn ModelFile.is_damaged(self) -> Bool { @on_disk != @healthy }

// Nothing then shows that the two are one file, since a new file may get a deleted one's inode.
fn ModelFile.is_retyped_elsewhere(self, events: FileDay) -> Bool {
  @is_damaged() and events.fate is :edited and events.move is not :stays
}

// Nor does anything if a healthy file is saved elsewhere, and doesn't begin with all that it had.
fn ModelFile.is_replaced_elsewhere(self, events: FileDay, next: [u8]) -> Bool {
  not @is_damaged()
    and events.fate is :edited
    and events.move is not :stays
    and not next.starts_with(@healthy)
}

// The backup that a burst reaches back to, if one was reported.
fn burst_since(printed: Str) -> Int? {
  line = try printed.lines().first_where(line => line.starts_with("burst of damage"))
  (try line.cut_last(' ').1).to_int()
}

fn healthy_bytes(index: Int, day: Int) -> List<u8> {
  if index == 0 { document(1500 + day, u64(day)) } else { letter("topic {index}", 20 + day) }
}

fn ModelFile.live(edit self, index: Int, day: Int, events: FileDay) {
  if events.fate is :edited { @healthy = healthy_bytes(index, day) }
  match events.fate {
    :untouched => {}
    :edited => @on_disk = @healthy
    :emptied => @on_disk = []
    :zeroed => @on_disk = zeros(@healthy.size)
    :garbled => @on_disk = overwritten(@healthy, 0, noise(512, u64(day * 3 + index)))
  }

  old_path = copy @path
  if events.move is not :stays { @path = "day{day}/file{index}" }
  if events.move is :renamed { rename(old_path, @path) }
  if events.move is :copied_and_deleted or events.fate is not :untouched { save(@path, @on_disk) }
  if events.move is :copied_and_deleted { remove(old_path) }
}

type PickDays = List<(FileDay, Bool)> where it.size <= 5

test "after any days of work, damage, moves and pruning, a restore is the healthy office" (
  days: Days,
) with scenarios {
  set_time_limit(300s)
  with_office(() => {
    var expected = files_in("office"), abandoned = List<ModelFile>()
    var gone = List<(ModelFile, Int)>()
    var files = List.filled_by(3, index => {
      ModelFile {
        path: "file{index}",
        healthy: healthy_bytes(index, 0),
        on_disk: healthy_bytes(index, 0),
      }
    })

    for file in files { save(file.path, file.on_disk) }
    _ = back_up()
    for at, day in days {
      for index, edit file in files {
        events = day.files[index]
        if file.is_retyped_elsewhere(events) { abandoned.push(file) }
        if file.is_replaced_elsewhere(events, healthy_bytes(index, at + 1)) {
          gone.push((ModelFile { ..file, on_disk: [] }, at + 2))
        }

        file.live(index, at + 1, events)
      }

      done = back_up()
      if burst_since(done.stdout) is some(since) {
        for (file, missed) in gone {
          if missed >= since { abandoned.push(file) }
        }

        gone.retain(((_, missed)) => missed < since)
      }

      has_damage = (files + abandoned).any(file => file.is_damaged())
      expect done.exit_code == if has_damage { 1 } else { 0 }
      if day.is_pruned { prune_to_newest() }
    }

    restored = run_command("restore store --to new")
    for file in files + abandoned {
      expected[file.path] = file.healthy
      expect restored.stdout.contains("\n{file.path} comes from") == file.is_damaged()
    }

    expect files_in("new") == expected
    if gone.is_empty() {
      expect gone_list() == "nothing is gone\n"
      return
    }

    for (file, _) in gone { expected[file.path] = file.healthy }
    _ = run_command("restore store --to all --undelete .")
    expect files_in("all") == expected
  })
}

test "a pick gives the bytes that its backup found, unless that backup was pruned" (days: PickDays)
    with scenarios {
  set_time_limit(300s)
  with_office(() => {
    var file = ModelFile {
      path: "file1",
      healthy: healthy_bytes(1, 0),
      on_disk: healthy_bytes(1, 0),
    }

    var found: List<List<u8>> = [file.on_disk], pruned = 0
    save(file.path, file.on_disk)
    _ = back_up()
    for at, (events, is_pruned) in days {
      if file.is_retyped_elsewhere(events) { break }
      file.live(1, at + 1, events)
      _ = back_up()
      found.push(file.on_disk)
      if is_pruned {
        expect run_command("prune store --keep 2").exit_code == 0
        pruned = found.size - 2
      }
    }

    for at, bytes in found {
      restored = run_command("restore store --to new{at} --pick {file.path} {at + 1}")
      if restored == refusal("there's no version of {file.path} from backup {at + 1}") {
        expect at < pruned
      } else {
        expect restored.exit_code == 0 and files_in("new{at}")[file.path] == bytes
      }
    }
  })
}
