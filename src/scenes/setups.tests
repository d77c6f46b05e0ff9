// The files and starting points that scenes of several subjects share.
import ../samples { letter, noise, overwritten, rows, zeros }
import ./office {
  allow_access, back_up, deny_access, flags_of_next_backup, prune_to_newest, remove, remove_folder,
  rename, save, with_office,
}

pub fn numbered_lines(first: Int, last: Int, line: fn(Int) -> Text) -> List<u8> {
  List.filled_by(last - first + 1, at => "{line(first + at)}\n").join("").into_bytes()
}

pub fn invoice(line: Str) -> List<u8> { "%PDF-1.4\n1 0 obj\n({line})\nendobj\n%%EOF\n".bytes }

pub const good_ledger = rows(1, 400)

// What a failing drive may leave of the good ledger.
pub table Wreck | bytes: List<u8> {
  emptied       | []
  cut           | good_ledger[..4096]
  altered       | overwritten(good_ledger, 1309, "999")
  garbled       | overwritten(good_ledger, 512, noise(512))
  garbage_after | good_ledger + noise(512)
  zeroed        | zeros(5200)
  stump         | good_ledger[..26]
}

// What may be left of the good ledger, and is only watched.
pub table Remnant | bytes: List<u8> {
  begun_again     | rows(901, 902)
  cut_in_line     | good_ledger[..4000]
  first_rows      | good_ledger[..1300]
  other_mix       | "x\n".repeat(200).into_bytes()
  odd_byte        | rows(901, 902) + [0xe9, '\n']
  converted       | invoice("Ann owes 120.00")
}

// Files that are only there to make a burst. Emptying three of them is just enough.
pub const bystanders: List<Text> = ["a", "b", "c", "d"]

pub fn add_bystanders(count: Size = bystanders.size) {
  for name in bystanders[..count] { save(name, letter(name, 5)) }
}

pub fn empty_bystanders(count: Size = bystanders.size) {
  for name in bystanders[..count] { save(name, "") }
}

// Backup 2 has flagged the ledger, which was cut off.
pub fn with_cut_ledger(scene: fn()) {
  with_office(() => {
    for bytes in [good_ledger, Wreck.cut.bytes] {
      save("ledger.csv", bytes)
      _ = back_up()
    }

    scene()
  })
}

// Backup 2 has begun to watch the ledger.
pub fn with_watched_ledger(remnant: Remnant, scene: fn()) {
  with_office(() => {
    add_bystanders()
    for bytes in [good_ledger, remnant.bytes] {
      save("ledger.csv", bytes)
      expect flags_of_next_backup() == []
    }

    scene()
  })
}

// Backup 2 has missed the report and its folder, and the store has only the newest backup.
pub fn with_gone_report(newest: Int, scene: fn()) {
  with_office(() => {
    _ = back_up()
    remove_folder("work")
    for _ in 2..=newest {
      expect back_up().exit_code == 0
      prune_to_newest()
    }

    scene()
  })
}

// The letter is edited for backup 2, moved for backup 3 and emptied for backup 4.
pub fn edit_move_and_empty() {
  _ = back_up()
  save("rent.txt", letter("rent", 21))
  _ = back_up()
  remove("rent.txt")
  save("lease.txt", letter("rent", 21))
  _ = back_up()
  save("lease.txt", "")
  _ = back_up()
}

pub type Work =
  | idle
  | one_row
  | many_rows
  | fills_in
  | cuts_a_row
  | retypes_little
  | retypes_all
  | repairs

// None of this leaves a sign by its looks, since the rows are all alike.
pub fn Work.done_on(self, bytes: [u8], day: Int) -> List<u8> {
  first = 1000 * (day + 1)
  match self {
    :idle => bytes
    :one_row => bytes + rows(first, first)
    :many_rows => bytes + rows(first, first + 150)
    :fills_in => bytes + good_ledger[min(bytes.size, good_ledger.size)..]
    :cuts_a_row => bytes[..max(bytes.size - 1, 0) / 13 * 13]
    :retypes_little => rows(first, first + 20)
    :retypes_all => rows(first, first + 300)
    :repairs => good_ledger + rows(first, first)
  }
}

// What befalls the ledger before a day's work. If it's out of reach, a backup finds it so.
pub type Mishap = nothing | moved | unreadable | missing

// Returns the ledger's path afterwards.
pub fn Mishap.befall(self, path: Str, day: Int) -> Text {
  match self {
    :nothing => {}
    :moved => {
      rename(path, "day{day}/ledger.csv")
      return "day{day}/ledger.csv"
    }
    :unreadable => {
      deny_access([path])
      expect flags_of_next_backup() == ["{path}: it couldn't be read"]
      allow_access()
    }
    :missing => {
      remove(path)
      expect flags_of_next_backup() == ["{path}: it went missing"]
    }
  }

  path
}

pub const shrank = "ledger.csv: it lost over half of its size"
