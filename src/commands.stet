// What each command does.
import error
import io
import ./compare
import ./manifest { Manifest }
import ./report
import ./scan
import ./store

// A command's output is printed once it has let go of the store.
pub data Outcome { output: Text = "", needs_attention: Bool = false }

pub fn init(root: Path) -> Outcome {
  store.create(root)
  Outcome {}
}

pub fn backup(root: Path, folder: Path) -> Outcome {
  opened = store.open(root, :changing)
  if io.is_within(root, folder) or io.is_within(folder, root) {
    fail error.other("the store and the folder can't be inside one another")
  }

  source = io.Folder.open_to_read(folder)
  previous = opened.newest() else Manifest {}
  opened.begin()
  found = scan.read_into(opened, source, previous.needs().intersection(opened.digests()))
  next = compare.next_manifest(previous, found, Clock.now())
  opened.commit(next)
  Outcome { output: report.summary(next), needs_attention: next.has_trouble() }
}

pub fn list(root: Path) -> Outcome {
  opened = store.open(root, :reading)
  var outcome = Outcome {}
  for number in opened.numbers() {
    line = report.list_line(opened.load(number)) catch store.DamagedManifest(damage) {
      outcome.needs_attention = true
      "{damage}\n"
    }

    outcome.output += line
  }

  outcome
}
