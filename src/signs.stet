// Signs of damage, found by comparing a file with an earlier version of itself.
import ./contents { Contents }
import ./look { Look }

// Ordinary work hardly ever leaves a strong sign. It often leaves the others, so those only count
// when there's more evidence.
pub table Sign   | is_strong: Bool | description: Str {
  unreadable     | true            | "couldn't be read"
  emptied        | true            | "was emptied"
  blanked        | true            | "was overwritten with blank sectors"
  garbled        | true            | "has garbage in what was text"
  scrambled      | true            | "turned into random bytes"
  lost_header    | true            | "lost its format's header"
  cut_short      | true            | "was cut off before its end"
  silent_change  | true            | "changed though its modification time didn't"
  missing        | false           | "went missing"
  shrank         | false           | "lost over half of its size"
  ends_mid_line  | false           | "now stops in the middle of a line"
  blank_patches  | false           | "gained blank sectors"
  stray_bytes    | false           | "gained bytes that its text never had"
  entropy_shift  | false           | "has a very different mix of bytes"
  noise_in_place | false           | "kept its size but has new random-looking bytes"
  changed_format | false           | "changed its format"
  adds_to_damage | false           | "only adds to a damaged version"
  cuts_more      | false           | "only cuts more off a damaged version"
}

pub fn describe(signs: [Sign]) -> Text { signs.map(sign => sign.description).join(" and ") }

// Fewer odd bytes than this may have been typed or pasted.
const least_garbage = 4

// Entropy says little about a file that's smaller than this.
const least_size_for_entropy = 256

// A file system that loses the end of a file keeps a whole number of these.
const cluster_size = 4096

// Saving a file changes its time, so other bytes at the same time are the drive's doing. Growth
// is let off, since some programs add to a file long before its time catches up.
pub fn is_silent_change(before: Contents, after: Contents) -> Bool {
  after.digest != before.digest
    and after.modified == before.modified
    and after.look.size <= before.look.size
}

// Returns what's suspicious about a change of a file's bytes.
pub fn between(before: Look, after: Look) -> List<Sign> {
  claim if before.size > 0 and after.size == 0 { result == [Sign.emptied] }

  if before.size == 0 { return [] }
  if after.size == 0 { return [:emptied] }
  if is_converted(before, after) { return [:changed_format] }
  if strong_sign(before, after) is some(sign) { [sign] } else { weak_signs(before, after) }
}

// The measures of two formats can't be compared.
fn is_converted(before: Look, after: Look) -> Bool {
  if after.format is none { return before.format == :utf16 and after.is_text() }
  after.format != before.format
}

// One kind of damage often trips several tests, so this names only the most telling.
fn strong_sign(before: Look, after: Look) -> Sign? {
  if is_blanked(before, after) { return :blanked }
  if before.format is not none and after.format is none { return :lost_header }
  if is_garbled(before, after) { return :garbled }
  if is_cut_short(before, after) { return :cut_short }
  added_noise = after.percent(after.noisy_bytes) - before.percent(before.noisy_bytes)
  if after.format is none and added_noise >= 50 { :scrambled } else { none }
}

fn is_blanked(before: Look, after: Look) -> Bool {
  if after.blank_bytes == after.size { return before.blank_bytes < before.size }

  has_first_hole = before.blank_bytes == 0 and after.blank_bytes > 0
  cannot_have_holes = before.is_text() or (before.is_compressed() and after.size == before.size)
  (has_first_hole and cannot_have_holes) or added_blank_percent(before, after) >= 50
}

fn added_blank_percent(before: Look, after: Look) -> Int {
  after.percent(after.blank_bytes) - before.percent(before.blank_bytes)
}

fn is_garbled(before: Look, after: Look) -> Bool {
  require before.size > 0

  if not before.is_text() { return false }

  // A text that has always had a few control bytes may have twice as many for its size.
  usual_controls = i128(before.control_bytes) * 2 * after.size / before.size
  if after.control_bytes >= usual_controls + least_garbage { return true }

  added_malformed = after.percent(after.malformed_bytes) - before.percent(before.malformed_bytes)
  if after.malformed_bytes >= least_garbage and added_malformed >= 25 { return true }

  after.size == before.size and has_entropy_shift(before, after)
}

fn has_entropy_shift(before: Look, after: Look) -> Bool {
  min(before.size, after.size) >= least_size_for_entropy
    and (after.entropy - before.entropy).abs() >= 100
}

fn is_cut_short(before: Look, after: Look) -> Bool {
  if not before.has_ending or after.has_ending { return false }
  after.format is not none or (after.size < before.size and after.size % cluster_size == 0)
}

// Whether a smaller file was plainly saved that way. One that the drive has cut keeps its
// beginning and loses its end mark.
fn is_rewritten(before: Look, after: Look) -> Bool {
  has_end_mark = after.format is some(format) and not format.end_mark.is_empty()
  after.has_ending and (has_end_mark or not before.begins_like(after))
}

fn weak_signs(before: Look, after: Look) -> List<Sign> {
  var signs = List<Sign>()
  if after.size * 2 < before.size and not is_rewritten(before, after) { signs.push(:shrank) }
  if before.is_text() {
    if after.size < before.size and before.has_ending and not after.has_ending {
      signs.push(:ends_mid_line)
    }

    has_first_control = before.control_bytes == 0 and after.control_bytes > 0
    has_first_malformed = before.malformed_bytes == 0 and after.malformed_bytes > 0
    if has_first_control or has_first_malformed { signs.push(:stray_bytes) }
  }

  is_same_size = after.size == before.size
  if after.blank_bytes > before.blank_bytes
      and (is_same_size or before.blank_bytes == 0 or added_blank_percent(before, after) >= 10) {
    signs.push(:blank_patches)
  }

  if after.format is none and has_entropy_shift(before, after) { signs.push(:entropy_shift) }
  if is_same_size and (before.is_compressed() or after.noisy_bytes > before.noisy_bytes) {
    signs.push(:noise_in_place)
  }

  signs
}
