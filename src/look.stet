// Simple measures of how a file's bytes look, taken in one pass and in constant memory.

// A drive loses or garbles whole sectors.
const sector_size = 512

// A sector of random bytes has about 221 different values, and almost never fewer than this.
const noisy_distinct_bytes = 200

// How far from the end of a file its format's end mark is looked for.
const tail_size = 1024

const head_size = 32

// The formats that are known by how they begin. An empty `end_mark` is always found.
pub table Format | title: Str    | signature: List<u8>      | end_mark: List<u8> {
  zip            | "ZIP"         | ['P', 'K', 3, 4]         | ['P', 'K', 5, 6]
  pdf            | "PDF"         | ['%', 'P', 'D', 'F']     | ['%', '%', 'E', 'O', 'F']
  png            | "PNG"         | [0x89, 'P', 'N', 'G']    | ['I', 'E', 'N', 'D']
  jpeg           | "JPEG"        | [0xff, 0xd8, 0xff]       | [0xff, 0xd9]
  old_office     | "Office 97"   | [0xd0, 0xcf, 0x11, 0xe0] | []
  utf16          | "UTF-16 text" | [0xff, 0xfe]             | []
}

// In hundredths of a bit for each byte.
pub type Entropy = Int where 0 <= it <= 800

pub data Look {
  size: Size = 0,
  entropy: Entropy = 0,
  control_bytes: Size = 0,    // bytes that text doesn't have
  malformed_bytes: Size = 0,  // bytes at which a UTF-8 reader would report an error
  blank_bytes: Size = 0,      // bytes in sectors that are all 0x00 or all 0xff
  noisy_bytes: Size = 0,      // bytes in sectors that look random
  format: Format? = none,
  has_ending: Bool = false,  // it ends with its format's end mark or, with no format, a newline
  head: List<u8> = [],       // its first few bytes
}

// Text may be in any encoding that extends ASCII.
pub fn Look.is_text(self) -> Bool {
  @format is none and @blank_bytes == 0 and @control_bytes <= @size / 1000
}

pub fn Look.is_compressed(self) -> Bool { @entropy >= 750 }

pub fn Look.begins_like(self, other: Look) -> Bool {
  shared = min(@head.size, other.head.size)
  shared > 0 and @head[..shared] == other.head[..shared]
}

// Returns what percentage of the file a number of bytes is.
pub fn Look.percent(self, bytes: Size) -> Int {
  if @size == 0 { 0 } else { bytes * 100 / @size }
}

// Measures a file that arrives in pieces.
pub type Meter {
  look: Look = Look {},
  counts: [Int; 256] = [0; 256],
  sector: List<u8> = [],  // the bytes since the last whole sector
  tail: List<u8> = [],
  bytes_owed: Owed = 0,  // how many more bytes the current UTF-8 sequence needs
}

pub fn Meter.new() -> Meter { Meter {} }

pub fn Meter.add(edit self, piece: [u8]) {
  @look.head.extend(piece.first_items(head_size - @look.head.size))
  @tail = copy (@tail + piece.last_items(tail_size)).last_items(tail_size)
  @look.size += piece.size
  for byte in piece { @counts[byte] += 1 }
  @count_malformed(piece)

  var at = 0
  while at < piece.size {
    part = piece[at..].first_items(sector_size - @sector.size)
    @sector.extend(part)
    at += part.size
    if @sector.size == sector_size { @end_sector() }
  }
}

// This uses a table, since branches are slow on the random bytes of a compressed file.
fn Meter.count_malformed(edit self, piece: [u8]) {
  var owed = @bytes_owed, faults = 0
  for byte in piece {
    step = utf8_steps[byte][owed]
    owed = step.owed
    faults += step.faults
  }

  @bytes_owed = owed
  @look.malformed_bytes += faults
}

type Owed = u8 where it <= 3
data Utf8Step { owed: Owed, faults: u8 }

const utf8_steps: List<[Utf8Step; 4]> = List.filled_by(256, byte => {
  [utf8_step(u8(byte), 0), utf8_step(u8(byte), 1), utf8_step(u8(byte), 2), utf8_step(u8(byte), 3)]
})

fn utf8_step(byte: u8, owed: Owed) -> Utf8Step {
  if owed > 0 and byte is 0x80..=0xbf { return Utf8Step { owed: owed - 1, faults: 0 } }

  unfinished: u8 = if owed > 0 { 1 } else { 0 }
  size = sequence_size(byte)
  if size == 0 { return Utf8Step { owed: 0, faults: unfinished + 1 } }
  Utf8Step { owed: size - 1, faults: unfinished }
}

// The size of the UTF-8 sequence that begins with a byte, or 0 if none does.
table sequence_size(first: u8) -> u8 {
  0x00..=0x7f => 1
  0xc2..=0xdf => 2
  0xe0..=0xef => 3
  0xf0..=0xf4 => 4
  else        => 0
}

fn Meter.end_sector(edit self) {
  if is_blank(@sector) { @look.blank_bytes += sector_size }
  if is_noisy(@sector) { @look.noisy_bytes += sector_size }
  @sector.clear()
}

fn is_blank(sector: [u8]) -> Bool {
  sector.all(byte => byte == 0) or sector.all(byte => byte == 0xff)
}

fn is_noisy(sector: [u8]) -> Bool {
  var seen = [false; 256]
  for byte in sector { seen[byte] = true }
  seen.count(is_seen => is_seen) >= noisy_distinct_bytes
}

pub fn Meter.finish(self) -> Look {
  format = Format.all.filter(known => @look.head.starts_with(known.signature)).first()

  // A few zeros after the last whole sector are normal, unless the file has nothing else.
  is_all_blank = @look.blank_bytes + @sector.size == @look.size and is_blank(@sector)
  Look {
    ..@look,
    entropy: entropy(@counts, @look.size),
    control_bytes: control_bytes(@counts),
    malformed_bytes: @look.malformed_bytes + if @bytes_owed > 0 { 1 } else { 0 },
    blank_bytes: if is_all_blank { @look.size } else { @look.blank_bytes },
    format,
    has_ending: has_ending(format, @tail),
  }
}

fn has_ending(format: Format?, tail: [u8]) -> Bool {
  if format is some(known) { tail.contains(known.end_mark) } else { tail.ends_with("\n") }
}

// Leaves out tabs, line and page breaks (9 to 13) and escape (27).
fn control_bytes(counts: [Int; 256]) -> Size {
  counts[0..9].sum() + counts[14..27].sum() + counts[28..32].sum()
}

fn entropy(counts: [Int], size: Size) -> Entropy {
  var bits = 0.0
  for count in counts {
    if count == 0 { continue }
    share = F64(count) / F64(size)
    bits -= share * share.log2()
  }

  (bits * 100.0).round().to_int(0, 800) else panic("a byte holds from 0 to 8 bits")
}
