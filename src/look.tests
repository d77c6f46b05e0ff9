import ./samples { document, letter, look_of, noise, overwritten, zeros }

expect look_of("") == Look {}

test "entropy runs from 0 to 8 bits a byte" {
  expect look_of("aaaa").entropy == 0
  expect look_of("abcd").entropy == 200
  expect look_of(List.filled_by(256, at => u8(at))).entropy == 800
}

test "text is text in UTF-8 and in an older encoding" {
  expect look_of("café ☕ 🎉\r\n\t").is_text()
  expect look_of("café ☕ 🎉\r\n\t").malformed_bytes == 0
  latin1 = look_of(['c', 0xe9, ' ', 0xa3, '5', 0xe9])
  expect latin1.is_text() and latin1.malformed_bytes == 3
  expect not look_of(noise(200)).is_text()
}

test "blank and noisy sectors are counted" {
  look = look_of(overwritten(letter("rent"), 512, zeros(1024) + noise(512)))
  expect (look.blank_bytes, look.noisy_bytes) == (1024, 512)
  expect look_of(List.filled(10, u8(0xff))).blank_bytes == 10
  expect look_of(document(1030)).blank_bytes == 0
}

test "a format is known by its header, and is whole if it has its end mark" {
  whole = look_of(document(5000))
  expect whole.format == :zip and whole.has_ending and whole.is_compressed()
  expect not look_of(document(5000)[..4096]).has_ending
  expect look_of([0xd0, 0xcf, 0x11, 0xe0]).has_ending
  expect look_of("%PDF-1.7 ... %%EOF\n").has_ending
}

test "the measures don't depend on how a file is cut into pieces" (start: List<u8>, size: u8) {
  bytes = start + zeros(1100) + letter("café", 10) + noise(1100)
  var meter = Meter.new()
  for piece in bytes.chunks(Int(size) * 5 + 1) { meter.add(piece) }
  expect meter.finish() == look_of(bytes)
}

test "a sequence that's cut short is one fault" {
  expect look_of([0xf0, 0x9f, 0x8e, 'a', 0xe2, 0x98, 0xff]).malformed_bytes == 3
}

test "valid UTF-8 has no malformed bytes" (text: Text) { expect look_of(text).malformed_bytes == 0 }
