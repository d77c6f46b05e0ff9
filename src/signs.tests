import ./samples { contents_of, document, letter, look_of, noise, overwritten, zeros }

fn signs_of(before: [u8], after: [u8]) -> List<Sign> { between(look_of(before), look_of(after)) }

test "damage to text leaves a strong sign" {
  text = letter("rent", 200)
  expect signs_of(text, "") == [:emptied]
  expect signs_of(text, zeros(text.size)) == [:blanked]
  expect signs_of("hi", zeros(2)) == [:blanked]
  expect signs_of(text, overwritten(text, 512, zeros(512))) == [:blanked]
  expect signs_of(text, text.map(byte => ~byte)) == [:garbled]
  expect signs_of(text, noise(text.size).map(byte => byte % 94 + 33)) == [:garbled]
  expect signs_of(text, text[..4096]) == [:cut_short]
}

test "a random sector anywhere in a text garbles it" (seed: u64, at: u8) {
  text = letter("rent")
  expect signs_of(text, overwritten(text, Int(at) * 8, noise(512, seed))) == [:garbled]
}

test "damage to a document leaves a sign" {
  report = document(9000)
  expect signs_of(report, noise(9000)) == [:lost_header]
  expect signs_of(report, report[..8000]) == [:cut_short]
  expect signs_of(report, overwritten(report, 1024, zeros(512))) == [:blanked]
  expect signs_of(report, overwritten(report, 1024, noise(512, 2))) == [:noise_in_place]
}

test "damage to an unknown format leaves a sign" {
  records = List.filled_by(8192, at => u8(at % 20))
  expect signs_of(records, noise(8192)) == [:scrambled]
  expect signs_of(records, overwritten(records, 512, zeros(512))) == [:blank_patches]
  expect signs_of(records, overwritten(records, 512, noise(512))) == [:noise_in_place]
}

test "a file that was mostly blank is still flagged when it's zeroed" {
  database = letter("rent", 20) + zeros(9000) + "end".bytes
  expect signs_of(database, zeros(database.size)) == [:blanked]
}

test "any file that had something in it is flagged when it's all blank, at any size" (
  blank_before: u16,
  blank_after: u16,
  size_now: u16,
) {
  before = zeros(blank_before) + "data".bytes + zeros(blank_after)
  size = each(before.size, Int(size_now) + 1)
  expect signs_of(before, List.filled(size, each(u8(0), 0xff))) == [:blanked]
}

test "ordinary work leaves no sign" {
  expect signs_of(letter("rent"), letter("rent", 900)) == []
  expect signs_of(letter("rent"), letter("café", 40)) == []
  expect signs_of(document(9000), document(8500, 2)) == []
  expect signs_of(letter("rent"), letter("tax", 5)) == []
  expect signs_of(document(9000), document(2000, 2)) == []
  expect signs_of(noise(3000), noise(3100, 2)) == []
  expect signs_of("", document(9000)) == []
}

test "unusual work leaves only a weak sign" {
  text = letter("rent")
  expect signs_of(text, letter("rent", 10)) == [:shrank]
  expect signs_of(text, text[..2000]) == [:ends_mid_line]
  expect signs_of(text, overwritten(text, 9, [0xe9])) == [:stray_bytes]
  expect signs_of(text, text + noise(9000).map(byte => byte % 64 + 48)) == [:entropy_shift]
  expect signs_of("hi", [0xff, 0xfe, 'h', 0, 'i', 0]) == [:changed_format]
  expect signs_of([0xff, 0xfe, 'h', 0, 'i', 0], "hi") == [:changed_format]
}

test "a change is silent if the time stood still" {
  before = contents_of("pay 100", 1)
  expect is_silent_change(before, contents_of("pay 900", 1))
  expect not is_silent_change(before, contents_of("pay 900", 2))
  expect not is_silent_change(before, contents_of("pay 100 today", 1))
  expect not is_silent_change(before, before)
}

test "a binary file that grows is watched for its first blank sector, or a tenth more of them" {
  solid = List.filled_by(20_480, at => u8(at % 4 + 1))
  expect signs_of(solid, solid + zeros(512)) == [:blank_patches]

  patchy = solid + zeros(512)
  expect signs_of(patchy, patchy + zeros(512)) == []
  expect signs_of(patchy, patchy + zeros(3072)) == [:blank_patches]
}
