// Turns a chosen file's bytes into text.
import ./sheet { Unreadable }

// Excel on Windows still saves CSV in Windows-1252, so that's assumed for whatever isn't UTF-8.
pub fn decode(bytes: [u8]) -> Text {
  if bytes.has(0) {
    fail Unreadable {
      problems: ["This isn't a CSV file. In a spreadsheet, save it as “CSV UTF-8”."],
    }
  }

  if bytes.utf8() is some(text) { return text }
  var text = ""
  for byte in bytes { text.push_char(windows_char(byte)) }
  text
}

table windows_char(byte: u8) -> Char {
  0x80 => '€'
  0x82 => '‚'
  0x83 => 'ƒ'
  0x84 => '„'
  0x85 => '…'
  0x86 => '†'
  0x87 => '‡'
  0x88 => 'ˆ'
  0x89 => '‰'
  0x8a => 'Š'
  0x8b => '‹'
  0x8c => 'Œ'
  0x8e => 'Ž'
  0x91 => '‘'
  0x92 => '’'
  0x93 => '“'
  0x94 => '”'
  0x95 => '•'
  0x96 => '–'
  0x97 => '—'
  0x98 => '˜'
  0x99 => '™'
  0x9a => 'š'
  0x9b => '›'
  0x9c => 'œ'
  0x9e => 'ž'
  0x9f => 'Ÿ'
  else => Char(byte)
}

expect decode("Café".bytes) == "Café"
expect decode([0x43, 0x61, 0x66, 0xe9, 0x20, 0x80]) == "Café €"
expect decode([0x50, 0x4b, 3, 4, 0]) fails Unreadable { .. }
expect decode([0x8a, 0x6b, 0x6f, 0x64, 0x61]) == "Škoda"

test "each character that Windows-1252 adds to Latin-1 is read" {
  unused: List<u8> = [0x81, 0x8d, 0x8f, 0x90, 0x9d]
  bytes = List.filled_by(32, at => u8(0x80 + at)).filter(byte => not unused.has(byte))
  expect decode(bytes) == "€‚ƒ„…†‡ˆ‰Š‹ŒŽ‘’“”•–—˜™š›œžŸ"
}
