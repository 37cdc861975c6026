// What Windows-1252 has from 0x80 to 0x9f. Its other bytes are the characters with those numbers.
const unlike_latin1 = "€\u{81}‚ƒ„…†‡ˆ‰Š‹Œ\u{8d}Ž\u{8f}\u{90}‘’“”•–—˜™š›œ\u{9d}žŸ".char_list()

// Returns a file's text, or none if it's a workbook or something else that isn't text.
pub fn decode(bytes: [u8]) -> Text? {
  if bytes.has(0) { return none }
  if bytes.utf8() is some(text) { return text.trim_prefix("\u{feff}") }

  // Excel's plain CSV is Windows-1252.
  var text = ""
  for byte in bytes {
    text.push_char(if byte is 0x80..=0x9f { unlike_latin1[byte - 0x80] } else { Char(byte) })
  }

  text
}

expect decode([0xef, 0xbb, 0xbf, '1', '2']) == "12"
expect decode([0xa3, '5', '\n', '7', 0xa0, 0x80]) == "£5\n7\u{a0}€"
expect decode(['P', 'K', 3, 4, 0, 0]) is none
expect decode(['1', 0x92, '2', '0', '0', '\n', 0x96, '5']) == "1’200\n–5"
