// A paste as lines, before anything is known of its columns.

spec fn is_digit_code(code: Int) -> Bool { '0' <= code <= '9' }

spec fn digit_codes(text: Str) -> [Int] { utf8_chars(text).filter(is_digit_code) }

// Gives the text plain line endings. Amounts that were typed along one line each get their own.
pub fn tidy(text: Str) -> Text {
  // No digit is lost, added or moved.
  claim digit_codes(result) == digit_codes(text)

  plain = break_at(break_at(text, "\r\n"), "\r")
  if plain.trim().has('\n') { return plain }
  break_at(break_at(break_at(plain, ", "), ";"), "\t")
}

fn break_at(text: Str, gap: Str) -> Text {
  proved require digit_codes(gap).is_empty()
  claim digit_codes(result) == digit_codes(text)

  proof utf8_chars_replaced(text, gap, "\n", is_digit_code)
  text.replace(gap, "\n")
}

pub fn filled(lines: [Str]) -> List<Str> { lines.filter(line => not line.is_blank()) }
