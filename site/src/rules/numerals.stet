// What written numbers mean. The claims on reading use these, and the page runs none of them.
import ./notation { DecimalMark }

pub spec fn digits_of(text: [u8]) -> [u8] { text.filter(byte => byte is '0'..='9') }

spec fn symbol_of(mark: DecimalMark) -> u8 {
  if mark is :point { '.' } else { ',' }
}

// How many digits come before the decimal mark, in a number whose digits begin at `start`.
pub spec fn whole_digits(text: [u8], start: Int, mark: DecimalMark) -> Int {
  require 0 <= start <= text.size

  if start > 0 and text[start - 1] == symbol_of(mark) { return 0 }
  digits_of(text[start..].cut(symbol_of(mark)).0).size
}

// As in "Rs.50" and "USD.50", where it takes a list of currencies to say whose the point is.
pub spec fn follows_abbreviation(text: [u8], start: Int, mark: DecimalMark) -> Bool {
  2 <= start <= text.size
    and text[start - 1] == symbol_of(mark)
    and text[start - 2] is 'a'..='z' | 'A'..='Z'
}

// As in ".50", "$,50" and "Rs -.50", where a point or a comma that ends no word leads the digits.
pub spec fn has_leading_mark(text: [u8], start: Int) -> Bool {
  1 <= start <= text.size
    and text[start - 1] is '.' | ','
    and (start == 1 or text[start - 2] is not 'a'..='z' | 'A'..='Z')
}

// As in "50.-" and "1.200,– €", which are whole under either mark.
pub spec fn is_dashed(text: [u8]) -> Bool {
  last = text.find_last_where(byte => byte is '0'..='9') else return false
  begins_with_dash(text[last + 1..])
}

pub spec fn begins_with_dash(after: [u8]) -> Bool {
  after.first() is some('.' | ',') and (after[1..].starts_with("-") or after[1..].starts_with("–"))
}

pub spec fn is_run(text: [u8]) -> Bool {
  text.size > 0 and every byte in text { byte is '0'..='9' }
}

// As in "1,234,567".
pub spec fn is_in_threes(whole: [u8], mark: DecimalMark) -> Bool {
  groups = whole.text_parts(if mark is :point { "," } else { "." })
  groups.size >= 2
    and groups[0].size <= 3
    and not groups[0].starts_with("0")
    and every i, group in groups { is_run(group) and (i == 0 or group.size == 3) }
}

// As in "1234", "1234.5" and "1,234.50".
pub spec fn is_plain(number: [u8], mark: DecimalMark) -> Bool {
  (whole, fraction) = number.cut(symbol_of(mark))
  number.first() is some('0'..='9')
    and number.last() is some('0'..='9')
    and (is_run(whole) or is_in_threes(whole, mark))
    and is_run(fraction else "0")
}
