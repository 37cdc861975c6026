// Reads one entry of a ledger. The sign is ignored, so a credit counts by its size.
import ./amount { Amount }
import ./notation { DecimalMark }
import ./numerals { digits_of }

pub type Reading = amount(Amount) | zero | unreadable

pub fn read(text: Str, mark: DecimalMark) -> Reading {
  // An amount's first digit is the first of the characters 1 to 9 in its text.
  claim if result is :amount(found) {
    any at in 0..text.size {
      text[at] == '0' + found.first and every earlier in 0..at { text[earlier] is not '1'..='9' }
    }
  }

  // Its later digits are the text's, in order, down to the last that isn't a zero.
  claim if result is :amount(found)
      and text.bytes.find_where(byte => byte is '1'..='9') is some(at) {
    later = digits_of(text.bytes[at + 1..])
    found.rest.is_prefix_of(later) and every i in found.rest.size..later.size { later[i] == '0' }
  }

  claim if result is :amount(found) { found.rest.last() != some('0') }

  // Its size is the place value of its first digit.
  claim if result is :amount(found)
      and text.bytes.find_where(byte => byte is '0'..='9') is some(first)
      and text.bytes.find_where(byte => byte is '1'..='9') is some(at)
      and not numerals.follows_abbreviation(text, first, mark)
      and not numerals.is_dashed(text) {
    found.power == numerals.whole_digits(text, first, mark) - digits_of(text.bytes[..at]).size - 1
  }

  // With a dash for its decimals it's whole, whichever mark is chosen.
  claim if result is :amount(found)
      and text.bytes.find_where(byte => byte is '1'..='9') is some(at)
      and numerals.is_dashed(text) {
    found.power == digits_of(text).size - digits_of(text.bytes[..at]).size - 1
  }

  // With a point or a comma before its digits it's less than one, whichever mark is chosen.
  claim if result is :amount(found)
      and text.bytes.find_where(byte => byte is '0'..='9') is some(first)
      and numerals.has_leading_mark(text, first) {
    found.power < 0
  }

  // Nothing with a digit from 1 to 9 is ever put down as a zero, and nor is a text with no digits.
  claim if result is :zero {
    text.has('0') and every byte in text.bytes { byte is not '1'..='9' }
  }

  // A plain run of digits is never turned away, and nor is one with decimals or thousands.
  claim if numerals.is_plain(text, mark) { result is not :unreadable }

  whole_digits = notation.count_whole_digits(text, mark) else return :unreadable
  start = text.bytes.find_where(is_significant) else return :zero
  last = text.bytes.find_last_where(is_significant) else panic("there's one at the start")
  leading_zeros = text.bytes[..start].count(byte => byte == '0')
  :amount(Amount {
    power: whole_digits - leading_zeros - 1,
    first: Int(text[start]) - '0',
    rest: text.bytes[start + 1..last + 1].filter(byte => byte.is_digit()),
  })
}

fn is_significant(byte: u8) -> Bool { byte is '1'..='9' }

// Reads an amount that has a decimal point, where a zero is of no more use than a typo.
pub fn amount_of(text: Str) -> Amount? {
  if read(text, :point) is :amount(found) { found } else { none }
}
