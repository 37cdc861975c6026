// The ways in which ledgers write an amount, such as "$1,234.50", "(1.234,50 €)" and "12 CR". This
// only decides whether a text is an amount, where its decimal mark is and whether it's a credit.
// It's strict, so that a date or an invoice number isn't mistaken for one.
import unicode
import ./numerals

pub table DecimalMark | symbol: Ascii | other: Str | example: Str {
  point               | '.'           | ","        | "1,234.56"
  comma               | ','           | "."        | "1.234,56"
}

const currency_words = """
  aed ars aud bdt bgn brl cad chf clp cny cop czk dkk egp eur gbp ghs hkd huf idr ils inr isk jpy
  kes krw lkr mad mxn myr ngn nok nzd pen php pkr pln qar rmb ron rub sar sek sgd thb try twd uah
  usd vnd zar a$ au$ c$ ca$ hk$ mx$ nz$ r$ s$ us$ fr fr. ft kč kr kr. r rm rp rs rs. zł 円 元
  """

// Returns how many digits come before the decimal mark, or none if the text isn't an amount.
pub fn count_whole_digits(text: Str, mark: DecimalMark) -> Size? {
  claim if result is some(count)
      and text.bytes.find_where(byte => byte is '0'..='9') is some(first)
      and not numerals.follows_abbreviation(text, first, mark)
      and not numerals.is_dashed(text) {
    count == numerals.whole_digits(text, first, mark)
  }

  claim if result is some(count) and numerals.is_dashed(text) {
    count == numerals.digits_of(text).size
  }

  claim if result is some(count)
      and text.bytes.find_where(byte => byte is '0'..='9') is some(first)
      and numerals.has_leading_mark(text, first) {
    count == 0
  }

  claim if numerals.is_plain(text, mark) { result is not none }

  parts = try parts_of(text)
  if parts.has_leading_mark() or not is_decoration(parts.before, parts.after) {
    return if parts.is_fraction(mark) { 0 } else { none }
  }

  own_mark = parts.mark_before_dash else return count_in_number(parts.number, mark)
  if is_whole(parts.number, own_mark) { text.bytes.count(byte => byte.is_digit()) } else { none }
}

// A text that's cut before its first digit and after its last. A dash for the decimals is taken out
// with its mark, so "(Fr. 1'200.-)" has "(Fr. ", "1'200", the point and ")".
data Parts { before: Str, number: Str, mark_before_dash: DecimalMark?, after: Str }

fn parts_of(text: Str) -> Parts? {
  start = try text.bytes.find_where(byte => byte.is_digit())
  end = (try text.bytes.find_last_where(byte => byte.is_digit())) + 1
  (mark_before_dash, after) = cut_dash(text[end..])
  Parts { before: text[..start], number: text[start..end], mark_before_dash, after }
}

// A point or a comma before the digits is the amount's own unless it ends a word. So the point in
// "Rs.50" may be the currency's, but the one in "Rs -.50" isn't, whichever mark is chosen.
fn Parts.has_leading_mark(self) -> Bool {
  match @before.bytes {
    [.., 'a'..='z' | 'A'..='Z', _] => false
    [.., '.' | ','] => true
    else => false
  }
}

// Whether it's an amount such as "$.50", which begins with the decimal mark.
fn Parts.is_fraction(self, mark: DecimalMark) -> Bool {
  @before.bytes.last() == some(mark.symbol)
    and @mark_before_dash is none
    and is_decoration(@before[..@before.size - 1], @after)
    and is_digits(@number)
}

// A dash stands for the decimals in "50.-" and "50,-", which show their own mark, and so do several
// in a row. Given what follows the digits, this returns any such mark, and the rest of the text.
fn cut_dash(after: Str) -> (DecimalMark?, Str) {
  claim (result.0 is not none) == numerals.begins_with_dash(after)

  mark: DecimalMark = match after.bytes.first() {
    some('.') => :point
    some(',') => :comma
    else => return (none, after)
  }

  var rest: Str = strip_dash(after[1..]) else return (none, after)
  while strip_dash(rest) is some(shorter) { rest = shorter }
  (mark, rest)
}

fn strip_dash(text: Str) -> Str? { text.strip_prefix("-") else try text.strip_prefix("–") }

// Whether the text's digits are a whole amount with such a dash, whatever surrounds them.
pub fn has_dash_for_decimals(text: Str) -> Bool {
  parts = parts_of(text) else return false
  parts.mark_before_dash is some(mark) and is_whole(parts.number, mark)
}

// Whether an amount has a minus sign, brackets or CR. A dash for the decimals isn't a sign.
pub fn is_credit(amount: Str) -> Bool {
  parts = parts_of(amount) else return false
  if parts.before.is_empty() and parts.after.is_empty() { return false }
  (opening, _) = signs_and_word(parts.before)
  (closing, suffix) = signs_and_word(parts.after)
  opening == "-" or closing == "-" or closing == ")" or suffix.ends_with("cr")
}

// Whether the text is an amount or a zero, under either decimal mark.
pub fn is_number(text: Str) -> Bool {
  DecimalMark.all.any(mark => count_whole_digits(text, mark) is not none)
}

// Whether a number has a decimal mark, a sign or a currency, as an invoice's number wouldn't.
pub fn is_written_as_money(number: Str) -> Bool {
  unicode.trim(number) != unicode.trim_where(number, it => not it.is_digit())
    or DecimalMark.all.any(
      mark => number.has(mark.symbol) and count_whole_digits(number, mark) is not none
    )
}

fn count_in_number(number: Str, mark: DecimalMark) -> Size? {
  claim if result is some(count) { count == numerals.whole_digits(number, 0, mark) }
  claim if numerals.is_plain(number, mark) { result is not none }

  (whole, fraction) = number.cut(mark.symbol)
  if fraction is some(decimals) and not is_digits(decimals) { return none }
  if not is_whole(whole, mark) { return none }
  whole.bytes.count(byte => byte.is_digit())
}

fn is_whole(text: Str, mark: DecimalMark) -> Bool { is_digits(text) or is_grouped(text, mark) }

fn is_digits(text: Str) -> Bool {
  not text.is_empty() and text.bytes.all(byte => byte.is_digit())
}

fn is_grouped(whole: Str, mark: DecimalMark) -> Bool {
  claim if numerals.is_in_threes(whole, mark) { result }

  separators: List<Str> = [mark.other, " ", "\u{a0}", "\u{202f}", "\u{2009}", "'", "’"]
  separators.any(
    separator => whole.contains(separator) and are_thousands(whole.split_text(separator))
  )
}

// The groups are in threes, or as in India, in twos before the last three.
fn are_thousands(groups: [Str]) -> Bool {
  if groups.size < 2 or not groups.all(is_digits) { return false }
  (first, middle, last) = (groups[0], groups[1..groups.size - 1], groups[groups.size - 1])
  if first.starts_with("0") or last.size != 3 { return false }
  (first.size <= 3 and middle.all(group => group.size == 3))
    or (first.size <= 2 and middle.all(group => group.size == 2))
}

// Whether the text on each side of a number holds no more than a sign and a currency.
fn is_decoration(before: Str, after: Str) -> Bool {
  if before.is_empty() and after.is_empty() { return true }
  (opening, prefix) = signs_and_word(before)
  (closing, suffix) = signs_and_word(after)
  has_one_sign = match (opening[..], closing[..]) {
    ("", "") | ("+", "") | ("-", "") | ("", "-") | ("(", ")") => true
    else => false
  }

  // A ledger may mark a credit or a debit after the currency.
  unmarked = suffix.strip_suffix("cr") else suffix.trim_suffix("dr")
  has_one_sign and is_currency(prefix) and (is_currency(suffix) or is_currency(unmarked))
}

fn signs_and_word(text: Str) -> (Text, Text) {
  var signs = "", word = ""
  for letter in text.chars {
    match letter {
      '+' | '-' | '(' | ')' => signs.push_char(letter)
      '−' | '–' => signs.push('-')
      ' ' | '\t' | '\r' | '\u{a0}' | '\u{202f}' | '\u{2009}' | '\u{feff}' => continue
      else => word.push_char(unicode.lower_char(letter))
    }
  }

  (signs, word)
}

fn is_currency(word: Str) -> Bool {
  match word.char_list() {
    [] => true
    ['¢' | '￠'] => false  // Unicode calls these currencies, but 50¢ isn't 50.00.
    [symbol] if unicode.category(symbol).label == "Sc" => true
    else => currency_words.words().list().has(word)
  }
}
