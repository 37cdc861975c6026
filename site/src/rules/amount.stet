// An amount is kept as the digits that were written. It never passes through a float on the way to
// its first digit, so 0.99999999999999999999 begins with 9 and not with 1.

pub type Digit = Int where 1 <= it <= 9

// The size of an amount that isn't zero, in scientific notation: 4,950.00 has the power 3, the
// first digit 4 and the rest "95". The rest never ends in a zero, so equal amounts have equal
// fields, and comparing the fields in order compares the amounts.
pub data Amount { power: Int, first: Digit, rest: List<u8> }
pub Amount is Ordered

pub fn Amount.first_two_digits(self) -> Int { @first * 10 + (@rest.first()?.to_digit(10) else 0) }

// The base-ten logarithm. It's rounded, so it's only for drawing and for describing a range.
pub fn Amount.log10(self) -> F64 {
  leading = "{@first}.{@rest.first_items(14).utf8_lossy()}0".to_float()
    else panic("an amount holds only digits")
  F64(@power) + leading.log10()
}

// Writes every digit, with commas between the thousands and at least two decimals.
pub fn Amount.written(self) -> Text {
  digits = "{@first}{@rest.utf8_lossy()}"
  if @power < 0 {
    return "0." + ("0".repeat(-@power - 1) + digits).pad_end(2, '0')
  }

  whole_size = @power + 1
  padded = digits.pad_end(whole_size + 2, '0')
  "{padded[..whole_size].with_commas()}.{padded[whole_size..]}"
}
