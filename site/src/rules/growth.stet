// Invoices that grow by repeated percentages. They're counted in whole cents, as real ones are.
import ./amount { Amount }
import ./reading

pub type Cents = Int where it >= 1

// A made-up invoice is written out and read back, just as a pasted one is.
pub fn as_amount(cents: Cents) -> Amount {
  reading.amount_of("{cents / 100}.{(cents % 100).zero_pad(2)}") else panic("it isn't zero")
}

// It's rounded to the nearest cent, and never falls to nothing.
pub fn changed(cents: Cents, percent: Int) -> Cents { max((cents * (100 + percent) + 50) / 100, 1) }

pub type Rate = Int where 2 <= it <= 30

// The amount in each year, from 100.00 until it has gone three times round the wheel.
pub fn yearly_amounts(rate: Rate) -> List<Amount> {
  var amounts = List<Amount>(), cents: Cents = 100_00
  while cents < 100_000_00 {
    amounts.push(as_amount(cents))
    cents = changed(cents, rate)
  }

  amounts
}
