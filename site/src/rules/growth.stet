// Invoices that grow by repeated percentages. They're counted in whole cents, as real ones are.
import random
import ./amount { Amount }
import ./reading

// The ceiling is far above any invoice here. It's what keeps a percentage from overflowing.
const most_cents = 10_000_000_000_000_000

pub type Cents = Int where 1 <= it <= most_cents

// A made-up invoice is written out and read back, just as a pasted one is.
pub fn as_amount(cents: Cents) -> Amount {
  reading.amount_of("{cents / 100}.{(cents % 100).zero_pad(2)}") else panic("it isn't zero")
}

pub fn as_cents(amount: Amount) -> Cents {
  10.0.pow(amount.log10() + 2.0).round().to_int_clamped(1, most_cents)
}

// It's rounded to the nearest cent, and never falls to nothing.
pub fn changed(cents: Cents, percent: Int) -> Cents {
  ((cents * (100 + percent) + 50) / 100).clamp(1, most_cents)
}

// Below this, rounding to cents can keep invoices from spreading evenly.
const least_even_start: Cents = 50

pub fn is_tiny(amount: Amount) -> Bool { amount < as_amount(least_even_start) }

pub type Rate = Int where 2 <= it <= 30

// The amount in each year, from 100.00 until it has gone three times round the wheel.
pub fn yearly_amounts(rate: Rate) -> List<Amount> {
  var amounts = List<Amount>(), cents: Cents = 100_00
  while cents < 100_000_00 {
    amounts.push(as_amount(cents))
    cents = changed(cents, rate)
  }

  amounts
}

pub const invoice_count = 1000
pub const last_round = 60
pub const largest_fall = 40
pub const largest_rise = 50

// It begins with the digit that should end up the rarest.
pub const usual_start: Cents = 95_00

// This seed lands closer to the law than most, so that what disturbs it later is easy to see.
pub const usual_seed = 27

// Returns a thousand invoices as they stand after each round, from round 0. They begin as copies of
// `starts`, and in each round every one of them changes by a random percentage of its own.
pub fn scatter(starts: [Cents], seed: Int) -> List<List<Cents>> {
  require not starts.is_empty()

  var rng = random.new(seed)
  var rounds: List<List<Cents>> = [List.filled_by(invoice_count, i => starts[i % starts.size])]
  for round in 0..last_round {
    rounds.push(
      rounds[round].map(cents => changed(cents, rng.between(-largest_fall, largest_rise)))
    )
  }

  rounds
}

// The thousand invoices that the page goes on to experiment with.
pub fn grown_ledger() -> List<Cents> { scatter([usual_start], usual_seed)[last_round] }
