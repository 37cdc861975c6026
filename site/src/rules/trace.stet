// Follows a finding back to the rows that it counted.
import ./amount { Amount, Digit }
import ./ledger { Posting }
import ./spikes { Spike }

// A spike's cause and a line of Repeated values are both a `value`.
pub type Finding =
  | spike(Digit)
  | value(Amount)
  | crowd(digit: Digit, first_two_digits: Int)
  | small_repeats(Digit)

// The findings that explain a spike, in the order that its text gives them.
pub fn findings_within(spike: Spike) -> List<Finding> {
  var found = spike.causes.map(cause => Finding.value(cause.amount))
  if spike.crowd is some(crowd) { found.push(:crowd(spike.digit, crowd.first_two_digits)) }
  if not spike.together.is_empty() { found.push(:small_repeats(spike.digit)) }
  found
}

// Returns none if the finding has gone. `postings` includes those that are set aside.
pub fn rows_of(
  finding: Finding,
  postings: [Posting],
  set_aside: [Amount],
  spikes: [Spike],
) -> List<Posting>? {
  match finding {
    :value(amount) => {
      copies = postings.filter(it => it.amount == amount)
      if copies.size >= 2 { copies } else { none }
    }
    :spike(digit) => {
      if not spikes.any(it => it.digit == digit) { return none }
      postings.filter(it => it.amount.first == digit and not set_aside.has(it.amount))
    }
    :crowd(digit, first_two_digits) => {
      spike = try spikes.first_where(it => it.digit == digit)
      if spike.crowd?.first_two_digits != first_two_digits { return none }
      postings.filter(it => spike.is_in_crowd(it.amount) and not set_aside.has(it.amount))
    }
    :small_repeats(digit) => {
      spike = try spikes.first_where(it => it.digit == digit)
      if spike.together.is_empty() { return none }
      postings.filter(it => spike.together.any(repeat => repeat.amount == it.amount))
    }
  }
}
