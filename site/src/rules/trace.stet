// Follows a finding back to the rows that it counted, and to the name that has most of them.
import ./amount { Amount, Digit }
import ./findings
import ./ledger { Posting }
import ./names { Majority, Names }
import ./repeats { Repeat }
import ./spikes { Spike }

// A spike's cause and a line of Repeated values are both a `value`.
pub type Finding =
  | spike(Digit)
  | value(Amount)
  | crowd(digit: Digit, first_two_digits: Int)
  | small_repeats(Digit)

// The findings that explain a spike, in the order that its text gives them.
pub fn findings_within(spike: Spike) -> List<Finding> {
  var found = spike.causes.map(cause => Finding.value(cause.amount))
  if spike.crowd is some(crowd) { found.push(:crowd(spike.digit, crowd.first_two_digits)) }
  if not spike.together.is_empty() { found.push(:small_repeats(spike.digit)) }
  found
}

spec fn belongs(amount: Amount, finding: Finding, set_aside: [Amount], spikes: [Spike]) -> Bool {
  match finding {
    :value(value) => amount == value
    :spike(digit) => amount.first == digit and not set_aside.has(amount)
    :crowd(digit, first_two_digits) => amount.first == digit
      and amount.first_two_digits() == first_two_digits
      and not set_aside.has(amount)
      and spikes.first_where(it => it.digit == digit) is some(spike)
      and not spike.causes.any(cause => cause.amount == amount)
    :small_repeats(digit) => spikes.first_where(it => it.digit == digit) is some(spike)
      and spike.together.any(repeat => repeat.amount == amount)
  }
}

// Returns none if the finding has gone. `postings` includes those that are set aside.
pub fn rows_of(
  finding: Finding,
  postings: [Posting],
  set_aside: [Amount],
  spikes: [Spike],
) -> List<Posting>? {
  // Each row comes once, in pasted order, and belongs to the finding.
  claim if result is some(rows) and ledger.are_in_order(postings) { ledger.are_in_order(rows) }
  claim if result is some(rows) {
    rows == postings.filter(it => belongs(it.amount, finding, set_aside, spikes))
  }

  // A value has its rows for as long as it repeats, whatever is set aside or found.
  claim if finding is :value(amount) {
    (result is not none) == (postings.count(it => it.amount == amount) >= 2)
  }

  match finding {
    :value(amount) => {
      copies = postings.filter(it => it.amount == amount)
      if copies.size >= 2 { copies } else { none }
    }
    :spike(digit) => {
      if not spikes.any(it => it.digit == digit) { return none }
      postings.filter(it => it.amount.first == digit and not set_aside.has(it.amount))
    }
    :crowd(digit, first_two_digits) => {
      spike = try spikes.first_where(it => it.digit == digit)
      if spike.crowd?.first_two_digits != first_two_digits { return none }
      postings.filter(it => spike.is_in_crowd(it.amount) and not set_aside.has(it.amount))
    }
    :small_repeats(digit) => {
      spike = try spikes.first_where(it => it.digit == digit)
      if spike.together.is_empty() { return none }
      postings.filter(it => spike.together.any(repeat => repeat.amount == it.amount))
    }
  }
}

// A name that has over half of a finding's rows. The sizes count every name's rows.
pub data SingledOut { finding: Finding, most: Majority, finding_size: Size, tested_size: Size }

// Goes through the findings within `spike`, which has to be one of `spikes`.
pub fn single_out(
  spike: Spike,
  owners: Names,
  postings: [Posting],
  set_aside: [Amount],
  spikes: [Spike],
) -> List<SingledOut> {
  tested_rows = postings.filter(it => not set_aside.has(it.amount))
  findings_within(spike).filter_map(finding => {
    rows = rows_of(finding, postings, set_aside, spikes) else panic("the spike has it")
    most = try owners.majority(rows, tested_rows)
    SingledOut { finding, most, finding_size: rows.size, tested_size: tested_rows.size }
  })
}

// Every finding of a spike opens, with just as many rows as the spike's text says. It requires what
// `findings.examine` claims of its spikes.
pub proof fn rows_match_figures(
  postings: [Posting],
  set_aside: [Amount],
  spikes: [Spike],
  spike: Spike,
) {
  require spikes.any(it => identical(it, spike)) and spikes.all_distinct(it => it.digit)
  require findings.has_true_figures(spike, tested(postings, set_aside))
  claim rows_of(:spike(spike.digit), postings, set_aside, spikes)?.size == spike.count
  claim every cause in spike.causes {
    rows_of(:value(cause.amount), postings, set_aside, spikes)?.size == cause.count
  }

  claim if spike.crowd is some(crowd) {
    rows_of(:crowd(spike.digit, crowd.first_two_digits), postings, set_aside, spikes)?.size
      == crowd.count
  }

  claim if not spike.together.is_empty() {
    rows_of(:small_repeats(spike.digit), postings, set_aside, spikes)?.size
      == spike.together.sum(it => it.count)
  }

  prove spikes.first_where(it => it.digit == spike.digit) is some(found) and identical(found, spike)
  prove every cause in spike.causes {
    cause.count == postings.count(it => it.amount == cause.amount)
  } by {
    copies_stay(postings, set_aside, cause.amount)
  }

  prove every repeat in spike.together {
    repeat.count == postings.count(it => it.amount == repeat.amount)
  } by {
    copies_stay(postings, set_aside, repeat.amount)
  }

  copies_add_up(postings, spike.together)
  crowd_stays(postings, set_aside, spike)
}

proof fn crowd_stays(postings: [Posting], set_aside: [Amount], spike: Spike) {
  claim tested(postings, set_aside).count(amount => spike.is_in_crowd(amount))
    == postings.filter(it => spike.is_in_crowd(it.amount) and not set_aside.has(it.amount)).size
}

spec fn tested(postings: [Posting], set_aside: [Amount]) -> [Amount] {
  postings.map(it => it.amount).filter(it => not set_aside.has(it))
}

proof fn copies_stay(postings: [Posting], set_aside: [Amount], amount: Amount) {
  claim tested(postings, set_aside).count_of(amount)
    == if set_aside.has(amount) { 0 } else { postings.count(it => it.amount == amount) }
}

proof fn copies_add_up(postings: [Posting], repeats: [Repeat]) {
  require repeats.all_distinct(repeat => repeat.amount)
  require every repeat in repeats {
    repeat.count == postings.count(it => it.amount == repeat.amount)
  }

  claim postings.count(it => repeats.any(repeat => repeat.amount == it.amount))
    == repeats.sum(it => it.count)

  if repeats.size > 0 { copies_add_up(postings, repeats[..repeats.size - 1]) }
}
