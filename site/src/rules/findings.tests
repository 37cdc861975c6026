import ./samples { amount, copies, even }

fn causes(spike: Spike) -> List<Text> {
  spike.causes.map(cause => "{cause.amount.written()} × {cause.count}")
}

test "an amount is a repeat however it's written" {
  found = examine(["7", "49", "5", "$49.00", "7.0", "(49)", "490"].map(text => amount(text)))
  expect found.repeats
    == [Repeat { amount: amount("49"), count: 3 }, Repeat { amount: amount("7"), count: 2 }]
}

test "evenly grown amounts have no spikes" { expect examine(even(1000)).spikes.is_empty() }

test "each spike names the repeats under its own digit, and the largest spike is first" {
  fees = copies("750", 100) + copies("49", 150) + copies("4000", 40) + copies("45", 6)
  [four, seven] = examine(even(1000) + fees).spikes else panic("there should be two spikes")
  expect four.digit == 4 and causes(four) == ["49.00 × 150", "4,000.00 × 40"]
  expect seven.digit == 7 and causes(seven) == ["750.00 × 100"]
  expect four.crowd is none and seven.crowd is none

  // 96 of the even amounts begin with 4, and 9.691% of 1,296 is 125.6.
  expect four.count == 96 + 196 and four.expected.to_fixed(1) == "125.6"
  expect four.share_explained().to_fixed(2) == "1.13"
}

test "different amounts just under a limit are a crowd, and no repeat is blamed" {
  trimmed = List.filled_by(120, i => amount("49{i % 10}.{(i / 2).zero_pad(2)}"))
  [spike] = examine(even(1000) + trimmed + copies("41", 3)).spikes else panic("there should be one")
  expect spike.causes.is_empty()
  expect spike.crowd?.first_two_digits == 49 and spike.crowd?.count == 120 + 8
}

test "a spike is pointed out even where the list as a whole is close" {
  found = examine(even(5000) + copies("89", 150))
  expect found.verdict == :follows and found.spikes.map(spike => spike.digit) == [8]
}

test "repeats are counted without a verdict, but nothing is called a spike" {
  found = examine(even(100) + copies("49", 150))
  expect found.verdict == :too_few and found.spikes.is_empty() and found.repeats.size == 1
}
