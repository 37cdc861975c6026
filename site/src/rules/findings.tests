import ./samples { amount, copies, even, with_counts }

fn causes(spike: Spike) -> List<Text> {
  spike.causes.map(cause => "{cause.amount.written()} × {cause.count}")
}

test "an amount is a repeat however it's written" {
  found = examine(["7", "49", "5", "$49.00", "7.0", "(49)", "490"].map(text => amount(text)))
  expect found.repeats
    == [Repeat { amount: amount("49"), count: 3 }, Repeat { amount: amount("7"), count: 2 }]
}

test "evenly grown amounts have no spikes" { expect examine(even(1000)).spikes.is_empty() }

test "each spike names the repeats under its own digit, and the largest spike is first" {
  fees = copies("750", 100) + copies("49", 150) + copies("4000", 40) + copies("45", 6)
  [four, seven] = examine(even(1000) + fees).spikes else panic("there should be two spikes")
  expect four.digit == 4 and causes(four) == ["49.00 × 150", "4,000.00 × 40"]
  expect seven.digit == 7 and causes(seven) == ["750.00 × 100"]
  expect four.crowd is none and seven.crowd is none

  // 96 of the even amounts begin with 4, and 9.691% of 1,296 is 125.6.
  expect four.count == 96 + 196 and four.expected.to_fixed(1) == "125.6"
  expect four.share_explained(four.causes).to_fixed(2) == "1.13"
}

test "different amounts just under a limit are a crowd, and no repeat is blamed" {
  trimmed = List.filled_by(120, i => amount("49{i % 10}.{(i / 2).zero_pad(2)}"))
  [spike] = examine(even(1000) + trimmed + copies("41", 3)).spikes else panic("there should be one")
  expect spike.causes.is_empty()
  expect spike.crowd?.first_two_digits == 49 and spike.crowd?.count == 120 + 8
}

test "a spike is pointed out even where the list as a whole is close" {
  found = examine(even(5000) + copies("89", 150))
  expect found.verdict == :follows and found.spikes.map(spike => spike.digit) == [8]
}

test "repeats are counted without a verdict, but nothing is called a spike" {
  found = examine(even(100) + copies("49", 150))
  expect found.verdict == :too_few and found.spikes.is_empty() and found.repeats.size == 1
}

fn spike_digits(amounts: [Amount]) -> List<Digit> {
  examine(amounts).spikes.map(spike => spike.digit)
}

// A list in which `fours` of the amounts begin with 4. The rest are shared as the law shares them,
// and none of them repeats.
fn with_fours(fours: Int, total: Int) -> List<Amount> {
  var counts = [301, 176, 125, 0, 79, 67, 58, 51, 46].map(share => share * (total - fours) / 903)
  counts[3] = fours
  counts[0] += total - counts.sum()
  with_counts(counts)
}

// The figures in these tests were worked out separately.
test "a spike is over 3 standard deviations above the law" {
  expect spike_digits(with_fours(69, total: 506)) == []   // 2.9999
  expect spike_digits(with_fours(74, total: 549)) == [4]  // 3.0002
}

test "a spike is at least a point above the law" {
  // The law expects 969.1, and both are over 3.3 standard deviations above that.
  expect spike_digits(with_fours(1069, total: 10_000)) == []
  expect spike_digits(with_fours(1070, total: 10_000)) == [4]
}

// The causes that are named when `fours` amounts begin with 4, among them these repeated ones.
fn causes_among(repeated: [Amount], fours: Int, total: Int) -> List<Text> {
  others = with_fours(fours - repeated.size, total: total - repeated.size)
  [spike] = examine(others + repeated).spikes else panic("there should be one spike")
  causes(spike)
}

test "a cause has at least five copies" {
  // The excess is 30.9, so four would be over a tenth of it.
  expect causes_among(copies("41", 4) + copies("49", 5), fours: 60, total: 300) == ["49.00 × 5"]
}

test "a cause makes up at least a tenth of the excess" {
  // The law expects 96.9, so the excess is 99.1 and then 100.1.
  expect causes_among(copies("49", 10), fours: 196, total: 1000) == ["49.00 × 10"]
  expect causes_among(copies("49", 10), fours: 197, total: 1000) == []
}

test "of four values that qualify, the three most frequent are named" {
  repeated = copies("41", 20) + copies("42", 23) + copies("43", 21) + copies("44", 22)
  expect causes_among(repeated, fours: 196, total: 1000)
    == ["42.00 × 23", "44.00 × 22", "43.00 × 21"]
}

test "a larger spike comes first even if its digit is higher" {
  expect spike_digits(even(1000) + copies("49", 100) + copies("750", 150)) == [7, 4]
}

test "a crowd makes up at least half of the excess" {
  (crowded, is_crowd) = each((43, false), (44, true))

  // The other 4s have 15 that begin with 49, and the law expects 8.8. Half of the excess is 49.5.
  under_limit = List.filled_by(crowded, i => amount("499.{i.zero_pad(2)}"))
  others = with_fours(196 - crowded, total: 1000 - crowded)
  [spike] = examine(others + under_limit).spikes else panic("there should be one spike")
  expect (spike.crowd is not none) == is_crowd
}

// How many values are named together when the 4s have an excess of 99.1, and repeat so many times.
fn named_together(counts: [Int]) -> Int {
  var amounts = with_fours(196 - counts.sum(), total: 1000 - counts.sum())
  for i, count in counts { amounts.append(copies("4{i % 10}{i}", count)) }
  [spike] = examine(amounts).spikes else panic("there should be one spike")
  spike.together.size
}

test "repeats are named together if they explain over half, and the causes don't" {
  expect named_together([8, 8, 8, 8, 8, 8, 8, 4]) == 0
  expect named_together([9, 8, 8, 8, 8, 8, 8, 4]) == 7
  expect named_together([50, 5]) == 2
  expect named_together([51, 5]) == 0
  expect named_together(List.filled(21, 5)) == 20
}
