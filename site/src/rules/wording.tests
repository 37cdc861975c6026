import ./findings { examine }
import ./samples { copies, even, with_counts }

fn explained(found: Findings) -> List<Text> {
  found.spikes.map(spike => "{spike_title(spike)} {spike_cause(spike)}")
}

test "a spike is put down to its repeats only as far as they go" {
  expect explained(examine(even(1000) + copies("49", 150))) == [
    "246 begin with 4, where about 111 would be expected. 49.00 appears 150 times, which explains all of the excess.",
  ]

  others = with_counts([0, 0, 0, 100])
  expect explained(examine(even(1000) + others + copies("49", 150)))[0]
    .ends_with("explains most of the excess.")
  expect explained(examine(even(1000) + others + copies("49", 30)))[0]
    .ends_with("explains part of the excess.")
  expect explained(examine(even(1000) + others))[0]
    .ends_with("No single repeated value explains it.")
}

test "repeats explain most of an excess past a half, and all of it only when they cover it" {
  // One copy would be no repeat, so it doesn't count towards the excess of 100.
  (count, extent) = each((51, "part"), (52, "most"), (100, "most"), (101, "all"))
  causes = [Repeat { amount: samples.amount("49"), count }]
  spike = Spike { digit: 4, count: 200, expected: 100.0, causes, crowd: none }
  expect spike_cause(spike).ends_with("explains {extent} of the excess.")
}

type Few = Int where 0 <= it <= 30

test "repeats that make most of a spike are always named, singly or together" (
  drawn: List<Few>,
  prices: Few,
  copies_of_each: Few,
  singles: u8,
) {
  counts = List.filled(prices, Int(copies_of_each)) + drawn.first_items(5).map(count => count * 3)
  var amounts = even(1000) + with_counts([0, 0, 0, Int(singles)]) + copies("17", 30)
  for i, count in counts { amounts.append(copies("4{i % 10}{i}.007", count)) }
  spike = examine(amounts).spikes.first_where(it => it.digit == 4) else return

  // 96 of the even amounts begin with 4.
  excess = F64(96 + Int(singles) + counts.sum()) - F64(amounts.size) * 1.25.log10()
  top = counts.filter(count => count >= 5).sorted().reversed().first_items(20).list()
  named = top.filter(count => F64(count) >= excess / 10.0).first_items(3).list()
  (by_named, by_top) = (F64(named.sum() - named.size), F64(top.sum() - top.size))
  added = spike_cause(spike).cut_text(". Together, ").1
  if spike.crowd is none and by_named <= excess / 2.0 and by_top > excess / 2.0 {
    extent = if by_top >= excess { "all" } else { "most" }
    expect added
      == "{top.size} repeated values appear {top.sum()} times, which explains {extent} of the excess."
  } else {
    expect added is none
  }
}

test "a crowd is described by its first two digits" {
  trimmed = List.filled_by(120, i => samples.amount("49{i % 10}.{(i / 2).zero_pad(2)}"))
  expect explained(examine(even(1000) + trimmed))[0]
    .contains("There's a crowd of 128 that begin with 49, against about 10 expected.")
}

test "the statistics are given with their limits" {
  found = examine(with_counts([250, 180, 120, 160, 80, 60, 60, 50, 40]))
  expect statistics(found)
    == "Mean absolute deviation 0.0155 (close is up to 0.012). Chi-square 51.6 (chance seldom goes past 20.09)."
}

test "a figure that's just beside its limit isn't rounded onto the wrong side" {
  mismatch = examine(with_counts([1627, 834, 572, 541, 471, 320, 243, 273, 119]))  // 0.012028
  expect (statistics(mismatch) else "").starts_with("Mean absolute deviation 0.01203 ")
  by_chance = examine(with_counts([182, 78, 63, 57, 42, 25, 16, 20, 17]))  // 20.0863
  expect (statistics(by_chance) else "").contains("Chi-square 20.09 ")
}

fn figure_after(label: Str, said: Str) -> F64 {
  (said.cut_text(label).1 else "").cut(' ').0.to_float() else panic("{said} has no {label}")
}

test "the figures as they're printed lead to the verdict that's given" {
  // Each list is at a limit. Moving a few amounts from one digit to another takes it to each side.
  var counts =
    each([1626, 835, 572, 541, 471, 320, 243, 273, 119], [182, 78, 63, 57, 42, 25, 16, 20, 17])
  (from, moved) = (each(1..9), each(-1..=1))
  counts[from] -= moved
  counts[from - 1] += moved
  found = examine(with_counts(counts))
  said = statistics(found) else panic("there should be a verdict")
  is_far = figure_after("deviation ", said) > figure_after("up to ", said.replace(")", " "))
  is_unlikely = figure_after("Chi-square ", said) > figure_after("past ", said.replace(")", " "))
  expect found.verdict
    == if not is_far { :follows } else if is_unlikely { :differs } else { :within_chance }
}

test "no verdict accuses anyone" {
  judged = each(Verdict.all)
  word = each("fraud", "proof", "prove", "fake", "fabricat", "manipulat", "suspicious")
  said = "{headline(judged)} {advice(judged)}".replace("A mismatch is not proof of fraud.", "")
  expect not said.lower_ascii().contains(word)
}

test "a range that just falls short isn't rounded up to the limit" {
  [_, range] = checks(examine([samples.amount("10"), samples.amount("999.99")]))
    else panic("there are two checks")
  expect not range.is_met and range.detail.contains("from 10.00 to 999.99, a factor of 99.9.")
}

type Copies = Int where 0 <= it <= 200

test "there's a verdict just when both checks are shown as met" (groups: List<(u16, Copies)>) {
  found = examine(groups.first_items(5).flat_map(((size, count)) => copies("{size}.5", count)))
  expect checks(found).all(check => check.is_met) == not found.verdict.is_withheld()
}
