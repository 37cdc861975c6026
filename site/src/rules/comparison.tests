import ./amount { Amount }
import ./findings { examine }
import ./samples { copies, even, three_laps, with_counts }
import ./wording
import ./selection
import ./repeats

// What's said when these values are set aside from these amounts.
fn said(amounts: [Amount], aside: List<Text>) -> Text? {
  chosen = aside.map(text => samples.amount(text))
  left = selection.select(amounts, repeats.find(amounts), chosen).tested
  compare(examine(amounts), examine(left)).map(wording.comparison_sentences)
}

fn three_laps_of_amounts() -> List<Amount> { three_laps().map(line => samples.amount(line)) }

test "the spikes that have gone are named in rising order" {
  amounts = three_laps_of_amounts() + copies("850", 80) + copies("59", 132) + copies("35", 100)
  expect said(amounts, ["850", "59", "35"])
    == "Setting aside 312 of the 1,212 takes the mean absolute deviation from 0.0428 to 0.0013. "
      + "It removes the spikes at 3, 5 and 8."
}

test "a spike that a larger one hid is uncovered" {
  expect said(three_laps_of_amounts() + copies("59", 400) + copies("850", 40), ["59"])
    == "Setting aside 400 of the 1,340 takes the mean absolute deviation from 0.0639 to 0.0094. "
      + "It removes the spike at 5. It uncovers the spike at 8."
}

test "spikes can be uncovered where none is removed" {
  fives = copies("59", 400) + copies("55", 100)
  amounts = three_laps_of_amounts() + fives + copies("950", 50) + copies("850", 50)
  expect (said(amounts, ["59"]) else "").cut_text(". ").1 == "It uncovers the spikes at 8 and 9."
}

test "the words are the same when the deviation rises, and a spike that stays isn't named" {
  expect said(three_laps_of_amounts() + copies("59", 132) + copies("12", 20), ["12"])
    == "Setting aside 20 of the 1,052 takes the mean absolute deviation from 0.0255 to 0.0263."
}

test "neither deviation is rounded onto the wrong side of its limit" {
  counts = [1627, 834, 572, 541, 471, 320, 243, 273, 119]  // 0.012028
  expect (said(with_counts(counts) + copies("59", 1000), ["59"]) else "").contains(" to 0.01203.")
  fewer = [1627, 834, 572, 541, 371, 320, 243, 273, 119]
  expect (said(with_counts(fewer) + copies("59", 100), ["59"]) else "").contains(" from 0.01203 ")
}

test "there's no comparison if nothing is set aside" {
  expect said(three_laps_of_amounts() + copies("59", 132), []) is none
  expect said(three_laps_of_amounts() + copies("59", 1), ["59"]) is none
  expect said([], []) is none
}

test "there's no comparison unless both lists get a verdict" {
  narrow = List.filled_by(400, i => samples.amount("{100 + i}"))
  (left, value, count, verdicts) = each(
    (even(300), "59", 100, "differs follows"),
    (even(299), "59", 100, "differs too_few"),
    (even(100), "59", 100, "too_few too_few"),
    (even(0), "59", 300, "too_narrow too_few"),
    (narrow, "59000", 100, "differs too_narrow"),
    (even(300), "59", 6000, "too_narrow follows"),
  )
  whole = left + copies(value, count)
  expect "{examine(whole).verdict.name} {examine(left).verdict.name}" == verdicts
  expect (said(whole, [value]) is none) == verdicts.contains("too_")
}
