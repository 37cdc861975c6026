// `place` says where the line is sorted to.
data Line { amount: u8, is_corrected: Bool, place: u8 }

test "a list that's sorted, with under half of its lines corrected, is the same list" (
  first: Line,
  later: List<Line>,
  added: List<u8>,
) {
  lines = [first, first] + later
  ending = each("\n", "\r\n", "\n\n")
  var corrections_left = (lines.size - 1) / 2, changed = List<(u8, Text)>()
  for line in lines {
    is_corrected = line.is_corrected and corrections_left > 0
    if is_corrected { corrections_left -= 1 }
    changed.push((line.place, "{if is_corrected { "Bolt" } else { "Acme" }},{line.amount}"))
  }

  for place in added { changed.push((place, "Cole,{place}")) }
  before = lines.map(line => "Acme,{line.amount}").join(ending)
  after = changed.sorted_by(it => it.0).map(it => it.1).join("\n")
  for change in Change.all {
    expect is_same_list(before, after, change) and is_same_list(after, before, change)
  }
}

test "lists that begin and end differently are the same just if they share over half" {
  (shared, own, others) = (each(0..=6), each(2..=5), each(2..=5))
  ending = each("\n", "\n\n\n")
  middle = List.filled_by(shared, i => "Acme,{i}")
  one = [Text("a")] + middle + List.filled_by(own - 1, i => "{i}a")
  other = [Text("b")] + middle.reversed() + List.filled_by(others - 1, i => "{i}b")
  expect is_same_list(one.join(ending), other.join(ending), each(Change.all))
    == (shared > min(own, others))
}
