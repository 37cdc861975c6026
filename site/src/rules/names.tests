import ./samples { posted }
import ./total

// `name` is the same for two spellings just when they're one name.
table Spelling | text: Str        | name: Int | shown: Str {
  acme         | "Acme"           | 1         | "Acme"
  loud         | "ACME "          | 1         | "ACME"
  padded       | "\u{a0} acme"    | 1         | "acme"
  limited      | "Acme Ltd"       | 2         | "Acme Ltd"
  gapped       | "Acme  Ltd"      | 3         | "Acme  Ltd"
  accented     | "Müller Straße"  | 4         | "Müller Straße"
  capitals     | "MÜLLER STRASSE" | 4         | "MÜLLER STRASSE"
  plain        | "Muller Straße"  | 5         | "Muller Straße"
  empty        | ""               | 6         | ""
  spaces       | "  "             | 6         | ""
}

// A row with a zero has a name, but isn't among the finding's rows.
test "names are counted and totaled as a plain model does it" (drawn: List<(Spelling, i8)>) {
  names = Names(drawn.map(((spelling, _)) => Text(spelling.text)))
  listed = drawn.filter(((_, units)) => units != 0)
  var model = List<(Text, Int, Text)>()
  for at, (spelling, _) in listed {
    if listed[..at].any(it => it.0.name == spelling.name) { continue }
    own = listed.filter(it => it.0.name == spelling.name)
    earliest = drawn.filter(it => it.0.name == spelling.name)[0].0
    row = (Text(earliest.shown), own.size, "{own.sum(it => Int(it.1)).with_commas()}.00")
    model.insert(model.count(it => it.1 >= own.size), row)
  }

  shares = names.shares(posted(drawn.map(((_, units)) => "{units}")))
  expect shares.map(it => (names.name_of(it) else "", it.rows.size, total.net(it.rows).written()))
    == model
}
