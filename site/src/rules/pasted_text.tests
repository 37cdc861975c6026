import ./samples { summary }

test "a list keeps its line numbers, whatever ends its lines" {
  ending = each("\n", "\r\n", "\r")
  expect summary("Amount\n1,200.50\n\n0.00\n \u{a0}\nn/a\n(7)\n".replace("\n", ending))
    == "1,200.50 7.00 zero@4 ?@1 ?@6"
}

test "a row that's copied by itself is a list" {
  expect summary("12\t0\t7.5") == "12.00 7.50 zero@2"
}
