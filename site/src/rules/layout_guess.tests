import ./samples { summary }

test "commas inside amounts aren't taken for columns" {
  expect summary("1,200\n3,400,000\n56") == "1,200.00 3,400,000.00 56.00"
  expect summary("Betrag, EUR\n1.200,50\n12,5\n1.200") == "1,200.50 12.50 1,200.00 ?@1"
  expect summary("\"1,200\"\n\"3,400.10\"") == "1,200.00 3,400.10"
  expect summary("1,200, 45.50; 7") == "1,200.00 45.50 7.00"
}

test "an amount with an unknown currency is unreadable, and isn't split at its comma" {
  expect summary("XOF 1,200.50\nXOF 3,400.00") == "?@1 ?@2"
  expect summary("Ann,200.50\nBo,400.00") == "200.50 400.00"
}

test "whole amounts may have a dash for their decimals" {
  expect summary("Fr. 1'200.–\n50.-\n12.50.-\n50¢\n$ -") == "1,200.00 50.00 ?@3 ?@4 ?@5"
  expect summary("Wer;Betrag\nAnn;50,-\nBo;1.200,-") == "50.00 1,200.00 ?@1"
}

test "a comma before such a dash doesn't make columns, but one before a minus sign does" {
  expect summary("50,-\n1.200,-\n7,25") == "50.00 1,200.00 7.25"
  expect summary("1001,-50.00\n1002,-$7.25") == "50.00 7.25"
  expect summary("7,100.50,-\n8,250,-") == "100.50 250.00"
}

test "a list stays a list, however many of its amounts have dashes" (drawn: List<(u16, Bool)>) {
  (symbol, other) = each((".", ","), (",", "."))
  (dash, surround) = (each("-", "–", "--", "–––"), each("#", "€ #", "# kr", "(#)", `"#"`))
  var lines = List<Text>(), expected = List<Text>()
  for (units, is_whole) in drawn {
    whole = (Int(units) + 1).with_commas()
    decimals = if is_whole { dash } else { "25" }
    lines.push(surround.replace("#", "{whole.replace(",", other)}{symbol}{decimals}"))
    expected.push(if is_whole { "{whole}.00" } else { "{whole}.25" })
  }

  expect likely_layout(lines.join("\n")) == :list
  expect summary(lines.join("\n")) == expected.join(" ")
}

test "a list stays a list if only its title, or only one of its lines, has a separator" {
  text = each("Purchases|Q4\n5\n6\n7", "Purchases|Q4\n5\n6\n7\nRun by|Ann", "Amount\n5\n6|7\n8")
  expect likely_layout(text.replace("|", each("\t", ";"))) == :list
}

test "headings make columns even under a title, or with a year in one of them" {
  expect summary("Sales\nid,total\n1,250.00\n2,300.00\n3,45.00") == "250.00 300.00 45.00 ?@1 ?@2"
  expect summary("id,total 2026\n1,250.00\n2,300.00\n3,45.00") == "250.00 300.00 45.00 ?@1"
}

test "a CSV file's memos don't decide its layout" {
  memo = each("\"Pays\n1041\n1042\n1043\"", "Pays;1041", "Pays\t1041")
  expect summary("Amount,Memo\n10.00,{memo}\n20.00,{memo}") == "10.00 20.00 ?@1"
}

test "CSV is known beneath many titles, or with another separator in its headings" {
  text = each(
    "Report\n".repeat(19) + "Amount,Memo\n10.00,Goods",
    "Amount,Memo; notes\n10.00,Nuts; bolts",
    "Amount,\"Memo; notes\"\n10.00,\"Pays;1041;1042\"",
    "Amount, Memo\n10.00, Nuts; bolts\n20.00, Pins; nails",
  )
  expect likely_layout(text) == :commas
}

test "another layout isn't taken for CSV because its commas happen to line up" {
  expect summary("Nr;Betrag, EUR\n1;12,50\n2;7,25") == "12.50 7.25 ?@1"
  expect summary("Purchases, Q4\nAnn;12,50\nBo;7,25") == "12.50 7.25 ?@1"
  expect summary("Who\tAmount\nHill, A\t10\nBo\t1,200.50") == "10.00 1,200.50 ?@1"
  expect summary("Hill, A\t10\nLee, B\t20") == "10.00 20.00"
  expect summary("(1,200)\n3,400") == "1,200.00 3,400.00"
  expect summary("Who;Amount,XOF\nAnn;XOF 1,200") == "?@1 ?@2"
  expect likely_layout("Who\tAmount\nHill, A\tn/a\nLee, B\tn/a") == :tabs
}
