import ./grid { Span, split }
import ./samples { summary }

test "the numbers in a well-formed CSV file's memos aren't amounts" {
  expect summary("Amount,Memo\n10.00,Goods\n20.00,\"Pays invoices\n1041\n1042, 1043\"\n50.00,Goods")
    == "10.00 20.00 50.00 ?@1"
  expect summary("Amount,Address\n10.00,Leeds\n50.00,\"Acme\n12, High St\"\n30.00,York")
    == "10.00 50.00 30.00 ?@1"
}

test "a quoted comma doesn't lose its row's amount" {
  supplier = each(`","`, `", Leeds,"`)
  expect summary("Supplier,Amount\nAcme,10.00\n{supplier},20.00\nCole,50.00")
    == "10.00 20.00 50.00 ?@1"
}

test "two stray quotes do join lines if they happen to make well-formed CSV" {
  expect summary("Item,Amount\n\"Acme,10\nBolt,20\nPipe 5\",30") == "30.00 ?@1"
  expect summary("Amount;Item\n10;\"Acme\n20;Pipe 5\"") == "10.00 ?@1"
  expect summary("Item,Amount,Note\nAcme,10,\"\nBolt,20,\nCole,25,\nPipe 5\",30,")
    == "10.00 20.00 25.00 30.00 ?@1"
}

test "a flaw on any row keeps a text from being well-formed, but a blank row doesn't" {
  (last, is_joined) = each(("", true), (" ", true), (",,", true), ("End", false), (`3",1`, false))
  between = "Nut,5\n".repeat(each(0, 300))
  text = "Item,Amount\n\"Acme,10\nBolt,20\nPipe 5\",30\n{between}{last}\nNut,5"
  expect split(text, :commas).long_rows().has(Span { line: 2, last_line: 4 }) == is_joined
}

test "ditto marks stay ditto marks in well-formed CSV" {
  expect summary("Supplier,Amount\nAcme,10.00\n\",20.00\nBo,30.00\n\",40.00\nCole,50.00")
    == "10.00 20.00 30.00 40.00 50.00 ?@1"
  expect summary("Day,Who,Amount\nMon,Bo,1\n\",Cy,2\n\",\",3\nTue,\",4")
    == "1.00 2.00 3.00 4.00 ?@1"
  expect summary("Amount,Memo\n1,\"Pays\n1041, 1042\"\n2,\"\n3,\"") == "1.00 2.00 3.00 ?@1"
}
