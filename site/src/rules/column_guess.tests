import ./grid { split }
import ./samples { summary }

test "the amounts are found among a spreadsheet's columns" {
  expect summary("1001\t12.50\t3\n1002\t\t4\n1003\t9.00\t5") == "12.50 9.00 ?@2"
  expect summary("Nr;Betrag;MwSt\n1;1.200,00;19,0\n2;8,40;7,0") == "1,200.00 8.40 ?@1"
  expect summary("total,id\n45,1001\n7,1002") == "45.00 7.00 ?@1"
}

test "the tax and the balance aren't tested in place of the invoices" {
  expect summary("Supplier,Amount,VAT amount\nA,100.00,20.00\nB,250.00,50.00")
    == "100.00 250.00 ?@1"
  statement = """
    Date,Debit,Credit,Balance
    2026-01-01,100.00,,100.00
    2026-01-02,,40.00,60.00
    2026-01-03,250.00,,310.00
    """
  expect summary(statement) == "100.00 250.00 ?@1 ?@3"
  expect summary("Invoice,Balance\n1041,100.00\n1042,250.00") == "100.00 250.00 ?@1"
}

table Heading   | text: Str          | is_passed_over: Bool {
  vat           | "VAT"              | true
  vat_amount    | "vat_amount"       | true
  padded        | " (Tax) total "    | true
  balance       | "Balance"          | true
  total_balance | "Total BALANCE/£"  | true
  long          | "Total carried forward from the last period's balance" | true
  with_vat      | "Total with VAT"   | false
  pre_tax       | "Pre-tax total"    | false
  taxable       | "Taxable amount"   | false
  accented      | "Taxé (montant)"   | false
  rebalanced    | "Rebalanced total" | false
}

table Neighbor    | heading: Str | cell: Str     | holds_money: Bool {
  named           | "Amount"     | "100"         | true
  decimals        | "Debit"      | "100.00"      | true
  comma           | "Debit"      | "100,5"       | true
  signed          | "Debit"      | "-100"        | true
  currency        | "Debit"      | "100 €"       | true
  unnamed         | ""           | "100.00"      | true
  named_but_empty | "Amount"     | "n/a"         | false
  invoice         | "Invoice"    | "1041"        | false
  account         | "Account"    | "123 456 789" | false
  more_tax        | "Tax"        | "20.00"       | false
}

test "a tax or a balance is passed over just when another column holds money" {
  (heading, neighbor, is_first) = (each(Heading.all), each(Neighbor.all), each(true, false))

  // The column under `heading` has more amounts, so it's guessed unless it's passed over.
  pairs: List<(Str, Str)> = [
    (heading.text, neighbor.heading),
    ("20.00", neighbor.cell),
    ("50.00", ""),
  ]
  lines = pairs.map(((own, other)) => if is_first { "{own}\t{other}" } else { "{other}\t{own}" })
  grid = split("{lines[0]}\tNote\n{lines[1]}\t\n{lines[2]}\t", :tabs)
  (own_column, other_column) = if is_first { (0, 1) } else { (1, 0) }
  expect likely_column(grid)
    == if heading.is_passed_over and neighbor.holds_money { other_column } else { own_column }
}

test "whole amounts under Net can lose to a column that few rows fill, as README.md says" {
  expect summary("Supplier;Net;Discount\nAnn;100\nBo;250;1.50\nCy;70") == "1.50 ?@1 ?@2 ?@4"
}

// The second column is the tested one.
fn names_guess(headings: Str) -> Size? {
  likely_names_column(split("{headings}\na,5,b,c", :commas), tested: 1)
}

test names_guess {
  "Supplier,Amount,Vendor,Memo"     => some(0)
  "No,Amount,VENDOR_name,Payee"     => some(2)
  "No,Customer total,Memo,payee"    => some(3)
  "No,Amount,Name of the account as it's held by the customer," => some(2)
  "Suppliers,Amount,VendorName,Who" => none
  "1,2,3,4"                         => none
}
