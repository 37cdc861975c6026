import ./amount { Amount }
import ./grid { split }
import ./layout_guess { likely_layout }
import ./reading { amount_of }
import ./samples { summary }

test "a row that's split in the wrong place is unreadable, and isn't misread" {
  expect summary("Who,Amount\nAnn,5\nUnit 4,7,900\nBo,6,") == "5.00 ?@1 ?@3 ?@4"
  expect summary("Who,Amount\nAnn,1,200.50\nBo,3,400.00\nCy,8") == "8.00 ?@1 ?@2 ?@3"
  expect summary("Who,Amount\n\"Ann,5\nBo,6") == "5.00 6.00 ?@1"
}

test "a row with too many cells is unreadable, even if they're all digits" {
  expect summary("Boxes,Amount\n1,5\n2,300,400") == "5.00 ?@1 ?@3"
}

test "an unquoted comma isn't hidden by an empty cell at the end of its row" {
  expect summary("Who,Amount,Note\nAnn,1,200.50,\nBo,45.00,") == "45.00 ?@1 ?@2"
  expect summary("Who,Boxes,Amount,Note\nHill, A,5,700,\nBo,1,80,") == "80.00 ?@1 ?@2"
  expect summary("Who,Debit,Credit\nAnn,1,200.50,\nBo,,45.00\nCy,,46.00") == "45.00 46.00 ?@1 ?@2"
}

test "nor is it hidden where rows leave off their empty cells, or have no headings" {
  expect summary("Who,Amount,Note\nAnn,1,200.50\nBo,45.00\nCy,8.00\nDi,9.00,paid\nEd,7.00")
    == "45.00 8.00 9.00 7.00 ?@1 ?@2"
  expect summary("Ann,1,200.50\nBo,3,400.00\nCy,8.00") == "8.00 ?@1 ?@2"
}

test "a separator that ends most rows is no sign of a split, and a tab never is" {
  expect summary("Who,Amount\nAnn,5,\nBo,6,\nCy,1,200,") == "5.00 6.00 ?@1 ?@4"
  expect summary("Who, Town, Amount\nAnn, Hull, 5,\nBo, York, 6,") == "5.00 6.00 ?@1"
  expect summary("Boxes,Amount\n5,700.00,\n2,30.00,\n1,4500.00,") == "700.00 30.00 4,500.00 ?@1"
  expect summary("Who;Boxes;Amount;Note\nHill; Bo;5;700;\nCy;1;80;") == "80.00 ?@1 ?@2"
  expect summary("Who\tAmount\nAnn\t5\nBo\t6\t\t") == "5.00 6.00 ?@1"
}

// How an export ends a row whose last cell, a note, is empty.
type Ending = empty_note | extra_separator | left_off | left_off_without_headings

data Invoice { is_surname_first: Bool, boxes: u8, cents: u32, is_paid: Bool }

test "with nothing quoted, a row gives its own amount or is unreadable" (
  drawn: List<Invoice>,
  ending: Ending,
) {
  // Two rows have no commas to be misled by. With none, a ledger could be read either way.
  plain = Invoice { is_surname_first: false, boxes: 2, cents: 45_00, is_paid: false }
  var lines = List<Text>(), expected = List<Amount?>()
  if ending != :left_off_without_headings {
    lines.push("Who,Boxes,Amount,Note")
    expected.push(none)
  }

  for invoice in drawn.first_items(50) + [plain, plain] {
    who = if invoice.is_surname_first { "Hill, A" } else { "Acme" }
    amount = "{Int(invoice.cents / 100).with_commas()}.{Int(invoice.cents % 100).zero_pad(2)}"
    note = if invoice.is_paid { "paid" } else { "" }
    end = match ending {
      :empty_note => ",{note}"
      :extra_separator => ",{note},"
      :left_off | :left_off_without_headings => ""
    }

    lines.push("{who},{invoice.boxes},{amount}{end}")
    is_intact = not who.has(',') and not amount.has(',')
    expected.push(if is_intact { amount_of(amount) } else { none })
  }

  expect split(lines.join("\n"), :commas).entries(2).map(entry => amount_of(entry.text)) == expected
}

// Some rows in a run, and how many cells each has after its amount.
data Run { length: u8, later_cells: LaterCells }
type LaterCells = Int where 0 <= it <= 3

test "with tabs or semicolons, a row that's no longer than the headings gives its own amount" (
  first: Run,
  later: List<Run>,
  mark: notation.DecimalMark,
) {
  (separator, place, heading) = (each("\t", ";"), each(0, 1), each<Text>("Amount", "Net"))
  headings = List.filled(place, Text("Who")) + [heading, "Note", "Due", "Code"]
  notes: List<Text> = ["paid, in part", "", "A7"]
  var lines = [headings.join(separator)].list(), expected = List<Text>()

  // At least one row has a separator. With none, the paste is a plain list.
  for run in [first] + later.first_items(3) + [Run { length: 1, later_cells: 1 }] {
    for _ in 0..run.length {
      cells = ["{lines.size}{Char(mark.symbol)}25"] + notes[..run.later_cells]
      expected.push("{lines.size.with_commas()}.25")
      lines.push((List.filled(place, Text("Acme")) + cells).join(separator))
    }
  }

  text = lines.join("\n")
  expect summary(text) == "{expected.join(" ")} ?@1"
  expect split(text, likely_layout(text)).short_headings() == headings
}
