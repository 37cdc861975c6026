// The twenty amounts that the reader makes up. They're kept as text, so that they can be saved.
import ./amount { Amount }
import ./reading

pub const wanted = 20

// These are the sort that people do make up: shy of round numbers, and fond of middling digits.
const stand_ins = """
  487.50 652.10 3,480 75.25 529.99 8,340 46.80 715 264.35 5,870
  93.40 1,375 638.20 4,215 57.65 782.45 345.90 6,120 869.75 2,750
  """

pub table Refusal | message: Str {
  unreadable      | "That doesn't read as an amount. Try something like 482.50."
  zero            | "Zero has no first digit. Try any other amount."
  out_of_range    | "Keep it like an invoice: at least 0.01, and under a billion."
}

pub fn read(text: Str) -> Amount {
  with_point = reading.read(text, :point)
  found = match if with_point is :unreadable { reading.read(text, :comma) } else { with_point } {
    :amount(amount) => amount
    :zero => fail Refusal.zero
    :unreadable => fail Refusal.unreadable
  }

  if not (-2 <= found.power <= 8) { fail Refusal.out_of_range }
  found
}

// What was saved may have been changed by hand, so it's checked as if it had been typed.
pub fn restore(texts: [Text]) -> List<Amount> {
  claim result.size <= 20

  var amounts = List<Amount>()
  for text in texts {
    amounts.push(read(text) catch _ { continue })
  }

  amounts.truncate(wanted)
  amounts
}

pub fn written(amounts: [Amount]) -> List<Text> { amounts.map(amount => amount.written()) }

pub fn filled_up(amounts: [Amount]) -> List<Amount> {
  restore(written(amounts) + stand_ins.words().list().map(word => Text(word)))
}
