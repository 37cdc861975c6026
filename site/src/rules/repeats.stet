// Finds the amounts that appear more than once, however each was written.
import ./amount { Amount }

pub data Repeat { amount: Amount, count: Int }

// The most frequent comes first.
pub fn find(amounts: [Amount]) -> List<Repeat> {
  claim every repeat in result { repeat.count == amounts.count_of(repeat.amount) >= 2 }
  claim every amount in amounts {
    if amounts.count_of(amount) >= 2 {
      any repeat in result { repeat.amount == amount }
    }
  }

  // No value is listed twice.
  claim every later in 0..result.size {
    every earlier in 0..later { result[earlier].amount != result[later].amount }
  }

  claim every i in 1..result.size { result[i - 1].count >= result[i].count }

  var repeats = List<Repeat>()
  for amount, count in count_each(amounts) {
    if count >= 2 { repeats.push(Repeat { amount, count }) }
  }

  repeats.sort_by(repeat => -repeat.count)
  repeats
}

fn count_each(amounts: [Amount]) -> Map<Amount, Int> {
  claim every amount: Amount { (result.get(amount) else 0) == amounts.count_of(amount) }

  var counts = Map<Amount, Int>()
  for amount in amounts { counts.get_or_insert(amount, 0) += 1 }
  counts
}
