import ./findings { Findings }

fn lines(habits: Habits, invoices: [Cents]) -> List<Text> {
  habits.apply(invoices).map(line => line.amount.written() + if line.is_touched { "*" } else { "" })
}

fn examine(habits: Habits) -> Findings {
  findings.examine(habits.apply(growth.grown_ledger()).map(line => line.amount))
}

test "a fee is added to each invoice, or billed 120 times" {
  expect lines(Habits { fee: Fee { dollars: 49, billing: :added } }, [1_50]) == ["50.50"]
  expect lines(Habits { fee: Fee { dollars: 49, billing: :separately } }, [1_50]).join(" ")
    == "1.50" + " 49.00*".repeat(120)
}

test "only orders from the limit up to twice it are cut" {
  expect lines(Habits { limit: 500 }, [499_99, 500_00, 999_99, 1000_00])
    == ["499.99", "499.99*", "495.00*", "1,000.00"]
}

test "the fee counts towards the limit, and the currency is changed last" {
  habits = Habits { currency: :yen, fee: Fee { dollars: 49, billing: :added }, limit: 500 }
  expect lines(habits, [1_00, 451_00]) == ["7,500.00", "74,998.50*"]
}

test "the law survives every currency" {
  found = examine(Habits { currency: each(Currency.all) })
  expect found.verdict == :follows and found.spikes.is_empty()
}

test "a separate fee is always found to be the cause of its spike" {
  dollars = each(1..=10) * 10 - 1
  [spike] = examine(Habits { fee: Fee { dollars, billing: :separately } }).spikes
    else panic("there should be one spike")
  expect spike.causes.map(cause => cause.amount.written()) == ["{dollars}.00"]
}
