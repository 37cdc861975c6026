// Three innocent habits of a business, and what each does to a ledger of grown invoices.
import ./amount { Amount }
import ./growth { Cents }

// The rates are round figures for the lesson, and not today's.
pub table Currency | symbol: Str | label: Str | per_100_dollars: Int {
  dollars          | "$"         | "Dollars"  | 100
  euros            | "€"         | "Euros"    | 92
  pounds           | "£"         | "Pounds"   | 79
  yen              | "¥"         | "Yen"      | 15_000
  rupees           | "₹"         | "Rupees"   | 8_300
  reais            | "R$"        | "Reais"    | 540
}

// Ten offices each pay it in every month of a year.
pub const fee_lines = 120

pub table Billing | label: Str {
  separately      | "as its own invoice"
  added           | "on top of each invoice"
}

pub type Dollars = Int where 1 <= it <= 10_000
pub data Fee { dollars: Dollars, billing: Billing }
pub data Habits { currency: Currency = :dollars, fee: Fee? = none, limit: Dollars? = none }

// A line is touched if it's a fee, or if it was cut to fit under the limit.
pub data Line { amount: Amount, is_touched: Bool }

// The fee and the limit are in dollars, and the books are converted last.
pub fn Habits.apply(self, invoices: [Cents]) -> List<Line> {
  var lines = List<Line>()
  for index, billed in with_fee(invoices, @fee) {
    paid = if @limit is some(limit) { trimmed(billed, limit) } else { billed }
    lines.push(Line {
      amount: growth.as_amount(converted(paid, @currency)),
      is_touched: paid != billed or index >= invoices.size,
    })
  }

  lines
}

fn with_fee(invoices: [Cents], fee: Fee?) -> List<Cents> {
  Fee { dollars, billing } = fee else return invoices.list()
  match billing {
    :separately => invoices.list() + List.filled(fee_lines, Cents(dollars * 100))
    :added => invoices.map(cents => Cents(cents + dollars * 100))
  }
}

// An order that's less than twice the limit is cut down until it just fits. A larger one is worth
// waiting for a signature.
fn trimmed(cents: Cents, limit: Dollars) -> Cents {
  claim if limit * 100 <= cents < limit * 200 {
    limit * 99 <= result < limit * 100
  } else {
    result == cents
  }

  if cents < limit * 100 or cents >= limit * 200 { return cents }

  // The order's odd cents decide how far under it lands, so that few land on the same amount.
  limit * 100 - 1 - cents % limit
}

fn converted(cents: Cents, currency: Currency) -> Cents {
  max((cents * currency.per_100_dollars + 50) / 100, 1)
}

// How far round the wheel a change from dollars turns every invoice.
pub fn Currency.laps(self) -> F64 { (F64(@per_100_dollars) / 100.0).log10() }
