// Made-up lists to try, for a reader who has no ledger to hand.
import random
import time
import ./growth { Cents }

pub table Example | label: Str {
  suppliers       | "A year of supplier invoices"
  sales           | "Sales, in euros"
  taxis           | "Taxi fares"
  petty_cash      | "A month of petty cash"
}

pub fn Example.pasted(self) -> Text {
  lines = match self {
    :suppliers => supplier_lines()
    :sales => grown(400_00, seed: 2).map(cents => in_euros(cents))
    :taxis => taxi_lines()
    :petty_cash => grown(8_00, seed: 3).first_items(40).map(cents => written(cents))
  }

  lines.join("\n")
}

fn grown(start: Cents, seed: Int) -> List<Cents> {
  growth.scatter([start], seed)[growth.last_round]
}

fn written(cents: Cents) -> Text { growth.as_amount(cents).written() }

fn in_euros(cents: Cents) -> Text { written(cents).replace(",", " ").replace(".", ",") + " €" }

const suppliers: List<Text> = [
  "Alder Freight", "Birchwood Timber", "Corvid Print", "Dunmore Steel", "Elm Catering",
  "Fenwick Tools", "Garnet Packaging", "Holt Electrical",
]

// The rows are spread evenly over a year. Tabs would push their amounts out of sight in the box.
fn supplier_lines() -> List<Text> {
  amounts = supplier_amounts()
  new_year = time.Date.parse("2026-01-01") else panic("it's a date")
  var rng = random.new(5), lines: List<Text> = ["Date;Invoice;Supplier;Amount"]
  for index, amount in amounts {
    date = new_year.plus_days(index * 365 / amounts.size) else panic("it's in the same year")
    supplier = match amount {
      "59.00" if rng.below(10) > 0 => "Cloudbooks"
      "850.00" => "Spotless Cleaning"
      else => suppliers[rng.below(suppliers.size)]
    }

    lines.push("{date};INV-{1001 + index};{supplier};{amount}")
  }

  lines
}

// A software license and a cleaning contract are hidden among grown invoices and the usual litter.
fn supplier_amounts() -> List<Text> {
  var lines = grown(250_00, seed: 4).map(cents => written(cents))
  for (text, count) in [("59.00", 132), ("850.00", 52), ("0.00", 7), ("(120.00)", 3), ("VOID", 2)] {
    lines.append(List.filled(count, Text(text)))
  }

  lines.append(["1,2O4.50", "31/12/2026"])
  var rng = random.new(1)
  rng.shuffle(edit lines)
  lines
}

fn taxi_lines() -> List<Text> {
  var rng = random.new(1)
  List.filled_by(600, _ => (4.0 + 19.0 * (0.45 * rng.normal()).exp()).to_fixed(2))
}
