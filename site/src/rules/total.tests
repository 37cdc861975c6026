import ./samples { posted }

fn net_of(lines: List<Text>) -> Text { net(posted(lines)).written() }

test net_of {
  []                           => "0.00"
  ["8250.00", "-8250"]         => "0.00"
  ["999.99", "0.01"]           => "1,000.00"
  ["-999.99", "(0.01)"]        => "-1,000.00"
  ["0.001", "-1000"]           => "-999.999"
  ["0.005", "0.005"]           => "0.01"
  ["0.0004", "0.0007 CR"]      => "-0.0003"
  ["50.-", "-50 CR", "50.00-"] => "-50.00"
}

test "a total is exact at any length" {
  (nines, tiny) = ("9".repeat(6000), "0.{"0".repeat(5999)}1")
  expect net_of(["{nines}.{nines}", tiny]) == "1{",000".repeat(2000)}.00"
  expect net_of([tiny, "-1"]) == "-0.{nines}"
}

type Decimals = Int where 0 <= it <= 4

test "a total agrees with a sum of whole numbers" (terms: List<(i32, Decimals)>) {
  lines = terms.map(((units, decimals)) => {
    digits = Int(units).abs().zero_pad(decimals + 1)
    point = digits.size - decimals
    "{if units < 0 { "-" } else { "" }}{digits[..point]}.{digits[point..]}0"
  })

  sum = terms.sum(((units, decimals)) => Int(units) * 10.pow(4 - decimals))
  fraction = (sum.abs() % 10_000).zero_pad(4).trim_end_chars("0").pad_end(2, '0')
  expect net_of(lines)
    == "{if sum < 0 { "-" } else { "" }}{(sum.abs() / 10_000).with_commas()}.{fraction}"
}
