import sim

fn read_back(text: Str, mark: DecimalMark = :point) -> Text {
  match read(text, mark) {
    :amount(found) => found.written()
    :zero => "zero"
    :unreadable => "unreadable"
  }
}

test "signs, currencies and separators don't change an amount" {
  text = each(
    "1234.5",
    "1,234.50",
    "$1,234.50",
    "-$1,234.50",
    "$-1,234.50",
    "(1,234.50)",
    "$ (1,234.50)",
    "1,234.50-",
    "−1 234.50",
    "+1'234.5",
    "USD 1234.500",
    "1234.50 eur",
    "1234.50 IDR",
    "1,234.50 CR",
    "001234.5",
    "Rs. 1,234.50",
    "₹1,234.50",
    "US$1,234.50",
    "  1234.50\r",
    "1\u{a0}234.50\u{a0}€",
  )
  expect read(text, :point) == :amount(Amount { power: 3, first: 1, rest: "2345".bytes })
}

test "the decimal mark decides an amount's size" {
  expect read_back("1.234,50 €", :comma) == "1,234.50"
  expect read_back("1,234", :point) == "1,234.00"
  expect read_back("1,234", :comma) == "1.234"
  expect read_back("1.234,50", :point) == "unreadable"
  expect read_back("12,34,567.00") == "1,234,567.00"
}

test "leading zeros are passed over" {
  expect read_back("0.07") == "0.07"
  expect read_back("$.5") == "0.50"
  expect read_back("-0.00305") == "0.00305"
}

test "a point is the currency's only straight after its letters" {
  expect read_back(each("Rs.50", "kr. 50", "50 Fr.")) == "50.00"
  expect read_back(each("Rs .50", "Fr -.50", "kr (.50)", "Rs. .50", "USD.50")) == "0.50"
  expect read_back(each("-.50", "Rs .50", "Fr -.50", "kr (.50)", "Rs .50,25"), :comma)
    == "unreadable"
  expect read_back("Rs .500.00") == "unreadable"
  expect read_back("Fr.50.-") == "50.00" and read_back("Fr .50,-", :comma) == "unreadable"
}

test "amounts that a float would round are read exactly" {
  expect amount_of("0.99999999999999999999")?.first == 9
  expect amount_of("2999999999999999999999999")?.first == 2
  expect amount_of("7" + "0".repeat(400))?.power == 400
  expect amount_of("0." + "0".repeat(400) + "3")?.power == -401
  expect amount_of("9007199254740993") != amount_of("9007199254740992")
}

test "a zero has no first digit" {
  expect read_back(each("0", "0.00", "-0", "$0.00", "(0.00)", "000", ".0")) == "zero"
}

test "dates, references and typos are unreadable" {
  text = each(
    "",
    "-",
    "$",
    "n/a",
    "Amount",
    "2026-12-31",
    "31/12/2026",
    "31.12.2026",
    "INV-1042",
    "12a",
    "1O0",
    "1,23",
    "1,2345",
    "0,123",
    "1234,567",
    "1,234 567",
    "123,45,678",
    "1,2345,678",
    "1.2.3",
    "12 34",
    "(12",
    "--12",
    "15%",
    "5k",
    "1.2E+05",
    "NaN",
    "１23",
    "#REF!",
    ".5.5",
  )
  expect read_back(text) == "unreadable"
}

test "cents aren't read as dollars" {
  expect read_back(each("50¢", "¢50", "(50 ¢)", "$.50¢", "0¢", "50￠"), each(DecimalMark.all))
    == "unreadable"
}

fn in_cents(cents: u32) -> Text {
  "{Int(cents / 100).with_commas()}.{Int(cents % 100).zero_pad(2)}"
}

test "any sum of cents reads back as it was written" (cents: u32) {
  expect read_back(in_cents(cents)) == if cents == 0 { "zero" } else { in_cents(cents) }
}

// What a ledger may put around a number. The number goes at the "#".
const surrounds: List<Text> = [
  "#", "-#", "+#", "−#", "–#", "#-", "(#)", "$#", "-£#", "($#)", "# €", "(# €)", "¥ #", "USD #",
  "# chf", "R$ #", "Rs. #", "# kr.", "# zł", "# CR", "# dr", "# EUR CR", " #\t",
]

const thousands_separators: List<Text> = ["", " ", "\u{a0}", "\u{202f}", "\u{2009}", "'", "’"]

type Decimals = Int where 0 <= it <= 6

test "every notation gives the same amount" (units: u32, decimals: Decimals, mark: DecimalMark) {
  (symbol, other) = if mark is :point { (".", ",") } else { (",", ".") }
  scale = 10.pow(decimals)
  whole =
    (Int(units) / scale).with_commas().replace(",", sim.one_of(thousands_separators + [other]))
  fraction = if decimals == 0 { "" } else { "{symbol}{(Int(units) % scale).zero_pad(decimals)}" }
  text = sim.one_of(surrounds).replace("#", whole + fraction)

  digits = "{units}"
  expect read(text, mark)
    == if units == 0 {
      :zero
    } else {
      :amount(Amount {
        power: digits.size - decimals - 1,
        first: Int(digits[0]) - '0',
        rest: digits[1..].trim_end_chars("0").bytes,
      })
    }
}

test "a dash for the decimals is a whole amount, whichever mark is chosen" (units: u32) {
  (symbol, other) = each((".", ","), (",", "."))
  (dash, chosen) = (each("-", "–", "--", "––", "-–-"), each(DecimalMark.all))
  whole = Int(units).with_commas().replace(",", sim.one_of(thousands_separators + [other]))
  surround = sim.one_of(surrounds)
  expect read_back(surround.replace("#", "{whole}{symbol}{dash}"), chosen)
    == if units == 0 { "zero" } else { "{Int(units).with_commas()}.00" }

  // It can't have decimals as well.
  for number in ["{whole}{symbol}50", "{whole}{other}50", " {symbol}50", " {other}50"] {
    expect read_back(surround.replace("#", "{number}{symbol}{dash}"), chosen) == "unreadable"
  }
}

test "a minus sign, brackets or CR make a credit, and a dash for the decimals doesn't" {
  credits: List<Text> = ["-#", "−#", "–#", "#-", "(#)", "-£#", "($#)", "(# €)", "# CR", "# EUR CR"]
  surround = each(surrounds)
  number = each("50", "1,200.50", ".5", "50.-", "1.200,–", "50.--", "20,––", "7.–--")

  // A hyphen straight after a dash for the decimals is one more of those.
  joins_dashes = surround == "#-" and (number.ends_with("-") or number.ends_with("–"))
  expect notation.is_credit(surround.replace("#", number))
    == (credits.has(surround) and not joins_dashes)
}

test "a dash that isn't in the row after the mark is still a minus sign" {
  text = each("50 Fr.-", "50.- -", "50.-- -", "50.-- Fr.-", "50.-−")
  expect read_back(text) == "50.00" and notation.is_credit(text)
  expect read_back(each("50--", "50.00--", "50 Fr.--", "50. --", ".--")) == "unreadable"
}

test "a credit may be marked twice, or beside its currency" {
  expect notation.is_credit(each("-50 CR", "(50) cr", "+50Cr", "-50 DR", "$-50", "Rs. -.50"))
  expect not notation.is_credit(each("50 kr", "50 IDR", "CZK 50", "Fr.50.-", "50,- €"))
}

test "a cent sign makes any entry unreadable, wherever it stands" (cents: u32, mark: DecimalMark) {
  letters = sim.one_of(surrounds).replace("#", sim.one_of(["{cents}", in_cents(cents)])).char_list()
  for at in 0..=letters.size {
    var pieces = letters.map(letter => "{letter}")
    pieces.insert(at, sim.one_of([Text("¢"), "￠"]))
    expect read_back(pieces.join(""), mark) == "unreadable"
  }
}

test "amounts compare as their numbers do" (a: u32, b: u32) {
  (some(left), some(right)) = (amount_of(in_cents(a)), amount_of(in_cents(b))) else return
  expect (left < right) == (a < b)
  expect (left == right) == (a == b)
  expect left.log10().is_near((F64(a) / 100.0).log10(), 0.000001)
  expect "{left.first_two_digits()}" == "{a}0"[..2]
}

test "no text makes the reader panic" (text: Text, mark: DecimalMark) {
  _ = read_back(text, mark)
  _ = read_back("{text}1{text}", mark)
}
