test "reads the ways that people and programs write numbers" {
  (text, plain) = each(
    ("120", "120"),
    ("+007", "7"),
    ("-3.50", "-3.50"),
    ("-.25", "-0.25"),
    ("5.", "5"),
    ("-0", "0"),
    ("1.5e-05", "0.000015"),
    ("1.25E+3", "1250"),
    ("123456789012345678901234567890.1", "123456789012345678901234567890.1"),
  )
  expect parse(text)?.decimal() == plain
}

test "refuses anything else" {
  expect parse(each("", ".", "-", ".-5", "1.2.3", "1,200", "1 200", "NaN", "inf", "0x10")) is none
  expect parse(each("e5", "1e", "1e1.5", "1e2E3", "1e1000", "1e-1000")) is none
}

test "the largest exponents are read" {
  expect parse("1e999") == Number { digits: power_of_ten(999), places: 0 }
  expect parse("1e-999") == Number { digits: Integer.from_int(1), places: 999 }
}

test "a number may have any number of digits" {
  text = "7".repeat(6000) + "." + "3".repeat(6000)
  expect parse(text)?.decimal() == text
}

test "what's written reads back the same" (digits: Int, places: u8) {
  written = Number { digits: Integer.from_int(digits), places }
  expect parse(written.decimal()) == written
}

expect parse("-1.5")?.scaled(3) == Integer.from_int(-1500)
expect parse("0.125")?.rounded(2) == parse("0.13")
expect parse("0.125")?.rounded(4) == parse("0.1250")
