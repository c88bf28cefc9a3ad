// How amounts and dates are written, on the page and in the server's messages.

// Groups the digits as is usual in India, as in 1,20,000.
pub fn number(n: Int) -> Text {
  digits = "{n.abs()}"
  var text = if n < 0 { "−" } else { "" }
  for i, digit in digits.bytes {
    left = digits.size - i
    if i > 0 and left >= 3 and left % 2 == 1 { text.add(",") }
    text.add("{Char(digit)}")
  }

  text
}

pub fn litres(n: Int) -> Text { "{number(n)} L" }

expect [0, 999, 1_000, 12_000, 120_000, -2_000_000].map(number)
  == ["0", "999", "1,000", "12,000", "1,20,000", "−20,00,000"]
