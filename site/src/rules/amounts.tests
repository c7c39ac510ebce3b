test read_dollars {
  "450"                 => 450
  "$450"                => 450
  " 450 "               => 450
  "$ 450"               => 450
  "450.00"              => 450
  "430.99"              => 430
  "430.9"               => 430
  "$1,200"              => 1200
  "1,234,567.89"        => 1_234_567
  "0"                   => 0
  "9223372036854775807" => 9_223_372_036_854_775_807
}

const other_texts: List<Text> = [
  "", "$", "abc", "45o", "-450", "+450", "450$", "$$450", "4 50", "4e2", "450.", ".99", "1.200",
  "450.0.0", "450.-1", "4,50", "1,2000", "1234,567", ",450", "450,", "1,,200", "1.200,50",
  "9223372036854775808",
]

test "other text isn't an amount" {
  expect other_texts.filter(text => read_dollars(text) is not none) == []
}

type Cents = Int where 0 <= it <= 99

test "an amount reads as its dollars, in any mix of the forms" (
  dollars: Size,
  cents: Cents?,
  has_sign: Bool,
  has_commas: Bool,
  spaces: (Bool, Bool),
) {
  var text = if has_commas { dollars.with_commas() } else { "{dollars}" }
  if cents is some(it) { text = "{text}.{it.zero_pad(2)}" }
  if has_sign { text = "${text}" }
  if spaces.0 { text = " {text}" }
  if spaces.1 { text = "{text}  " }
  expect read_dollars(text) == dollars
}
