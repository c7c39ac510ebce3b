// Reads an amount of money as people write it.
import unicode

// The whole dollars in text such as "450", "$1,200" or "430.99".
pub fn read_dollars(text: Str) -> Int? {
  amount = unicode.trim(text)
  (whole, cents) = unicode.trim(amount.strip_prefix("$") else amount).cut('.')

  // "1.200" and "4,50" are how some people write 1,200 and 4.50, so neither is guessed at.
  if cents is some(digits) and (digits.size > 2 or digits.bytes.parse_digits(10) is none) {
    return none
  }

  groups = whole.split(',').list()
  is_in_thousands = 1 <= groups[0].size <= 3 and groups[1..].all(it => it.size == 3)
  if groups.size > 1 and not is_in_thousands { return none }
  groups.join("").bytes.parse_digits(10)
}
