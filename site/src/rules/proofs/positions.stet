// Why only the first digit that's dropped matters to rounding.
part of positions

// However many digits come after `cut`, they're worth less than one in the place before it.
proof fn tail_is_small(digits: [u8], cut: Int) {
  require 0 <= cut <= digits.size and digits.all(c => c.is_digit())

  spec place = pow10(digits.size - cut)
  claim 0 <= value_of_digits(digits, 10) - value_of_digits(digits[..cut], 10) * place < place

  if cut < digits.size { tail_is_small(digits[..digits.size - 1], cut) }
}
