fn number(text: Str) -> Value { :number(Number.parse(text) else panic("not a number")) }

test "numbers are equal by value, and never rounded" {
  expect number("1.50") == number("15e-1")
  expect number("-0") == number("0")
  expect number("9007199254740993") != number("9007199254740992")
  expect number("1.50").json() == "1.5"
}

test "other texts aren't numbers" {
  expect Number.parse(each("", "1.", "+1", "01", "\"1\"", "1 ", "1e9999999999999999")) is none
}

test "each operator agrees with the order of a list of numbers" {
  rising = ["-1e30", "-10", "-9.5", "0", "1e-30", "2", "10", "9223372036854775808", "1e400"]
  for i, a in rising {
    for j, b in rising {
      expect compare(number(a), :equal, number(b)) == (i == j)
      expect compare(number(a), :not_equal, number(b)) == (i != j)
      expect compare(number(a), :less, number(b)) == (i < j)
      expect compare(number(a), :at_most, number(b)) == (i <= j)
      expect compare(number(a), :greater, number(b)) == (i > j)
      expect compare(number(a), :at_least, number(b)) == (i >= j)
    }
  }
}

test "texts compare by their bytes" {
  expect compare(:text("10"), :less, :text("9"))
  expect compare(:text("Z"), :less, :text("a"))
  expect compare(:text("timed out"), :contains, :text("out"))
  expect not compare(:text("out"), :contains, :text("timed out"))
}

// Puts the point after the first `whole` of these digits, with no exponent.
fn written_out(digits: Str, whole: Int) -> Text {
  if whole <= 0 { return "0.{"0".repeat(-whole)}{digits}" }
  if whole >= digits.size { return digits + "0".repeat(whole - digits.size) }
  "{digits[..whole]}.{digits[whole..]}"
}

test "only a small fraction, or a number with over 40 digits before its point, has an exponent" {
  sign = each("", "-")
  for size in 1..=45 {
    digits = "10203456789".repeat(5)[..size - 1] + "7"
    for whole in -10..=45 {
      plain = sign + written_out(digits, whole)
      exponent = "e{if whole > 0 { "+" } else { "" }}{whole - 1}"
      expected = if -6 < whole <= 40 { plain } else { sign + written_out(digits, 1) + exponent }
      expect number(plain).json() == expected
      expect number("{sign}0.{digits}00E{whole}").json() == expected
    }
  }
}
