// The values that fields hold, and how they compare.
import json

pub table Kind | noun: Str {
  text         | "text"
  number       | "a number"
  bool         | "a bool"
}

pub type Value = text(Text) | number(Number) | bool(Bool)

pub fn Value.kind(self) -> Kind {
  match self {
    :text(_) => :text
    :number(_) => :number
    :bool(_) => :bool
  }
}

pub fn Value.json(self) -> Text {
  match self {
    :text(text) => json.quote(text)
    :number(number) => number.json()
    :bool(truth) => "{truth}"
  }
}

// A number becomes the text that a variable would print for it, and a text that's exactly a JSON
// number becomes that number. Anything else gives none.
pub fn Value.converted(self) -> Value? {
  match self {
    :number(number) => :text(number.json())
    :text(text) => :number(try Number.parse(text))
    :bool(_) => none
  }
}

// An exact number of any size, so that two long ids are never rounded to the same float. Each value
// has one spelling, which lets `==` and hashing treat 1.50 and 15e-1 as equal.
pub type Number { spelling: Text }

// Returns none unless the text is a JSON number whose exponent has at most 15 digits.
pub fn Number.parse(text: Str) -> Number? {
  _ = try json.Number.of(text)
  spelling = json.normalize(text) catch _ { return none }
  _ = try compare_spellings(spelling, "1")
  Number { spelling }
}

// This covers a 128-bit id, which has to be printed in full for anyone to find it in a log.
const max_plain_digits = 40

// The spelling of a large number is like -1.25e+21, with one digit before the point.
fn Number.json(self) -> Text {
  (mantissa, some(power)) = @spelling.cut_text("e+") else return @spelling
  exponent = power.to_int() else panic("an exponent has at most 15 digits")
  if exponent >= max_plain_digits { return @spelling }

  (lead, fraction) = mantissa.cut('.')
  digits = (fraction else "").pad_end(exponent, '0')
  point = if digits.size > exponent { "." } else { "" }
  "{lead}{digits[..exponent]}{point}{digits[exponent..]}"
}

// The result is negative if this number is the lesser, and 0 if they're equal.
pub fn Number.compare(self, other: Number) -> Int? { compare_spellings(@spelling, other.spelling) }

fn compare_spellings(left: Str, right: Str) -> Int? {
  if left.to_int() is some(a) and right.to_int() is some(b) { return order_of(a, b) }
  (try json.Number.of(left)).compare(try json.Number.of(right))
}

fn order_of<T: Ordered>(left: T, right: T) -> Int {
  if left < right { -1 } else if right < left { 1 } else { 0 }
}

pub table Operator | symbol: Str {
  equal            | "=="
  not_equal        | "!="
  at_most          | "<="
  at_least         | ">="
  less             | "<"
  greater          | ">"
  contains         | "contains"
}

// Whether the operator has a meaning for two values of this kind.
pub table applies_to(operator: Operator, kind: Kind) -> Bool {
  :equal or :not_equal | _       => true
  _                    | :text   => true
  :contains            | _       => false
  _                    | :number => true
  _                    | :bool   => false
}

pub fn compare(left: Value, operator: Operator, right: Value) -> Bool {
  require left.kind() == right.kind(), applies_to(operator, left.kind())

  match operator {
    :equal => left == right
    :not_equal => left != right
    :at_most => order(left, right) <= 0
    :at_least => order(left, right) >= 0
    :less => order(left, right) < 0
    :greater => order(left, right) > 0
    :contains => left is :text(whole) and right is :text(part) and whole.contains(part)
  }
}

fn order(left: Value, right: Value) -> Int {
  if left is :text(a) and right is :text(b) { return order_of(a, b) }
  if left is :number(a) and right is :number(b) {
    return a.compare(b) else panic("a Number can be compared")
  }

  panic("only two texts or two numbers have an order")
}
