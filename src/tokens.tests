fn lexemes(source: Str) -> List<Lexeme> { tokenize(source).map(token => token.lexeme) }

fn refusal(source: Str) -> Text {
  _ = tokenize(source) catch e { return e.describe("q", source) }
  "accepted"
}

test "each kind of token" {
  expect lexemes("paid `order.paid` $id # a comment\n<= 1m30s true") == [
    :word("paid"),
    :quoted_name("order.paid"),
    :variable("id"),
    :symbol("<="),
    :length(90_000_000_000),
    :literal(:bool(true)),
    :end,
  ]
  expect lexemes("-1.50") == [:literal(:number(Number.parse("-1.5") else panic("a number"))), :end]
  expect lexemes(`"a#\"\u00e9\\"`) == [:literal(:text("a#\"é\\")), :end]
  expect lexemes("\u{feff}") == [:end]
}

test "a mistake is shown in its line" {
  expect refusal("a\n\tb = c") == "q:2:4: write == to compare\n   b = c\n     ^"
}

test "what isn't a token" {
  expect refusal("a ;").starts_with("q:1:3: unexpected character")
  expect refusal("$ a").starts_with("q:1:1: expected a variable's name")
  expect refusal(each("-5s", "5x", "1.")).starts_with("q:1:1: expected a number, or a length")
  expect refusal("\"a\nb\"").starts_with("q:1:1: this text has no closing quote")
  expect refusal(`"\q"`).starts_with("q:1:1: this text isn't a valid JSON string")
  expect refusal("`a\n`").starts_with("q:1:1: this name has no closing backtick")
}
