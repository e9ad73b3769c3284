// Splits a query file into tokens.
import json
import printf
import scan
import time
import ./clock { Length }
import ./values { Number, Value }

// Why a query file was refused, and the byte offset of the place to look.
pub data Refusal { offset: Size, message: Text }

// Gives the file's name, the line and the column, and then shows the place.
pub fn Refusal.describe(self, file_name: Str, source: Str) -> Text {
  position = scan.position(source, @offset)
  line = source.lines().get(position.line - 1) else ""  // There's no line after a last newline.
  heading =
    printf.replace_control_chars("{file_name}:{position.line}:{position.column}: {@message}")
  excerpt = printf.replace_control_chars(line.replace("\t", " "))
  "{heading}\n  {excerpt}\n  {" ".repeat(position.column - 1)}^"
}

pub type Lexeme =
  | word(Text)         // No word is reserved: a keyword is one only where the grammar expects it.
  | quoted_name(Text)  // A name in backticks, which is never a keyword.
  | variable(Text)
  | literal(Value)
  | length(Length)
  | symbol(Text)
  | end

pub data Token { offset: Size, lexeme: Lexeme }

const name_bytes = ascii_set_where(c => c is 'a'..='z' | 'A'..='Z' | '0'..='9' | '_')
const amount_bytes = ascii_set_where(c => c is 'a'..='z' | 'A'..='Z' | '0'..='9' | '.' | '+' | '-')
const symbols: [Str] = ["==", "!=", "<=", ">=", "<", ">", "\{", "}", "(", ")", ",", ":", ".", "?"]

// The last token is always `:end`.
pub fn tokenize(source: Str) -> List<Token> {
  var input = scan.new(source, scan.Comments { line: "#" }), tokens = List<Token>()
  _ = input.eat("\u{feff}")
  while input.skip_to_token() is some(first) {
    offset = input.offset()
    tokens.push(Token { offset, lexeme: read_lexeme(edit input, first) })
  }

  tokens.push(Token { offset: source.trim_end().size, lexeme: :end })
  tokens
}

fn read_lexeme(edit input: scan.Scanner, first: u8) -> Lexeme {
  offset = input.offset()
  match first {
    '0'..='9' | '-' => read_amount(edit input)
    'a'..='z' | 'A'..='Z' | '_' => match input.eat_while(name_bytes) {
      "true" => :literal(:bool(true))
      "false" => :literal(:bool(false))
      word => :word(word)
    }
    '"' => :literal(:text(read_text(edit input)))
    '`' => :quoted_name(read_quoted_name(edit input))
    '$' => {
      _ = input.eat("$")
      name = input.eat_while(name_bytes)
      if name.is_empty() {
        fail Refusal { offset, message: "expected a variable's name after $" }
      }

      :variable(name)
    }
    else => {
      for symbol in symbols {
        if input.eat(symbol) { return :symbol(symbol) }
      }

      fail Refusal {
        offset,
        message: if first == '=' { "write == to compare" } else { "unexpected character" },
      }
    }
  }
}

// Reads a number or a length of time.
fn read_amount(edit input: scan.Scanner) -> Lexeme {
  offset = input.offset()
  text = input.eat_while(amount_bytes)
  if Number.parse(text) is some(number) { return :literal(:number(number)) }
  if time.parse_duration(text) is some(duration) and clock.length_of(duration) is some(length) {
    return :length(length)
  }

  fail Refusal { offset, message: "expected a number, or a length of time such as 90s or 1h30m" }
}

fn read_text(edit input: scan.Scanner) -> Text {
  offset = input.offset()
  _ = input.eat("\"")
  loop {
    _ = input.eat_until_one_of(ascii_set("\"\\\n"))
    if input.eat("\"") { break }
    if not (input.eat("\\\"") or input.eat("\\\\") or input.eat("\\")) {
      fail Refusal { offset, message: "this text has no closing quote" }
    }
  }

  json.unquote(input.text_since(offset))
    else fail Refusal { offset, message: "this text isn't a valid JSON string" }
}

fn read_quoted_name(edit input: scan.Scanner) -> Text {
  offset = input.offset()
  _ = input.eat("`")
  name = input.eat_until_one_of(ascii_set("`\n"))
  if not input.eat("`") {
    fail Refusal { offset, message: "this name has no closing backtick" }
  }

  name
}
