// Parses a query file by recursive descent. README.md has the grammar.
import ./clock { Length, Unit }
import ./syntax { Binding, Condition, FieldPath, Name, Operand, Pattern, Step }
import ./tokens { Lexeme, Refusal, Token }
import ./values { Kind, Operator }

pub fn parse(source: Str) -> syntax.File fails Refusal {
  claim if succeeds {
    every query in result.queries { query.has_no_gaps() }
  }

  var parser = Parser { tokens: tokens.tokenize(source) }
  parser.file() catch TooDeep(_) { fail parser.refusal("this condition is nested too deeply") }
}

type Parser { tokens: List<Token>, at: Size = 0 }

fn Parser.file(edit self) -> syntax.File {
  var file = syntax.File {}
  while @next() is not :end {
    if @eat_word("event") {
      file.events.push(@event())
    } else if @eat_word("query") {
      file.queries.push(@query())
    } else if @eat_word("log") {
      if @is_at_name() {
        name = @name("a format's name")
        file.formats.push(syntax.Format { name, settings: @log_settings() })
      } else {
        file.settings.append(@log_settings())
      }
    } else {
      fail @refusal("expected event, query or log")
    }
  }

  file
}

fn Parser.log_settings(edit self) -> List<syntax.LogSetting> {
  var settings = List<syntax.LogSetting>()
  @expect_symbol("\{")
  while not @eat_symbol("}") {
    settings.push(@log_setting())
    @expect_comma_or("}")
  }

  settings
}

fn Parser.log_setting(edit self) -> syntax.LogSetting {
  name = @name("time or type")
  @expect_symbol(":")
  path = @field_path()
  unit: Unit? = if name.text == "time" and @eat_word("in") { @unit() } else { none }
  syntax.LogSetting { name, path, unit }
}

fn Parser.unit(edit self) -> Unit {
  for unit in Unit.all {
    if @eat_word(unit.name) { return unit }
  }

  fail @refusal("expected a unit: s, ms, us or ns")
}

fn Parser.event(edit self) -> syntax.Event {
  var event = syntax.Event { name: @name("an event's name") }
  if @eat_word("from") { event.format = @name("a format's name") }
  if @eat_word("when") { event.when = @condition() }
  @expect_symbol("\{")
  while not @eat_symbol("}") {
    event.fields.push(@field())
    @expect_comma_or("}")
  }

  event
}

fn Parser.field(edit self) -> syntax.Field {
  path = @field_path()
  @expect_symbol(":")
  offset = @offset()
  kind = @kind()
  converts = @eat_word("or")
  if converts and (kind, @kind()) is not ((:text, :number) | (:number, :text)) {
    fail Refusal { offset, message: "the only pairs are `text or number` and `number or text`" }
  }

  syntax.Field { path, kind, converts, is_optional: @eat_symbol("?") }
}

fn Parser.kind(edit self) -> Kind {
  for kind in Kind.all {
    if @eat_word(kind.name) { return kind }
  }

  fail @refusal("expected a type: text, number or bool")
}

fn Parser.query(edit self) -> syntax.Query {
  claim if succeeds { result.has_no_gaps() }

  name = @name("a query's name")
  window = @window()
  @expect_symbol("\{")
  var steps: List<Step> = [@step()]
  while @eat_word("then") { steps.push(@step()) }
  if not @eat_symbol("}") { fail @refusal("expected then or }") }

  syntax.Query { name, window, steps }
}

fn Parser.step(edit self) -> Step {
  var step = Step { offset: @offset() }
  if @eat_word("no") {
    step.forbidden.push(@pattern())
    while @eat_word("or") { step.forbidden.push(@pattern()) }
  }

  if step.forbidden.is_empty() or @eat_word("before") {
    step.takes_every = @eat_word("every")
    step.wanted = @pattern()
  }

  step.window = @window()
  step
}

fn Parser.window(edit self) -> Length? {
  if not @eat_word("within") { return none }
  :length(length) = @next() else fail @refusal("expected a length of time, such as 90s or 1h30m")
  @at += 1
  length
}

fn Parser.pattern(edit self) -> Pattern {
  var pattern = Pattern { event: @name("an event's name") }
  if not @eat_symbol("(") { return pattern }
  while not @eat_symbol(")") {
    if @binding() is some(binding) {
      pattern.bindings.push(binding)
    } else {
      pattern.conditions.push(@condition())
    }

    @expect_comma_or(")")
  }

  pattern
}

// Returns none, and consumes nothing, unless a field and `as` come next.
fn Parser.binding(edit self) -> Binding? {
  if not @is_at_name() { return none }
  start = @at
  path = @field_path()
  if not @eat_word("as") {
    @at = start
    return none
  }

  :variable(text) = @next() else fail @refusal("expected a variable, such as $id")
  variable = Name { offset: @offset(), text }
  @at += 1
  Binding { path, variable }
}

fn Parser.condition(edit self) -> Condition<Operand> {
  first = @conjunction()
  if not @eat_word("or") { return first }
  var parts: List<Condition<Operand>> = [first, @conjunction()]
  while @eat_word("or") { parts.push(@conjunction()) }
  :any_of(parts)
}

fn Parser.conjunction(edit self) -> Condition<Operand> {
  first = @simple_condition()
  if not @eat_word("and") { return first }
  var parts: List<Condition<Operand>> = [first, @simple_condition()]
  while @eat_word("and") { parts.push(@simple_condition()) }
  :all_of(parts)
}

fn Parser.simple_condition(edit self) -> Condition<Operand> {
  max_depth 200  // Deeper nesting is refused, so that it can't overflow the stack.

  if @eat_word("not") { return :negation(@simple_condition()) }
  if @eat_word("has") { return :has(@operand()) }
  if @eat_symbol("(") {
    inner = @condition()
    @expect_symbol(")")
    return inner
  }

  left = @operand()
  for operator in Operator.all {
    if @eat_symbol(operator.symbol) or @eat_word(operator.symbol) {
      return :comparison(left, operator, @operand())
    }
  }

  fail @refusal("expected as, or one of == != < <= > >= contains")
}

fn Parser.operand(edit self) -> Operand {
  offset = @offset()
  operand: Operand = match @next() {
    :word(_) | :quoted_name(_) => return :field(@field_path())
    :variable(text) => :variable(Name { offset, text })
    :literal(value) => :literal(offset, value)
    :length(_) | :symbol(_) | :end => fail @refusal("expected a field, a variable or a value")
  }

  @at += 1
  operand
}

fn Parser.field_path(edit self) -> FieldPath {
  first = @name("a field's name")
  var names: List<Text> = [first.text]
  while @eat_symbol(".") { names.push(@name("a field's name").text) }
  FieldPath { offset: first.offset, names }
}

fn Parser.name(edit self, description: Str) -> Name {
  name = match @next() {
    :word(text) | :quoted_name(text) => Name { offset: @offset(), text }
    else => fail @refusal("expected {description}")
  }

  @at += 1
  name
}

// Nothing consumes the last token, `:end`, so there's always a next one.
fn Parser.next(self) -> read Lexeme { @tokens[@at].lexeme }

fn Parser.offset(self) -> Size { @tokens[@at].offset }

fn Parser.refusal(self, message: Str) -> Refusal { Refusal { offset: @offset(), message } }

fn Parser.eat_word(edit self, word: Str) -> Bool {
  is_next = @next() is :word(text) and text == word
  if is_next { @at += 1 }
  is_next
}

fn Parser.is_at_name(self) -> Bool { @next() is :word(_) | :quoted_name(_) }

fn Parser.is_at_symbol(self, symbol: Str) -> Bool { @next() is :symbol(text) and text == symbol }

fn Parser.eat_symbol(edit self, symbol: Str) -> Bool {
  is_next = @is_at_symbol(symbol)
  if is_next { @at += 1 }
  is_next
}

fn Parser.expect_symbol(edit self, symbol: Str) {
  if not @eat_symbol(symbol) { fail @refusal("expected {symbol}") }
}

// Ends an item of a list, and leaves the list's closing bracket for the caller.
fn Parser.expect_comma_or(edit self, closing: Str) {
  if not (@eat_symbol(",") or @is_at_symbol(closing)) {
    fail @refusal("expected a comma or {closing}")
  }
}
