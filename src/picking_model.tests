// Compares what becomes of a line with a slow model of README.md's rules, on random declarations.
import random
import ./checker
import ./model { Condition, Field, Value }
import ./records
import ./plan

// What a line has for a field, and how each type reads it. `none` is unreadable.
data Member {
  json: Text,
  is_null: Bool = false,
  number: Int? = none,
  number_or_text: Int? = none,
  text: Text? = none,
  text_or_number: Text? = none,
  truth: Bool? = none,
}

const members: List<Member> = [
  Member { json: "null", is_null: true },
  Member { json: "0", number: 0, number_or_text: 0, text_or_number: "0" },
  Member { json: "1e1", number: 10, number_or_text: 10, text_or_number: "10" },
  Member { json: `"2.0"`, number_or_text: 2, text: "2.0", text_or_number: "2.0" },
  Member { json: `"02"`, text: "02", text_or_number: "02" },
  Member { json: `"ann"`, text: "ann", text_or_number: "ann" },
  Member { json: "true", truth: true },
  Member { json: "[0]" },
]

fn Member.read_as(self, type_name: Str) -> Value? {
  match type_name.trim_suffix("?") {
    "number" => :number(try @number)
    "number or text" => :number(try @number_or_text)
    "text" => :text(try @text)
    "text or number" => :text(try @text_or_number)
    else => :truth(try @truth)
  }
}

// `types` and `members` have an item for each Field. A format is 0 if it's the unnamed one.
data Declaration { name: Text, format: Int?, when: Condition?, types: List<Text> }
data Line { format: Int, type_json: Text?, members: List<Member?> }

fn Declaration.value(self, field: Field, line: Line) -> Value? {
  (try line.members[Int(field)]).read_as(@types[Int(field)])
}

fn Declaration.cannot_read(self, field: Field, line: Line) -> Bool {
  line.members[Int(field)] is some(member) and not member.is_null and @value(field, line) is none
}

fn Declaration.picks(self, line: Line) -> Bool {
  when = @when else return line.type_json == "\"{@name}\""
  fields = Field.all.map(field => @value(field, line))
  when.passes(model.Record { event: @name, fields, time: 0 }, [])
}

fn Declaration.mentions(self, field: Field) -> Bool {
  @when is some(when) and when.source().contains(field.path)
}

fn expected(declarations: [Declaration], line: Line) -> Text {
  held = declarations.filter(event => event.format is none or event.format == line.format)
  if held.first_where(event => event.picks(line)) is some(event) {
    is_bad = Field.all.any(
      field => event.cannot_read(field, line)
        or (event.value(field, line) is none and not event.types[Int(field)].ends_with("?"))
    )
    if is_bad { return "skipped" }
    values = Field.all.map(field => event.value(field, line)?.json() else "null")
    return "record {event.name} {values}"
  }

  has_type = line.type_json is some(json) and json.starts_with("\"")
  if not has_type and not held.all(event => event.when is not none) { return "unclear" }
  if held.any(
    event => Field.all.any(field => event.mentions(field) and event.cannot_read(field, line))
  ) {
    return "unclear"
  }

  "ignored"
}

fn actual(compiled: plan.Plan, line: Line) -> Text {
  match records.read_entry(compiled, line.format, line.text()) {
    :record(record) => {
      values = record.values.map(value => value?.json() else "null")
      "record {compiled.events[record.event].name} {values}"
    }
    :unreadable(_, _) => "skipped"
    :unpicked(_, :unclear) => "unclear"
    :unpicked(_, :ruled_out) => "ignored"
  }
}

fn Declaration.source(self) -> Text {
  var text = "event {@name}"
  if @format is some(format) { text.add(" from f{format}") }
  if @when is some(when) { text.add(" when {when.source()}") }
  fields = Field.all.map(field => "{field.path}: {@types[Int(field)]}")
  "{text} \{ {fields.join(", ")} }"
}

const format_blocks = `log { type: type0 } log f1 { type: type1 } log f2 { type: type2 }`

fn Line.text(self) -> Text {
  var text = "\{\"time\":\"{model.stamp(0)}\""
  if @type_json is some(json) { text.add(",\"type{@format}\":{json}") }
  for field in Field.all {
    json = @members[Int(field)]?.json else continue
    text.add(
      if field is :user { ",\"user\":\{\"name\":{json}}" } else { ",\"{field.path}\":{json}" }
    )
  }

  text + "}"
}

table plain_type(field: Field) -> Str {
  :id or :size => "number"
  :user        => "text"
  :is_new      => "bool"
}

fn random_type(edit rng: random.Rng, field: Field) -> Text {
  pair = if field is :user { "text or number" } else { "number or text" }
  name = if field is :is_new or rng.below(2) == 0 { plain_type(field) } else { pair }
  name + if rng.below(4) > 0 { "?" } else { "" }
}

fn random_declaration(edit rng: random.Rng, name: Str) -> Declaration {
  Declaration {
    name,
    format: if rng.below(2) == 0 { none } else { 1 + rng.below(2) },
    when: if rng.below(3) == 0 { none } else { model.random_condition(edit rng, 0) },
    types: Field.all.map(field => random_type(edit rng, field)),
  }
}

fn random_line(edit rng: random.Rng) -> Line {
  types = [`"a"`, `"b"`, `"c"`, `"d"`, "7", "null"]

  // Some lines get only members that any declaration can read, so that records are common.
  is_clean = rng.below(3) == 0
  Line {
    format: rng.below(3),
    type_json: if rng.below(4) == 0 { none } else { types[rng.below(types.size)] },
    members: Field.all.map(field => if is_clean {
      members.first_where(member => member.read_as(plain_type(field)) is not none)
    } else if rng.below(2) == 0 {
      none
    } else {
      members[rng.below(members.size)]
    }),
  }
}

test "each line is picked, skipped or ignored as the model says" {
  var rng = random.new(1), fates = Map<Text, Int>()
  for _ in 0..1000 {
    declarations = ["a", "b", "c"].map(name => random_declaration(edit rng, name))
    events = declarations.map(event => event.source()).join("\n")
    compiled = checker.compile("{format_blocks} {events} query q \{ a }")
    for _ in 0..20 {
      line = random_line(edit rng)
      fate = expected(declarations, line)
      expect actual(compiled, line) == fate
      fates.increment(fate.cut(' ').0)
    }
  }

  expect fates.size == 4 and fates.all((_, count) => count > 1000)
}
