// A query file that the checker has accepted. Each name is now a position in one of these lists.
import ./clock { Span }
import ./syntax { Condition }
import ./values { Kind, Value }

pub data Plan { format: LogFormat, queries: List<Query> }

// Where a record has its timestamp and its event's name, and what fields each event has.
pub data LogFormat { time_path: List<Text>, type_path: List<Text>, events: List<Event> }

pub data Event { name: Text, fields: List<Field> }
pub data Field { path: List<Text>, kind: Kind, is_optional: Bool }

pub data Query { name: Text, window: Span?, steps: List<Step>, variables: List<Variable> }

// A variable stands for one field of one of a match's records.
pub data Variable { name: Text, kind: Kind, record: Size, field: Size }

// A step that wants no event is an absence by itself, which lasts until its window ends.
pub data Step { forbidden: List<Pattern>, wanted: Pattern?, takes_every: Bool, window: Span? }

pub data Pattern { event: Size, conditions: List<Condition<Operand>> }

pub type Operand = field(Size) | variable(Size) | literal(Value)

pub fn path_text(path: [Text]) -> Text { path.join(".") }
