// Decides which event a line is, by its type or by a `when`.
import json
import ./conditions { Bound }
import ./fields { member, read_value }
import ./plan { Event, LogFormat }
import ./values { Value }

// Why no event picks a line. It's `unclear` if one might have, but couldn't read the line's type or
// a field for its `when`. The summary says that such a line has "no usable type".
pub type Miss = ruled_out | unclear

// Returns the first event that picks the line, in the order that they're declared.
pub fn pick_event(format: LogFormat, events: [Event], root: json.Node) -> Size fails Miss {
  if format.by_when.is_empty() { return pick_by_type(format, root) }

  var miss = Miss.ruled_out
  by_type: Size? = pick_by_type(format, root) catch reason {
    miss = reason
    none
  }

  for event in format.by_when {
    if by_type is some(earlier) and earlier < event { break }
    reason = miss_by_when(events[event], root) else return event
    if reason is :unclear { miss = reason }
  }

  by_type else fail miss
}

fn pick_by_type(format: LogFormat, root: json.Node) -> Size {
  if format.by_type.is_empty() { fail Miss.ruled_out }
  name = member(root, format.type_path).as_text() else fail Miss.unclear
  format.by_type.get(name) else fail Miss.ruled_out
}

// Returns none if the event's `when` picks the line. A field that's unreadable counts as missing.
fn miss_by_when(event: Event, root: json.Node) -> Miss? {
  when = event.when else panic("the event has a when")
  var values = List<Value?>.filled(event.fields.size, none), miss = Miss.ruled_out
  for at in when.mentioned {
    field = event.fields[at]
    values[at] = read_value(member(root, field.path), field) catch _ {
      miss = :unclear
      none
    }
  }

  is_picked = Bound {}.holds(when.condition, values)
  if is_picked { none } else { miss }
}
