// Counts what a run found and what it left out, for the summary at its end.
import ./clock { Span }
import ./logs { Logs, Place }
import ./plan { Event, Field, Plan }
import ./records { Record }
import ./search { Verdict }

pub type Tally {
  lines: Int = 0,
  confirmed: Int = 0,
  undecided: Int = 0,
  unreadable: Size = 0,
  untyped: Size = 0,
  first_untyped: Place? = none,
  late: Size = 0,
  worst_delay: Span = 0,

  // For each event that has had a readable record, the fields that none of its records has had.
  unseen_fields: Map<Size, List<Size>> = Map(),
}

pub fn Tally.new() -> Tally { Tally {} }

pub fn Tally.count_line(edit self) { @lines += 1 }
pub fn Tally.count_unreadable(edit self) { @unreadable += 1 }

pub fn Tally.count_record(edit self, record: Record) {
  edit unseen = @unseen_fields.get_or_insert_by(
    record.event,
    () => List.filled_by(record.values.size, field => field),
  )
  unseen.retain(field => record.values[field] is none)
}

pub fn Tally.count_untyped(edit self, place: Place) {
  @untyped += 1
  if @first_untyped is none { @first_untyped = place }
}

pub fn Tally.count_late(edit self, delay: Span) {
  @late += 1
  @worst_delay = max(@worst_delay, delay)
}

pub fn Tally.count_finding(edit self, verdict: Verdict) {
  match verdict {
    :confirmed => @confirmed += 1
    :undecided(_) => @undecided += 1
  }
}

pub fn Tally.has_skipped(self) -> Bool { @late > 0 or @unreadable > 0 }

pub fn Tally.summary(self, plan: Plan, logs: Logs) -> List<Text> {
  matches = @confirmed.with_noun("match", "matches")
  var notes: List<Text> = [
    "{matches} and {@undecided.with_commas()} undecided in {@lines.with_noun("line", "lines")}",
  ]

  if @late > 0 {
    remedy = "--lateness {clock.span_text(@worst_delay)} would skip none"
    notes.push(
      "skipped {@late.with_noun("late record", "late records")}, so the matches may be wrong; {remedy}"
    )
  }

  if @unreadable > 0 {
    notes.push(
      "skipped {@unreadable.with_noun("unreadable line", "unreadable lines")}, so the matches may be wrong"
    )
  }

  if @first_untyped is some(place) {
    ignored = @untyped.with_noun("line", "lines")
    notes.push("ignored {ignored} with no usable type, the first at {logs.describe(place)}")
  }

  // A misspelled declaration would otherwise look like an event that never came.
  formats = logs.formats()
  for position, event in plan.events {
    if @unseen_fields.get(position) is some(unseen) {
      notes.append(unseen.map(field => unseen_field_note(event, event.fields[field])))
      continue
    }

    var note = "found no readable record of the event {event.name}"
    if not event.is_held_by(formats) {
      note.add(", since no log has the format {plan.format_name(event)}")
    }

    notes.push(note)
  }

  notes
}

fn unseen_field_note(event: Event, field: Field) -> Text {
  "no record of the event {event.name} had the field {plan.path_text(field.path)}"
}
