// Words the notes that close a run: where it stopped, what it found, and what it left out.
import ./clock
import ./logs { Logs }
import ./plan { Event, Field, Plan }
import ./run { Newest, Outcome, Stop }
import ./tally { Tally }

pub fn notes_for(outcome: Outcome, plan: Plan) -> List<Text> {
  Outcome { stop, logs, tally } = outcome
  notes_on_stop(stop, logs)
    + [totals(tally)]
    + notes_on_lines_left_out(tally, logs)
    + notes_on_unseen(tally, plan, logs.formats())
}

// Says where each log that hadn't ended was left, and why.
fn notes_on_stop(stop: Stop, logs: Logs) -> List<Text> {
  var notes = logs.unfinished().map(place => {
    reason = reason_for_leaving(place.log, stop, logs)
    "{logs.describe(place)}: not searched from here on, since {reason}"
  })

  // One wrong date is enough to settle a span, and only the user can tell that it's wrong.
  if stop is :settled(Newest { time, place }) {
    notes.push("the newest timestamp was {clock.instant_text(time)}, at {logs.describe(place)}")
  }

  notes
}

fn reason_for_leaving(log: Size, stop: Stop, logs: Logs) -> Text {
  match stop {
    :ended => panic("no log is left once they've all ended")
    :settled(_) => "the span is settled"
    :interrupted(reading) if reading != log and logs.is_live(reading) =>
      "it was waiting for another log"
    :interrupted(_) => "the search was interrupted"
    :failed(failure) if failure.log == log => "it couldn't be read"
    :failed(_) => "another log couldn't be read"
  }
}

fn totals(tally: Tally) -> Text {
  matches = tally.confirmed.with_noun("match", "matches")
  lines = tally.lines.with_noun("line", "lines")
  "{matches} and {tally.undecided.with_commas()} undecided in {lines}"
}

fn notes_on_lines_left_out(tally: Tally, logs: Logs) -> List<Text> {
  var notes = List<Text>()
  if tally.late > 0 {
    late = tally.late.with_noun("late record", "late records")
    remedy = "--lateness {clock.length_text(tally.worst_delay)} would skip none"
    notes.push("skipped {late}, so the matches may be wrong; {remedy}")
  }

  if tally.unreadable > 0 {
    unreadable = tally.unreadable.with_noun("unreadable line", "unreadable lines")
    notes.push("skipped {unreadable}, so the matches may be wrong")
  }

  if tally.first_unclear is some(place) {
    ignored = tally.unclear.with_noun("line", "lines")
    notes.push("ignored {ignored} with no usable type, the first at {logs.describe(place)}")
  }

  notes
}

// A misspelled event or field would otherwise look like an event that never came.
fn notes_on_unseen(tally: Tally, plan: Plan, formats: [Size]) -> List<Text> {
  var notes = List<Text>()
  for position, event in plan.events {
    if tally.unseen_fields.get(position) is some(unseen) {
      notes.append(unseen.map(field => unseen_field_note(event, event.fields[field])))
    } else {
      notes.push(unseen_event_note(event, plan, formats))
    }
  }

  notes
}

fn unseen_event_note(event: Event, plan: Plan, formats: [Size]) -> Text {
  note = "found no readable record of the event {event.name}"
  if event.is_held_by(formats) { return note }
  "{note}, since no log has the format {plan.format_name(event)}"
}

fn unseen_field_note(event: Event, field: Field) -> Text {
  "no record of the event {event.name} had the field {plan.path_text(field.path)}"
}
