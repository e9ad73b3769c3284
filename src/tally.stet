// Counts what a run found and what it left out, for the summary at its end.
import ./clock { Length }
import ./logs { Place }
import ./records { Record }
import ./search { Verdict }

pub type Tally {
  pub readonly lines: Int = 0,
  pub readonly confirmed: Int = 0,
  pub readonly undecided: Int = 0,
  pub readonly unreadable: Size = 0,
  pub readonly unclear: Size = 0,
  pub readonly first_unclear: Place? = none,
  pub readonly late: Size = 0,
  pub readonly worst_delay: Length = 0,

  // For each event that has had a readable record, the fields that none of its records has had.
  pub readonly unseen_fields: Map<Size, List<Size>> = Map(),
}

pub fn Tally.new() -> Tally { Tally {} }

pub fn Tally.count_line(edit self) { @lines += 1 }
pub fn Tally.count_unreadable(edit self) { @unreadable += 1 }

pub fn Tally.count_record(edit self, record: Record) {
  edit unseen = @unseen_fields.get_or_insert_by(
    record.event,
    () => List.filled_by(record.values.size, field => field),
  )
  unseen.retain(field => record.values[field] is none)
}

pub fn Tally.count_unclear(edit self, place: Place) {
  @unclear += 1
  if @first_unclear is none { @first_unclear = place }
}

pub fn Tally.count_late(edit self, delay: Length) {
  @late += 1
  @worst_delay = max(@worst_delay, delay)
}

pub fn Tally.count_finding(edit self, verdict: Verdict) {
  match verdict {
    :confirmed => @confirmed += 1
    :undecided(_) => @undecided += 1
  }
}

pub fn Tally.has_skipped(self) -> Bool { @late > 0 or @unreadable > 0 }
