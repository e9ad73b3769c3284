// Finds the matches whose absences are broken by a record that they never met, since its text put
// it before their opening record.
part proofs/ties

import ./attempts { Attempts, Watch }
import ./clock { Instant }
import ./conditions { Bound }
import ./meaning { Outline, breaks, is_broken }
import ./plan { Query, Step }
import ./records { Record }
import ./values { Value }

// `rank` is the first of the query's patterns that the record could fit.
pub data Ranked { record: Frozen<Record>, rank: Size }

pub spec fn records_of(ranked: [Ranked]) -> [Frozen<Record>] { ranked.map(each => each.record) }

pub spec fn are_ranked(query: Query, ranked: [Ranked]) -> Bool {
  every each in ranked { meaning.rank(query, each.record) == each.rank }
}

// The records are ranked, and in the order that they're taken in.
pub spec fn is_batch(query: Query, batch: [Ranked]) -> Bool {
  are_ranked(query, batch)
    and records_of(batch).sorted((a, b) => meaning.is_taken_before(query, a, b))
}

// These could be a match's records, if the batch has every record of its timestamps.
pub spec fn is_possible(query: Query, taken: [Frozen<Record>], batch: [Frozen<Record>]) -> Bool {
  opaque
  meaning.has_events_from(query, 0, taken) and every own in taken {
    every record in batch {
      if record.time == own.time { batch.has(own) }
    }
  }
}

// Returns enough of a batch's records to break each match that the batch does. That's usually none.
pub fn rivals_in(query: Query, batch: [Ranked]) -> List<Ranked> {
  proved require is_batch(query, batch)
  claim every rival in result { batch.has(rival) }
  claim every found: Outline {
    if is_possible(query, found.records, records_of(batch))
        and is_broken(query, found.records, records_of(batch)) {
      is_broken(query, found.records, records_of(result))
    }
  } by {
    rivals_suffice(query, found.records, batch, result)
  }

  var rivals = List<Ranked>()
  for at in 1..batch.size {
    if is_rival(query, batch[at - 1], batch[at]) { rivals.push(batch[at - 1]) }
  }

  rivals
}

// A record only matters if one that's level with it comes later, and one copy of it is enough.
fn is_rival(query: Query, each: Ranked, next: Ranked) -> Bool {
  each.record.time == next.record.time
    and each.rank == next.rank
    and opens_own_absence(query, each.record.event)
    and each.record != next.record
}

// Whether one step takes this event, and the next forbids it.
fn opens_own_absence(query: Query, event: Size) -> Bool {
  for at in 1..query.steps.size {
    if query.steps[at - 1].wanted is some(wanted)
        and wanted.event == event
        and query.steps[at].forbidden.any(pattern => pattern.event == event) {
      return true
    }
  }

  false
}

// A forbidden pattern, a level, and the values that a record offers to the pattern's joins.
type Slot { mention: Size, time: Instant, rank: Size, key: List<Value> }

// Rivals, indexed so that a match only meets those that it joins with.
pub type Ties {
  pub readonly attempts: read Attempts,
  pub readonly rivals: [Ranked],
  by_slot: Map<Slot, List<Frozen<Record>>>,
}
  claim indexes(@by_slot, @attempts.watches, @rivals) and are_ranked(@attempts.query, @rivals)

pub fn Ties.new(attempts: Attempts, rivals: [Ranked]) -> Ties {
  proved require are_ranked(attempts.query, rivals)
  claim result.attempts.query == attempts.query and result.rivals == rivals

  var by_slot = Map<Slot, List<Frozen<Record>>>()
  for rival in rivals { add(edit by_slot, attempts.watches, rival) }

  Ties { attempts, rivals, by_slot }
}

fn add(edit by_slot: Map<Slot, List<Frozen<Record>>>, watches: [Watch], rival: Ranked) {
  claim every slot: Slot {
    every record: Frozen<Record> {
      lists(by_slot, slot, record)
        == (lists(old by_slot, slot, record)
          or (record == rival.record and belongs(rival, slot, watches)))
    }
  }

  for mention, watch in watches {
    invariant every slot: Slot {
      every record: Frozen<Record> {
        lists(by_slot, slot, record)
          == (lists(old by_slot, slot, record)
            or (record == rival.record
              and slot.mention < mention
              and belongs(rival, slot, watches)))
      }
    }

    if watch.is_forbidden
        and watch.filter.fits_alone(rival.record)
        and watch.filter.offered_key(rival.record) is some(key) {
      slot = Slot { mention, time: rival.record.time, rank: rival.rank, key }
      by_slot.get_or_insert(slot, []).push(rival.record)
    }
  }
}

// Whether they break an absence that one of these records opens. `taken` has the records of a
// match, or of its first steps.
pub fn Ties.break_absence_in(self, taken: [Frozen<Record>]) -> Bool {
  claim result == is_broken(@attempts.query, taken, records_of(@rivals)) by {
    patterns_decide(@attempts.query, taken, records_of(@rivals))
  }

  for mention in 0..@attempts.mention_count() {
    if @break_absence_as(mention, taken) { return true }
  }

  false
}

// The same, for just one of the query's patterns.
fn Ties.break_absence_as(self, mention: Size, taken: [Frozen<Record>]) -> Bool {
  claim result == is_broken_as(@attempts.query, mention, taken, records_of(@rivals))

  query = @attempts.query
  watch = @attempts.watches[mention]
  if not watch.is_forbidden { return false }

  own = records_up_to_opening(query, watch.step, taken) else return false
  opening = own[own.size - 1]
  bound = Bound { variables: query.variables, records: own }
  if forbids_its_opening(query.steps[watch.step], bound, opening) { return false }

  proof level_rivals_decide(@attempts, mention, taken, records_of(@rivals))
  @level_with(opening, mention, bound).any(
    rival => rival.line < opening.line
      and watch.filter.passes_rest(bound, rival)
      and not is_own_or_repeat(rival, own)
  )
}

// The match's records from before the absence at this step, of which the last is its opening
// record. Returns none if the step before takes no record, or the match hasn't got that far.
fn records_up_to_opening(query: Query, step: Size, taken: [Frozen<Record>]) -> [Frozen<Record>]? {
  if query.steps[step - 1].wanted is none { return none }
  count = query.steps[..step].count(earlier => earlier.wanted is not none)
  if count <= taken.size { taken[..count] } else { none }
}

// The first exception in README.md's Ties, which lets the last of two tied heartbeats match.
fn forbids_its_opening(absence: Step, bound: Bound, opening: Record) -> Bool {
  absence.forbidden.any(pattern => bound.fits(pattern, opening))
}

// The second exception: a match isn't broken by one of its own records, or an exact repeat of one.
fn is_own_or_repeat(rival: Record, own: [Frozen<Record>]) -> Bool {
  own.any(each => (each.time, each.event) == (rival.time, rival.event) and each.line == rival.line)
}

// Looks up the rivals that are level with the opening record, and that fit this forbidden pattern
// but for its conditions that aren't indexed.
fn Ties.level_with(self, opening: Record, mention: Size, bound: Bound) -> [Frozen<Record>] {
  proved require mention < @attempts.watches.size and @attempts.watches[mention].is_forbidden
  claim every record: Frozen<Record> {
    result.has(record)
      == (records_of(@rivals).has(record)
        and meaning.is_level(@attempts.query, record, opening)
        and @attempts.watches[mention].filter.accepts_alone(record)
        and @attempts.watches[mention].filter.joins_with(bound.context(), record))
  }

  rank = @attempts.rank(opening) else return []
  key = @attempts.watches[mention].filter.needed_key(bound) else return []
  @by_slot.get(Slot { mention, time: opening.time, rank, key }) else []
}
