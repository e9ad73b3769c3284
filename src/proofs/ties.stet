// Shows that a batch's rivals, and their index, break the same matches as the whole batch.
part of ties

spec fn lists(
  by_slot: Map<Slot, List<Frozen<Record>>>,
  slot: Slot,
  record: Frozen<Record>,
) -> Bool {
  by_slot.get(slot) is some(listed) and listed.has(record)
}

spec fn belongs(rival: Ranked, slot: Slot, watches: [Watch]) -> Bool {
  slot.time == rival.record.time
    and slot.rank == rival.rank
    and watches.get(slot.mention) is some(watch)
    and watch.is_forbidden
    and watch.filter.accepts_alone(rival.record)
    and watch.filter.is_offered(rival.record, slot.key)
}

// Each slot lists just the rivals that belong in it.
spec fn indexes(
  by_slot: Map<Slot, List<Frozen<Record>>>,
  watches: [Watch],
  rivals: [Ranked],
) -> Bool {
  every slot: Slot {
    every record: Frozen<Record> {
      lists(by_slot, slot, record)
        == any rival in rivals { rival.record == record and belongs(rival, slot, watches) }
    }
  }
}

// Whether a record breaks an absence by fitting this one of the query's patterns.
spec fn is_broken_as(
  query: Query,
  at: Int,
  taken: [Frozen<Record>],
  records: [Frozen<Record>],
) -> Bool {
  mention = meaning.mentions(query.steps).get(at) else return false
  used = meaning.records_before(query, mention.step)
  if not mention.is_forbidden or used > taken.size { return false }

  context = meaning.Context { variables: query.variables, records: taken[..used] }
  any record in records {
    breaks(query, mention.step, taken, record) and meaning.fits(mention.pattern, context, record)
  }
}

proof fn patterns_decide(query: Query, taken: [Frozen<Record>], records: [Frozen<Record>]) {
  claim is_broken(query, taken, records)
    == any at in 0..meaning.mentions(query.steps).size { is_broken_as(query, at, taken, records) }

  prove every record in records {
    every position in 1..query.steps.size {
      if breaks(query, position, taken, record) {
        any at in 0..meaning.mentions(query.steps).size { is_broken_as(query, at, taken, records) }
      }
    }
  } by {
    used = meaning.records_before(query, position)
    context = meaning.Context { variables: query.variables, records: taken[..used] }
    meaning.mentions_are_complete(query.steps, position, context, record)
  }
}

// Unless an absence forbids its opening record, one of its patterns breaks it just if a level
// record fits that pattern, is put first, and repeats none of the match's own.
proof fn level_rivals_decide(
  attempts: Attempts,
  mention: Size,
  taken: [Frozen<Record>],
  records: [Frozen<Record>],
) {
  require mention < attempts.watches.size

  spec query = attempts.query
  spec watch = attempts.watches[mention]
  spec used = meaning.records_before(query, watch.step)

  require watch.is_forbidden, 0 < watch.step < query.steps.size, 0 < used <= taken.size
  require query.steps[watch.step - 1].wanted is not none

  spec opening = taken[used - 1]
  spec context = meaning.Context { variables: query.variables, records: taken[..used] }

  require not meaning.forbids(query.steps[watch.step], context, opening)

  claim is_broken_as(query, mention, taken, records) == any record in records {
    meaning.is_level(query, record, opening)
      and watch.filter.accepts(context, record)
      and record.line < opening.line
      and taken[..used].all(own => not meaning.repeats(record, own))
  }

  prove every record in records {
    if watch.filter.accepts(context, record) {
      breaks(query, watch.step, taken, record)
        == (meaning.is_level(query, record, opening)
          and record.line < opening.line
          and taken[..used].all(own => not meaning.repeats(record, own)))
    }
  } by {
    meaning.mentions_are_complete(query.steps, watch.step, context, record)
  }
}

proof fn rivals_suffice(query: Query, taken: [Frozen<Record>], batch: [Ranked], rivals: [Ranked]) {
  require is_batch(query, batch), is_possible(query, taken, records_of(batch))
  require every i in 1..batch.size {
    if is_rival(query, batch[i - 1], batch[i]) { rivals.has(batch[i - 1]) }
  }

  claim if is_broken(query, taken, records_of(batch)) {
    is_broken(query, taken, records_of(rivals))
  }

  prove every at in 0..batch.size {
    every position in 1..query.steps.size {
      if breaks(query, position, taken, batch[at].record) {
        records_of(rivals).has(batch[at].record)
      }
    }
  } by {
    opening = taken[meaning.records_before(query, position) - 1]

    // Level records fit one pattern, so they have one event, which the step before took.
    prove opens_own_absence(query, batch[at].record.event)
    if records_of(batch).find(opening) is some(later) {
      last_copy_is_rival(query, batch, rivals, at, later)
    }
  }
}

proof fn last_copy_is_rival(query: Query, batch: [Ranked], rivals: [Ranked], at: Int, later: Int) {
  require is_batch(query, batch), 0 <= at < batch.size, 0 <= later < batch.size
  require every i in 1..batch.size {
    if is_rival(query, batch[i - 1], batch[i]) { rivals.has(batch[i - 1]) }
  }

  require meaning.is_level(query, batch[at].record, batch[later].record)
  require batch[at].record.line < batch[later].record.line
  require opens_own_absence(query, batch[at].record.event)
  decreases batch.size - at
  claim records_of(rivals).has(batch[at].record)

  if batch[at + 1].record == batch[at].record {
    last_copy_is_rival(query, batch, rivals, at + 1, later)
  }
}
