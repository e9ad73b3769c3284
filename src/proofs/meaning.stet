// Facts about the definitions in meaning.stet, for the proofs that use them.
part of meaning

pub proof fn context_is_ignored(condition: Condition<Operand>, context: Context, record: Record) {
  require not mentions_variable(condition)
  claim satisfies(condition, context, record) == satisfies(condition, Context {}, record)
}

// A step's patterns come together, and the one that it wants is the last of them.
pub proof fn mentions_are_ordered(steps: [Step]) {
  spec all = mentions(steps)
  claim every mention in all { 0 <= mention.step < steps.size }
  claim every j in 0..all.size {
    every i in 0..j {
      all[i].step < all[j].step or (all[i].step == all[j].step and all[i].is_forbidden)
    }
  }

  if steps.size > 0 { mentions_are_ordered(steps[..steps.size - 1]) }
}

pub spec fn has_fitting(
  all: [Mention],
  position: Int,
  is_forbidden: Bool,
  context: Context,
  record: Record,
) -> Bool {
  any mention in all {
    mention.step == position
      and mention.is_forbidden == is_forbidden
      and fits(mention.pattern, context, record)
  }
}

pub proof fn mentions_are_complete(steps: [Step], position: Int, context: Context, record: Record) {
  require 0 <= position < steps.size
  claim has_fitting(mentions(steps), position, false, context, record)
    == wants(steps[position], context, record)
  claim has_fitting(mentions(steps), position, true, context, record)
    == forbids(steps[position], context, record)

  earlier = steps[..steps.size - 1]
  if position < earlier.size { mentions_are_complete(earlier, position, context, record) }
}

// The first pattern is the one that begins an attempt, and it has no variables.
pub spec fn can_start(query: Query) -> Bool {
  query.is_well_formed()
    and query.steps[0].wanted is some(pattern)
    and every condition in pattern.conditions { not mentions_variable(condition) }
}

pub proof fn mentions_start(query: Query) {
  require can_start(query)
  claim mentions(query.steps).first() is some(first)
    and first.step == 0
    and query.steps[0].wanted == first.pattern
}

pub proof fn first_step_is_decided_alone(query: Query, record: Record) {
  require can_start(query)
  claim query.steps[0].wanted is some(pattern)
    and begins(query, record) == (could_fit(pattern, record) and is_during(query.span, record.time))

  if query.steps[0].wanted is some(pattern) {
    prove every condition in pattern.conditions {
      could_satisfy(condition, record) == satisfies(condition, Context {}, record)
    } by {
      nothing_to_ignore(condition, record)
    }
  }
}

proof fn nothing_to_ignore(condition: Condition<Operand>, record: Record) {
  require not mentions_variable(condition)
  claim could_satisfy(condition, record) == satisfies(condition, Context {}, record)
}

// No variable is bound before the first step, so an accepted query's first step uses none.
pub proof fn accepted_can_start(query: Query, events: [plan.Event]) {
  require query.is_well_formed(), query.is_sound(events)
  claim can_start(query)

  if query.steps[0].wanted is some(pattern) {
    prove every condition in pattern.conditions { not mentions_variable(condition) } by {
      nothing_is_bound(condition, events[pattern.event].fields, query.variables)
    }
  }
}

proof fn nothing_is_bound(
  condition: Condition<Operand>,
  fields: [plan.Field],
  variables: [Variable],
) {
  require plan.is_sound(condition, fields, variables, 0)
  claim not mentions_variable(condition)

  if condition is :negation(inner) { nothing_is_bound(inner, fields, variables) }
  if condition is :all_of(parts) | :any_of(parts) {
    prove every part in parts { not mentions_variable(part) } by {
      nothing_is_bound(part, fields, variables)
    }
  }
}

pub proof fn logs_join(
  query: Query,
  first_log: [Frozen<Record>],
  first: [Frozen<Record>],
  later_log: [Frozen<Record>],
  later: [Frozen<Record>],
) {
  require is_log_of(query, first_log, first), is_log_of(query, later_log, later)
  require every a in first {
    every b in later { a.time < b.time }
  }

  claim is_log_of(query, first_log + later_log, first + later)
}

pub proof fn counts_agree(found: [Outline], query: Query, records: [Frozen<Record>], log: Log) {
  require is_log_of(query, log.records, records)
  require every sought: Outline {
    found.count_of(sought) == matches(query, log.records).count_of(sought)
  }

  claim are_the_matches(found, query, records)
}

pub proof fn order_is_ignored(
  found: [Outline],
  same_found: [Outline],
  query: Query,
  records: [Frozen<Record>],
  same_records: [Frozen<Record>],
) {
  require are_the_matches(found, query, records)
  require is_permutation(found, same_found), is_permutation(records, same_records)
  claim are_the_matches(same_found, query, same_records)
}

// A record that a step forbids is never left out of the log.
pub proof fn forbidden_has_rank(query: Query, position: Int, context: Context, record: Record) {
  require 0 <= position < query.steps.size
  claim if forbids(query.steps[position], context, record) { rank(query, record) is not none }

  mentions_are_complete(query.steps, position, context, record)
  prove every condition: Condition<Operand> {
    if satisfies(condition, context, record) { could_satisfy(condition, record) }
  } by {
    satisfied_could_be(condition, context, record)
  }
}

proof fn satisfied_could_be(condition: Condition<Operand>, context: Context, record: Record) {
  require satisfies(condition, context, record)
  claim could_satisfy(condition, record)

  if condition is :all_of(parts) {
    prove every part in parts { could_satisfy(part, record) } by {
      satisfied_could_be(part, context, record)
    }
  } else if not mentions_variable(condition) {
    context_is_ignored(condition, context, record)
  }
}
