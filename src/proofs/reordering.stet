// The spec's central promise, proved of a search that's driven as main drives it.
part of search

// No record is more than the lateness behind one that came before it.
spec fn is_within(arrivals: [Record], lateness: Length) -> Bool {
  every j in 0..arrivals.size {
    every i in 0..j { arrivals[i].time - arrivals[j].time <= lateness }
  }
}

spec fn is_newest(newest: Instant?, arrivals: [Record]) -> Bool {
  time = newest else return arrivals.size == 0
  arrivals.all(record => record.time <= time) and arrivals.any(record => record.time == time)
}

// Reordering records within the lateness changes no query's matches, and no match's verdict.
pub fn reordering_changes_nothing(
  queries: [Query],
  lateness: Length,
  arrivals: [Record],
  reordered: [Record],
) -> ProofOnly<Bool> {
  proved require every query in queries { meaning.can_start(query) }
  proved require is_permutation(arrivals, reordered), meaning.are_told_by_lines(shared(arrivals))
  proved require is_within(arrivals, lateness), is_within(reordered, lateness)
  claim result

  (first, first_watermark) = replay(queries, lateness, arrivals)
  (second, second_watermark) = replay(queries, lateness, reordered)
  prove first_watermark == second_watermark
  prove every at in 0..queries.size {
    is_permutation(matches_for(first, at), matches_for(second, at))
  } by {
    meaning.order_is_ignored(
      matches_for(second, at),
      matches_for(second, at),
      queries[at],
      shared(reordered),
      shared(arrivals),
    )
    meaning.there_is_one_answer(
      queries[at],
      matches_for(first, at),
      matches_for(second, at),
      shared(arrivals),
    )
  }

  proof_only(
    (every at in 0..queries.size {
      is_permutation(matches_for(first, at), matches_for(second, at))
    })
      and every a in first {
        every b in second {
          if a.found == b.found { a.verdict == b.verdict }
        }
      }
  )
}

fn replay(queries: [Query], lateness: Length, arrivals: [Record]) -> (List<Finding>, Watermark) {
  proved require is_within(arrivals, lateness)
    and every query in queries { meaning.can_start(query) }
  claim every at, query in queries {
    meaning.are_the_matches(matches_for(result.0, at), query, shared(arrivals))
  }

  claim every finding in result.0 { is_judged_rightly(finding, result.1) }
  claim result.1.lateness == lateness and is_newest(result.1.newest, arrivals)

  var search = Search.new(queries, lateness), findings = List<Finding>()
  for at, record in arrivals {
    invariant search.queries == queries and search.reported == findings
    invariant search.accepted == shared(arrivals[..at])
    invariant search.watermark().lateness == lateness
      and is_newest(search.watermark().newest, arrivals[..at])
    invariant every finding in findings {
      finding.verdict is :confirmed and is_judged_rightly(finding, search.watermark())
    }

    _ = search.add(record)
    findings.append(search.settle())
  }

  watermark = search.watermark()
  findings.append(search.finish())
  (findings, watermark)
}
