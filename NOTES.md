# Notes

## Open questions about the spec
- **One wrong timestamp far in the future** becomes "the newest timestamp seen", so it confirms
  every open absence and makes the records after it late. The spec defines confirmation that way,
  and gives no limit on a jump, so none is applied. Each record that it makes late is reported, with
  the place of the timestamp that did it.
- **Several logs share one newest timestamp.** If the shipping log stops at 10:00 and the payment
  log goes on to 12:00, shipments count as absent until 12:00. Should each log have its own?

## Rules that must always hold
1. I'm never told that an event didn't come while it still could: an absence is confirmed only once
   the newest timestamp has passed the window's end plus my lateness.
2. If the input stops before an absence is confirmed, I'm told that the match is undecided.
3. Reordering records within my lateness never changes the matches.
4. I get every match that my query describes, once, and no others.
5. A query with mismatched types or an unbound variable is refused before any log is read.
6. A record that's too late or can't be read is never left out without my being told.
