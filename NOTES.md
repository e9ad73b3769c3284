# Notes

## Rules that must always hold
1. I'm never told that an event didn't come while it still could. An absence is confirmed only once
   the newest timestamp has passed the window's end plus my lateness. If the input stops sooner, I'm
   told that the match is undecided.
2. I'm never told that an event didn't come when none of my logs could hold it.
3. I get every match that my query describes, once, and no others. So I never get one whose absence
   a level record breaks, but for the two exceptions in README.md's Ties.
4. Reordering records within my lateness never changes the matches.
5. A timestamp means the same instant, to the nanosecond, in whichever form it's written.
6. A query with mismatched types or an unbound variable is refused before any log is read.
7. Nothing is left out without my being told. A record that's too late or can't be read gets a
   warning. Whenever I get a summary, each log was searched to its end, or I'm told where it was
   left, even if it was only held back for another log.
8. A span only selects. I never get a match that began outside it, and one that began in it is the
   same as without it, with the same verdict, however long after `--until` it's settled.
9. It never goes on following my logs once its output is lost.

## Other rules that a user would notice

### Arguments
- `NAME=` with no file is refused, even with `--check`. If two formats' names fit an argument, as
  `a` and `` `a=b` `` fit `a=b=c`, the shorter counts.
- One pipe under two names is refused even with `--check`. The first such pair is named.
- `--since` and `--until` take a lowercase `t` or `z` and a space for the `T`, as RFC 3339 allows,
  but not the offsets `+01` and `+0100`, which a log may have.

### Queries
- Only the first mistake in a query file is reported.
- `as` is refused inside an absence, and for a variable that's already bound.
- A condition that's nested over 200 deep is refused.
- Durations are rounded down to a microsecond.
- In `no b before c`, a level record that's put before the opening record breaks the absence if it's
  forbidden, even if it would also fit `c`.
- For ties, a record is an exact repeat of another only if it has the same text, event and
  timestamp. One text can be two different records in two formats.

### Lines
- Blank lines are passed over.
- A repeated line is two records, even if it's because one log was named twice.
- If a line repeats a member's name, the last value counts.
- The timestamp of a line that's skipped for a bad field still counts as seen.
- In an RFC 3339 timestamp, whether it's in a log or an option, digits past the nanosecond are
  dropped, and a leap second is read as the second after it. One that's outside the years 0 to 9999
  in UTC is unreadable.
- In a text, half of a surrogate pair such as `\ud800` is read as U+FFFD, so two texts that differ
  only there are equal.
- A number whose exponent has over 15 digits is unreadable, as `text or number` and as
  `number or text` too.

### Matches
- Matches are printed in the order of their ends, then of the queries, then of their records.
- Timestamps are printed in UTC, to the nanosecond. A window that ends after the year 9999 is
  printed as "the end of the year 9999", in JSON too.
- Variables are printed in one spelling for each value, so 1.50 is 1.5. A number with over 40 digits
  before its point gets an exponent, but isn't rounded.

### The summary
- It names each declared event that had no readable record, since a misspelled name would otherwise
  look like an absence. If no log has that event's format, it says so too.
- The notes on unseen events and unseen fields are together, in the order of the events. A record
  that's late, or outside the span, still counts as having had its fields.
- With several logs, the first line with no usable type is the first in their merged order. In a log
  that can hold no event at all, no line is counted as having no usable type.

### Stopping
- If one log can't be read partway through, all input stops there, and open absences are undecided.
- The line at which a log is said to be left may not exist yet, and it isn't counted, even if the
  merge had fetched it.
- After a signal, a log that a pipe was holding back "was waiting for another log", and for any
  other "the search was interrupted". After a failure, "it" or "another log" "couldn't be read".
- SIGTERM acts as Ctrl-C does. After the report, the program ends by the signal that it received.
  A second Ctrl-C, but not a second SIGTERM, gives up a report that's waiting for a slow reader.
  SIGHUP ends the program with no report.
- Once output is lost there's no summary. Lines that it had already fetched may still get warnings.
