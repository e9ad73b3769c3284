# Notes

## Open questions
- Should a terminal or another device that's given under two names be refused, as a pipe is? It
  isn't today, so lines that are typed at `a=- b=/dev/stdin` each reach only one of the two.

## Rules that must always hold
1. I'm never told that an event didn't come while it still could: an absence is confirmed only once
   the newest timestamp has passed the window's end plus my lateness.
2. If the input stops before an absence is confirmed, I'm told that the match is undecided.
3. Reordering records within my lateness never changes the matches.
4. I get every match that my query describes, once, and no others.
5. A query with mismatched types or an unbound variable is refused before any log is read.
6. A record that's too late, can't be read, or is held back for another log when the input stops is
   never left out without my being told.
7. I'm never given a match whose absence a level record breaks, but for the two exceptions in
   README.md's Ties.
8. I'm never told that an event didn't come when none of my logs could hold it.
9. A timestamp means the same instant, to the nanosecond, in whichever form it's written.
10. I'm never given a match that began outside my span.
11. A span only selects: a match that began in it is the same as without it, with the same verdict,
    however long after `--until` it's settled.
12. It never goes on following my logs once its output is lost.
13. Whenever I get a summary, each log was searched to its end, or I'm told where it was left.

## Other rules that a user would notice
- Matches are printed in the order of their ends, then of the queries, then of their records.
- In `no b before c`, a level record that's put before the opening record breaks the absence if it's
  forbidden, even if it would also fit `c`.
- For ties, a record is an exact repeat of another only if it has the same text, event and
  timestamp. One text can be two different records in two formats.
- Only the first mistake in a query file is reported.
- A repeated line is two records, even if it's because one log was named twice. If a line repeats a
  member's name, the last value counts.
- `NAME=` with no file is refused, even with `--check`. If two formats' names fit an argument, as
  `a` and `` `a=b` `` fit `a=b=c`, the shorter counts.
- One pipe under two names is refused even with `--check`. The first such pair is named.
- `--check` doesn't ask whether the logs that are given could hold the queries' events.
- `--since` and `--until` take a lowercase `t` or `z` and a space for the `T`, as RFC 3339 allows,
  but not the offsets `+01` and `+0100`, which a log may have. Digits past the nanosecond are
  dropped, as in a log.
- Lines outside the span that are read still count, and a late or unreadable one gets its warning.
- The line at which a log is said to be left (rule 13) may not exist yet, and it isn't counted, even
  if the merge had fetched it.
- After a signal, a log that a pipe was holding back "was waiting for another log", and for any other
  "the search was interrupted". After a failure, "it" or "another log" "couldn't be read".
- Blank lines are passed over. A line that no event picks is never reported as late.
- In a log that can hold no event at all, no line is counted as having no usable type.
- With several logs, the first line with no usable type is the first in their merged order.
- The timestamp of a line that's skipped for a bad field still counts as seen.
- The summary names each declared event that had no readable record, since a misspelled name would
  otherwise look like an absence. If no log has that event's format, it says so too.
- The notes on unseen events and unseen fields are together, in the order of the events. A record
  that's late, or outside the span, still counts as having had its fields.
- If one log can't be read partway through, all input stops there, and open absences are undecided.
- Once output is lost there's no summary. Lines that it had already fetched may still get warnings.
- SIGTERM acts as Ctrl-C does. After the report, the program ends by the signal that it received.
  The report waits for a slow reader, such as `less`. A second Ctrl-C, but not a second SIGTERM,
  gives it up. SIGHUP ends the program with no report.
- Timestamps keep nanoseconds, and are printed in UTC. Durations are rounded down to a microsecond.
- A leap second is read as the second after it. An RFC 3339 timestamp outside the years 0 to 9999 in
  UTC is unreadable.
- In a text, half of a surrogate pair such as `\ud800` is read as U+FFFD, so two texts that differ
  only there are equal.
- A window that ends after the year 9999 is printed as "the end of the year 9999", in JSON too.
- `as` is refused inside an absence, and for a variable that's already bound.
- Variables are printed in one spelling for each value, so 1.50 is 1.5. A number with over 40
  digits before its point gets an exponent, but isn't rounded.
- A number whose exponent has over 15 digits is unreadable, as `text or number` and as
  `number or text` too. A condition that's nested over 200 deep is refused.
