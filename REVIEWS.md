# Reviews

## 2027-01-06, of 6aec1be
One small bug. I found no match that README.md's rules forbid, no lost match and no panic.

### What I tried
- 3,000 random pairs of queries over three shuffled logs, with random spans and offsets. Each span
  gave exactly the matches that began in it, of those from another shuffle with no span.
- 30 forms of TIME, leap seconds, extreme durations, counts and numbers, and 4,000 mangled queries.
- Escaped and repeated names, nesting 100,000 deep, a 100 MB line, NULs, CRs and no last newline.
- Links, named pipes, `<(…)`, odd file names, 3,000 logs, a pipe that's quiet for over five minutes,
  a full or closed output, and output appended to the log. Files cut short, renamed and added to
  while they're read. Ctrl-C and SIGTERM. `--until` on open pipes and under `tail -f`.
- Ten queries on eight shapes of log, of 300,000 lines each. All took under 3 s, but see question 6.

### Bug
**After Ctrl-C, one unfinished file isn't named (minor).**
```
for e in paid shipped; do
  seq 2000000 | awk -v e=$e '{printf "{\"time\":\"2027-01-06T09:00:00.%07dZ\",\"type\":\"%s\",\"order\":%d,\"amount\":1}\n",$1,e,$1}' > $e.log
done
timeout -s INT 1 ./evq examples/orders.evq paid.log shipped.log > /dev/null
```
- Right: a note for each file. README.md says "each log is read to its end, or you're told where it
  was left when the input stops", and both were left over 1.6 million lines from their ends.
- Seen: only `paid.log:360849: not searched from here on, since it was waiting for another log`, and
  the summary. Nothing names shipped.log, so it looks as if that was searched in full.
- With paid.log alone there's no note at all. A file that's emptied while it's read gets
  `"c.log": it's busy` and exit 2, also with no line.

### For the owner to decide
README.md or NOTES.md allows each of these, but each could hurt. In 1 to 4, the exit code is 0.
1. **Should `--until` be able to hide the warning that an answer is wrong?**
   - `evq examples/orders.evq examples/orders.log --until 2027-01-06T09:01:00Z` says that order 1
     wasn't shipped. Its shipment is the very next line, 3 minutes late. Without `--until` there's
     the same match, but with a warning, the lateness to use, and exit 1.
   - One line that's dated 2072 by mistake, anywhere before the span, ends the run there with "the
     span is settled" and 0 matches. Without `--until`, the records after it are reported as late.
2. **Should a log that ends early confirm absences?** With a shipping log that ends at 08:59, and a
   payment log that goes on to 10:00, an order that was paid for at 09:00 is a confirmed match, with
   no note. A file is only read to the size that it had at the start, so the same goes for a live
   file that's given beside a pipe.
3. **Should a `when` take lines from an event that's declared after it, with no note?** Declare
   `event eu when has region { region: text? }` first, and use it in no query. An order whose
   `shipped` line has a region is then a confirmed match for "not shipped".
4. **Should a tie confirm an absence?** `attempt then failed then no attempt within 1m`, with an
   `attempt` at 09:00:00, and a `failed` and then an `attempt` at 09:00:01, gives two confirmed
   matches, though the retry came. That's likely in a log with whole seconds.
5. **Should `--until` stop sooner?** With `--until` 09:30, an order that's paid for at 09:29 and
   shipped at 09:31 keeps it waiting on a quiet pipe until a later line comes (NOTES.md's open
   question). And in `paid(order as $o) then shipped(order == $o)`, one `paid` that lacks its
   optional `order` keeps it reading to the end, though nothing could ever match that attempt.
6. **Is a condition that isn't indexed fast enough?** README.md's own
   `bid(amount as $a) then no bid(amount > $a) within 5m` takes 88 s on 100,000 equal bids, at 100 a
   second. The same number of lines takes 0.2 s with no condition. A join with an `or` in it, as in
   `no b(k == $k or v == $k)`, hadn't finished 300,000 lines after 25 s.
7. **Should an open absence in the middle of a query be listed?** If the input stops inside the hour
   of `paid then no shipped within 1h then refund`, it says "0 matches and 0 undecided".
