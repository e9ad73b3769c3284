# Reviews
The three bugs below have been fixed, and the owner has settled the 14 questions. README.md and
NOTES.md say what holds today.

## 2027-01-06, of 6aec1be
One small bug. I found no match that README.md's rules forbid, no lost match and no panic.

### What I tried
- 3,000 random pairs of queries over three shuffled logs, with random spans and offsets. Each span
  gave exactly the matches that began in it, of those from another shuffle with no span.
- 30 forms of TIME, leap seconds, extreme durations, counts and numbers, and 4,000 mangled queries.
- Escaped and repeated names, nesting 100,000 deep, a 100 MB line, NULs, CRs and no last newline.
- Links, named pipes, `<(…)`, odd file names, 3,000 logs, a pipe that's quiet for over five minutes,
  a full or closed output, and output appended to the log. Files cut short, renamed and added to
  while they're read. Ctrl-C and SIGTERM. `--until` on open pipes and under `tail -f`.
- Ten queries on eight shapes of log, of 300,000 lines each. All took under 3 s, but see question 6.

### Bug
**After Ctrl-C, one unfinished file isn't named (minor).**
```
for e in paid shipped; do
  seq 2000000 | awk -v e=$e '{printf "{\"time\":\"2027-01-06T09:00:00.%07dZ\",\"type\":\"%s\",\"order\":%d,\"amount\":1}\n",$1,e,$1}' > $e.log
done
timeout -s INT 1 ./evq examples/orders.evq paid.log shipped.log > /dev/null
```
- Right: a note for each file. README.md says "each log is read to its end, or you're told where it
  was left when the input stops", and both were left over 1.6 million lines from their ends.
- Seen: only `paid.log:360849: not searched from here on, since it was waiting for another log`, and
  the summary. Nothing names shipped.log, so it looks as if that was searched in full.
- With paid.log alone there's no note at all. A file that's emptied while it's read gets
  `"c.log": it's busy` and exit 2, also with no line.

### For the owner to decide
README.md or NOTES.md allows each of these, but each could hurt. In 1 to 4, the exit code is 0.
1. **Should `--until` be able to hide the warning that an answer is wrong?**
   - `evq examples/orders.evq examples/orders.log --until 2027-01-06T09:01:00Z` says that order 1
     wasn't shipped. Its shipment is the very next line, 3 minutes late. Without `--until` there's
     the same match, but with a warning, the lateness to use, and exit 1.
   - One line that's dated 2072 by mistake, anywhere before the span, ends the run there with "the
     span is settled" and 0 matches. Without `--until`, the records after it are reported as late.
2. **Should a log that ends early confirm absences?** With a shipping log that ends at 08:59, and a
   payment log that goes on to 10:00, an order that was paid for at 09:00 is a confirmed match, with
   no note. A file is only read to the size that it had at the start, so the same goes for a live
   file that's given beside a pipe.
3. **Should a `when` take lines from an event that's declared after it, with no note?** Declare
   `event eu when has region { region: text? }` first, and use it in no query. An order whose
   `shipped` line has a region is then a confirmed match for "not shipped".
4. **Should a tie confirm an absence?** `attempt then failed then no attempt within 1m`, with an
   `attempt` at 09:00:00, and a `failed` and then an `attempt` at 09:00:01, gives two confirmed
   matches, though the retry came. That's likely in a log with whole seconds.
5. **Should `--until` stop sooner?** With `--until` 09:30, an order that's paid for at 09:29 and
   shipped at 09:31 keeps it waiting on a quiet pipe until a later line comes (NOTES.md's open
   question). And in `paid(order as $o) then shipped(order == $o)`, one `paid` that lacks its
   optional `order` keeps it reading to the end, though nothing could ever match that attempt.
6. **Is a condition that isn't indexed fast enough?** README.md's own
   `bid(amount as $a) then no bid(amount > $a) within 5m` takes 88 s on 100,000 equal bids, at 100 a
   second. The same number of lines takes 0.2 s with no condition. A join with an `or` in it, as in
   `no b(k == $k or v == $k)`, hadn't finished 300,000 lines after 25 s.
7. **Should an open absence in the middle of a query be listed?** If the input stops inside the hour
   of `paid then no shipped within 1h then refund`, it says "0 matches and 0 undecided".

## 2027-01-06, of 05f6362
Two bugs, both in how it meets pipes and files. I found none in the language or the search. The code
is the same as above, so that review's bug and questions stand.

### What I tried
- 3,000 random queries against a new model, written from README.md, with keywords as names, nested
  conditions and shuffled records (but no ties). All agreed.
- 40,000 pairs of numbers in odd spellings, 100,000 timestamps in every unit and with random
  offsets, and 31,000 mangled JSON lines. All agreed with Python's exact answers.
- 760 Ctrl-Cs and SIGTERMs that also killed the `tail -f` that fed it, at a terminal, under load and
  while suspended. None confirmed an absence. Also `nohup`, and Ctrl-C in the middle of a line.
- Sockets, non-blocking pipes, a byte at a time, closed standard streams, output that stalls for
  40 s, named pipes that are opened late, `=` in paths, gzip and UTF-16, and its own `--json` as a log.
- 5 million lines (13 MB of memory, as for half a million), 3 million open attempts (9 s, 2.2 GB),
  2 million records with one timestamp, 200 queries at once, and a condition with 2,000 `or`s.

### Bugs
**1. After one failed write, it follows a live log but never prints again, and doesn't say so.**
Here a limit on the file's size stands for a disk that's full for a moment. Run it in bash.
```
for h in $(seq 10 2 22); do
  echo '{"time":"2027-01-06T'$h':00:00Z","type":"paid","order":'$h',"amount":1}'; sleep 1
done | (trap '' XFSZ; exec prlimit --fsize=200:unlimited ./evq examples/orders.evq > out) &
sleep 2.5; prlimit --pid $! --fsize=unlimited; wait $!
```
- Right: it says so and exits with 101 when the write fails, or else prints the later matches.
  README.md says that it "prints each match once nothing can change it, so it can follow `tail -f`",
  and exits "with 101 if its output can't be written".
- Seen: `out` stops partway through the second of six matches. The other four and the undecided one
  are dropped, though there's room for them by then. It keeps reading, with nothing on standard
  error. The message and exit 101 only come when the input stops, which under `tail -f` may be days
  later. Until then it looks as if every order is being shipped.
- `(cat examples/orders.log; sleep 60) | ./evq examples/orders.evq -l 5m > /dev/full` shows the
  silence more simply.

**2. A pipe that's given under two names loses records, and confirms a false absence (minor).**
Someone with two formats in one stream might try this, once `a=- b=-` has been refused.
```
echo 'log a {} log b {} event paid from a { n: number } event shipped from b { n: number }
  query q { paid(n as $n) then no shipped(n == $n) within 1h }' > q.evq
r() { echo '{"time":"2027-01-06T'$1':00Z","type":"'$2'","n":'$3'}'; sleep 0.2; }
{ r 09:00 paid 1; r 09:01 shipped 1; r 09:02 paid 2; r 09:03 other 0; r 09:04 shipped 2
  r 12:00 other 0; } | ./evq q.evq a=- b=/dev/stdin
```
- Right: a refusal, as for `a=- b=-`, or no match, since both orders were shipped. NOTES.md says that
  a log that's named twice gives each line twice. The same lines from a file give 0 matches in 12
  lines, with these arguments too.
- Seen: a confirmed match for order 2, "in 6 lines", with no warning and exit 0. Each line reached
  only one of the two formats.

### For the owner to decide
These go on from the questions above. The documents allow each, and the exit code is 0.

8. **Should the summary name an optional field that no record had?** Misspell one, as in
   `event shipped { order_id: number? }` and `no shipped(order_id == $o)`, and the shipped orders in
   examples/orders.log are confirmed as not shipped, with no note. A misspelled event gets one.
9. **Should a `when` that can't read its field be noted when a later event takes the line?** Declare
   `event failed when status >= 500 { status: number }`, and then
   `event request when has path { path: text? }`. A line with `"status":"502"` and a path is a
   `request`, so `no failed` is confirmed across it, and the summary counts nothing.
10. **Should a log that's named twice be read twice?** With `a.log` and a link to it, as a `*.log`
    might give, one failure matches `failed then failed within 1m`.
11. **What should happen when logs differ in precision?** A `paid` at 09:00:00.123, and its `shipped`
    in the same second in a log that writes only 09:00:00, give a confirmed "not shipped". It isn't
    a tie, and no lateness helps. README.md doesn't warn of it.
12. **Should a file that's rewritten in place be noticed?** If it's emptied and is back to its old
    size before the next read, the search goes on in the new text. Of 100,000 old lines, 1,062 were
    searched, and the summary said 100,000 lines with no warning.
13. **Is `every` in the middle of a query fast enough?** With every step indexed, as README.md asks,
    `paid(s as $s) then every paid(s == $s) within 10m then shipped(s == $s) within 1s` takes 107 s
    to find nothing in 40,000 `paid` lines, at 100 a second with 7 values of `s`. Half as many take
    18 s. Without `every` it takes 0.06 s.
14. **Should a query that can never match be refused?**
    `query q within 30m { paid then no shipped within 1h then refund }` is accepted, and finds nothing.
