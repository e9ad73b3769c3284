# evq

evq searches JSON logs for sequences of events, including those where an expected event never came.
It answers questions such as "which orders were paid for, and then not shipped within an hour?" It
can read files, or follow a log as it's written.

To get started, read [Try it](#try-it) and [Write your own query](#write-your-own-query). The rest
is for when you need it: [Common jobs](#common-jobs),
[What's proved, and what's tested](#whats-proved-and-whats-tested), the [Reference](#reference) and
the [Limits](#limits).

## Try it
The query file [examples/orders.evq](examples/orders.evq) asks which orders were paid for, and then
neither shipped nor cancelled:

```
event paid { order: number, amount: number }
event shipped { order: number }
event cancelled { order: number }

query unshipped {
  paid(order as $order, amount as $amount)
  then no shipped(order == $order) or cancelled(order == $order) within 1h
}
```

Build the program, and run that query on the example's log. `--lateness 5m` lets the log be up to
five minutes out of order.

```
$ stet build -o evq
$ ./evq examples/orders.evq examples/orders.log --lateness 5m
match unshipped at 2027-01-06T10:05:00Z: $order=2 $amount=149.5
  {"time":"2027-01-06T09:05:00Z","type":"paid","order":2,"amount":149.5}
undecided unshipped until the logs pass 2027-01-06T11:07:00Z: $order=4 $amount=60
  {"time":"2027-01-06T10:02:00Z","type":"paid","order":4,"amount":60}
evq: 1 match and 1 undecided in 7 lines
```

Order 2 is a *match*, because its hour went by with no shipment. Order 4 is *undecided*, because the
log ends before its hour does, so its shipment could still come.

## Write your own query
Start with a log that has one JSON object on each line. Each needs a timestamp in `time`, and its
event's name in `type`. Save this one as jobs.log:

```
{"time":"2027-01-06T09:00:00Z","type":"started","job":"backup"}
{"time":"2027-01-06T09:01:00Z","type":"started","job":"report"}
{"time":"2027-01-06T09:30:00Z","type":"finished","job":"backup"}
```

In a query file, declare each event that you care about, with the fields that you need. A field is
`text`, a `number` or a `bool`. Then list the query's steps in order. Save this as jobs.evq:

```
event started { job: text }
event finished { job: text }

query slow {
  started(job as $job)
  then no finished(job == $job) within 10m
}
```

`job as $job` keeps a field's value in a variable, and `job == $job` asks a later event for the same
value. `no` asks for an *absence*, and `within` gives it a *window*. Both of these jobs were slow:

```
$ ./evq jobs.evq jobs.log
match slow at 2027-01-06T09:10:00Z: $job="backup"
  {"time":"2027-01-06T09:00:00Z","type":"started","job":"backup"}
match slow at 2027-01-06T09:11:00Z: $job="report"
  {"time":"2027-01-06T09:01:00Z","type":"started","job":"report"}
evq: 2 matches and 0 undecided in 3 lines
```

A query starts with an event, and can go on with any of these steps:

| Step | What it asks for |
|-|-|
| `then b` | The first `b` that fits, after the previous step. |
| `then every b` | Each such `b`, in a match of its own. |
| `then b within 5m` | A `b` that comes at most 5 minutes after the previous step ended. |
| `then no b within 5m` | No `b` in those 5 minutes. A following step starts after them. |
| `then no b before c` | A `c`, with no `b` between the previous step and it. |

[examples/logins.evq](examples/logins.evq) shows more of the language. Run it with
`./evq examples/logins.evq examples/logins.log --json`.

## Common jobs

### Follow a live log
If you name no log, evq reads standard input, as in `tail -f jobs.log | ./evq jobs.evq`. It prints
each match once nothing can change it. Ctrl-C stops the input and lists what's undecided.

### Search several services' logs
evq merges its logs by time, and each can have its own format. In
[examples/services.evq](examples/services.evq), the payment service logs `"time":1799226000123` and
`"orderId":1001`. The depot logs `"ts":1799227800.5`, `"msg":"order 1001 shipped"` and
`"order_id":"1001"`. A `log` block describes each format, and an argument names it before its file:

```
log pay { time: time in ms, type: msg }
log depot { time: ts in s }

event `payment captured` from pay { orderId: text or number }
event shipped from depot when msg contains "shipped" { msg: text, order_id: text }

query unshipped {
  `payment captured`(orderId as $order)
  then no shipped(order_id == $order) within 1h
}
```
```
$ ./evq examples/services.evq pay=examples/pay.log depot=examples/depot.log
match unshipped at 2027-01-06T10:05:00Z: $order="1003"
  {"time":1799226300000,"msg":"payment captured","orderId":1003}
undecided unshipped until the logs pass 2027-01-06T11:02:00Z: $order="A-7"
  {"time":1799229720000,"msg":"payment captured","orderId":"A-7"}
evq: 1 match and 1 undecided in 10 lines
```

### Search one span of time
`--since` and `--until` select the matches that begin in a *span*. Of the first example's orders,
this leaves out number 4, which was paid for at 10:02:

```
$ ./evq examples/orders.evq examples/orders.log --lateness 5m \
    --since 2027-01-06T09:00:00Z --until 2027-01-06T10:00:00Z
match unshipped at 2027-01-06T10:05:00Z: $order=2 $amount=149.5
  {"time":"2027-01-06T09:05:00Z","type":"paid","order":2,"amount":149.5}
evq: examples/orders.log:8: not searched from here on, since the span is settled
evq: the newest timestamp was 2027-01-06T10:30:00Z, at examples/orders.log:7
evq: 1 match and 0 undecided in 7 lines
```

## What's proved, and what's tested
[src/meaning.stet](src/meaning.stet) defines a query's matches, in a few slow and plain functions
that follow the [Reference](#reference). `stet prove --thorough` checks the proofs, and
`stet test --thorough --scripts` runs the tests.

### Proved
These rules are proved for all inputs, of any run that doesn't panic. They speak only of the lines
that were read, and of the records among them that were within the lateness. So an absence can be
confirmed though its event is in a late or unreadable line.

- **Refusal.** In an accepted query, every comparison has matching types, and every variable that's
  used is bound by an earlier step and has its field's type. It starts with an event, and each
  absence has an end. An event's `when` has matching types too, and no variable. No log is read
  until the query is accepted.
- **Missing logs.** No log is opened or searched if a query mentions an event from a format that
  none of the logs has.
- **Every match, once.** By the time the input stops, the search has found each match that the
  definition gives, once, and no others. That includes the undecided ones.
- **Matches are true.** A match's records were in the logs, fit their steps, and came in order and
  within their windows. No forbidden record lies inside one of its absences.
  [src/truth.stet](src/truth.stet) says this separately, as a check on the definition.
- **Tied records.** Records with one timestamp can only be taken in one order. A forbidden record
  that's level with an absence's opening record breaks the absence, apart from the two exceptions in
  [Ties](#ties). Any other tie with an absence's start, or with the event that ends it, goes by that
  order, and so may fall outside the absence.
- **Verdicts.** A match with an absence is confirmed exactly when the newest timestamp has passed
  the end of all its absences plus the lateness. Otherwise it's undecided, and is only reported once
  the input stops. A match with no absence is never undecided.
- **Reordering.** Two orders of the same records, both within the lateness, give the same matches
  with the same verdicts.
- **Spans.** No match began outside the span. Of the matches that the same records give with no
  span, you get exactly those that began in it.
- **Stopping early.** It doesn't stop early until the newest timestamp has reached `--until` plus
  the lateness, and reading on couldn't give another match, confirmed or undecided. Ctrl-C, or a log
  that fails, can stop it sooner.
- **Skipped lines.** A record is skipped as late exactly when it's more than the lateness behind the
  newest timestamp, and each other record is searched. Each late record and each unreadable line
  gets a warning. A line that no event picks gets none, however late it is.
- **Printing.** Whatever the search finds is printed, even after Ctrl-C or a log that fails, unless
  the program is killed first or its output can't be written.
- **Unfinished logs.** The merge counts a log as unfinished until a read has found its end, even if
  a read fails or is interrupted.
- **Lost output.** It only asks a log for a line that it hasn't already fetched once all that it has
  printed has been written. It reads no more after it has found that a write failed.

### Only tested
But for the last two above, the proofs start from a query that's been parsed and checked, and from
lines that have been read and merged. They end where a match is handed over to be written. So the
rest is only tested:

- **Queries.** A query's text is turned into the steps and conditions that it says, and valid
  queries are accepted. The search is given the queries and the lateness that you asked for.
- **Arguments.** Each argument stands for the right file and format, and a pipe that's given twice
  is refused. `--since` and `--until` stand for the right instants, and a bad span is refused.
- **Reading.** Each log is read in its format, and the logs are merged by time. The right event
  picks each line, and records are told apart from lines that no event picks or that can't be read.
- **Values.** A timestamp is the same instant in each form, and `text or number` and
  `number or text` convert as described. Numbers are ordered and printed correctly, and 1.50 equals
  1.5.
- **Stopping.** It does stop early, at the first line that [Spans](#spans) describes. Each log is
  read to its end, or you're told where it was left, and why. The first Ctrl-C doesn't cut the
  report short, however slow its reader is.
- **Output.** A match is printed as soon as it's settled, and in order. Reordering changes no byte
  of the output, even with other lines among the records. It reports lost output and exits, and a
  slow reader is no failure. The words of the output, the warnings and the summary are only tested
  too, and so is the exit code.
- **Running.** It doesn't panic or hang, and it's as fast as described. Some things are checked as
  it runs, and would stop it: that compared values have one type, that indexes are in range, and
  that nothing overflows.

The tests compare the whole command with a slow model, which shares no code with the search or the
definition. They use random queries, and up to three logs in different formats, with late, ignored
and unreadable lines, and check the line at which each match is printed. With random spans, they
check the line at which it stops, and that the matches are those of the whole logs. A second model
says which event picks a line, for random uses of `from`, `when` and the field types. Half a million
lines in two orders give the same output, byte for byte.

## Reference

### The command
`evq QUERY [LOG...]` merges its logs by time. It reads standard input if there are none, or for `-`.
Matches go to standard output, and warnings and a summary go to standard error.

| Option | What it does |
|-|-|
| `-l`, `--lateness TIME` | Says how far a record may be behind the newest timestamp before it. The default is `0s`. |
| `--since TIME` | Keeps only the matches that begin at or after this RFC 3339 timestamp. |
| `--until TIME` | Keeps only the matches that begin before this one. It exits once they're settled. |
| `--json` | Prints one object per match, with `query`, `status` (`match` or `undecided`), `until` if it's undecided, `end`, `variables` and `records`. |
| `--check` | Checks the query file, and reads no log. |

| Exit code | What it means |
|-|-|
| 0 | It skipped no line, whether or not anything matched. |
| 1 | It skipped a line that was late or unreadable. |
| 2 | It refused the query or an option, or a log couldn't be read. |
| 101 | Its output couldn't be written. |

When a write fails, it says so and exits without waiting for more input. It waits for a slow reader,
and a closed pipe, as after `| head`, ends it quietly. After a signal, or a log that fails, a note
for each log that hadn't ended says from which line it wasn't searched, and why.

### The language
```
file      = { event | query | log }                       # starts a comment
event     = "event" name [ "from" name ] [ "when" condition ]
            "{" { field ":" type [ "?" ] "," } "}"
type      = "text" | "number" | "bool"                    ? allows it to be missing or null
          | "text" "or" "number" | "number" "or" "text"
log       = "log" [ name ] "{" { setting "," } "}"
setting   = "time" ":" field [ "in" ( "s" | "ms" | "us" | "ns" ) ] | "type" ":" field
query     = "query" name [ window ] "{" pattern { "then" step } "}"
step      = [ absence "before" ] [ "every" ] pattern [ window ] | absence [ window ]
absence   = "no" pattern { "or" pattern }
window    = "within" duration                             250ms, 90s, 1h30m, 2d
pattern   = name [ "(" { ( field "as" $variable | condition ) "," } ")" ]
condition = operand operator operand | "has" operand | "not" condition
          | condition "and" condition | condition "or" condition | "(" condition ")"
operator  = "==" | "!=" | "<" | "<=" | ">" | ">=" | "contains"
operand   = field | $variable | "a JSON string" | -1.5 | true | false
field     = name { "." name }                             user.id is a nested member
name      = a_word | `anything in backticks`
```
The last comma of a list is optional. `not` binds tighter than `and`, and `and` than `or`.

**Variables.** Only `field as $x` binds a variable, and only later steps can use it, so a misspelled
one is always refused.

**Comparisons.** Both sides need the same type. Numbers are exact, and texts compare by their bytes.
Any comparison with a missing value is false, and `has` tests whether a value is there.

**Windows.** A window includes its end. In `query q within 1h`, all of a match's records are within
an hour of its first. There, a last `no b` that follows an event needs no window of its own, and
then lasts until that hour ends.

**Overlaps.** Every record that fits the first step begins its own *attempt*, and matches may share
records. An attempt doesn't go back to try a later `b` when the first leads nowhere. Ask for that
with `every`.

**Undecided matches.** An absence is confirmed once the newest timestamp is past its end plus the
lateness. If the input stops sooner, a match that has all its events is reported as undecided. A
sequence that still lacks an event isn't reported, even if the input stops inside an absence.

### Ties
Records with one timestamp are taken in the order of the first pattern that each fits, ignoring
conditions that have variables, and then in the order of their text. So a `shipped` with the same
timestamp as its `paid` follows it, whichever was logged first. Two records are *level* if only
their text orders them.

Where an absence directly follows a step that took a record, that's its *opening record*. A record
that's level with it is inside the absence, whichever text is the lesser. So with bids of 95 and 100
in one second, `bid(amount as $a) then no bid(amount > $a) within 5m` matches only the 100.

There are two exceptions, in which a level record that's put first stays outside:
- The absence forbids the opening record itself. So `beat then no beat within 1m` gives one match
  after two tied last beats.
- The level record is one of the match's own, or an exact repeat of one.

### Logs
Each line is a JSON object with an RFC 3339 `time`, and its event's name in `type`. To use other
members, put `log { time: ts, type: meta.kind }` in the query file. Undeclared members are ignored.

**Formats.** A `log` block with a name, such as `log pay { type: msg }`, declares a format. Its
defaults are `time` and `type`, whatever the unnamed block says. The argument `pay=FILE` reads a
file in that format, and `pay=-` reads standard input. Several logs may share a format. Any other
argument, even one with `=`, is a file for the unnamed block.

Only logs of that format can hold an `event paid from pay`, and any log can hold an event with no
`from`. If a query mentions an event that none of your logs could hold, the run is refused.
`--check` needs no logs, and doesn't ask that of any that you give it.

**Times.** With `time: ts in s`, or `in ms`, `in us` or `in ns`, the time counts those units since
1970 in UTC. It's a JSON number, or a text that's exactly one. Fractions and exponents are exact,
and are rounded down to a nanosecond. Anything else there, even RFC 3339, makes the line unreadable.
So does a count outside the years 1980 to 9999, so that a wrong unit is noticed.

**Fields.** `text or number` is a text field that also takes a number, as the text that a variable
would print for it. So 1001 and 1.001e3 are `"1001"`, which isn't `"01001"`. `number or text` is a
number field that also takes a text that's exactly a JSON number, such as `"502"`.

A misspelled optional field can look like an absence. So the summary names each one that was missing
or null in every readable record of its event, if the event had any.

**Picking by `when`.** In `event failed when status >= 500 { status: number }`, the condition picks
the event's lines, and the type plays no part. It may use the event's fields, but no variables, and
a field that's unreadable counts as missing. A line is the first event, in the order declared, that
its log can hold and that picks it, by `when` or by type. A bad field then skips the line.

**Ignored lines.** A line that no event picks is ignored, though its timestamp counts as seen. The
summary counts it as having "no usable type", and says where the first such line is, in two cases:
- Its type is missing or isn't text, unless its log can only hold events with `when`.
- A `when` for its log mentions a field that's present, not null, and unreadable.

**Skipped lines.** A record that's later than the lateness, or a line that can't be read, is skipped
with a warning, since the matches may then be wrong. The summary says what lateness would have been
enough.

### Spans
A match, confirmed or undecided, is in the span if its first record is. Its other records and its
absences may run past `--until`. Either option may be left out, and `--since` has to be the earlier.
Each takes any offset and counts to the nanosecond, whatever form the logs' times have.

With `--until`, it stops reading and exits, even on an open pipe, at the first line where both of
these hold:
- The newest timestamp has reached `--until` plus the lateness, so no more matches can begin.
- No attempt that began in the span is still open. One ends when the newest timestamp has passed its
  window's end, or the record that ends it, plus the lateness.

A note then says where each log was left. Another gives the newest timestamp, and the first line
that had it. The warnings, the counts and the exit code go by the lines that were read, including
those outside the span.

## Limits

### An absence can be confirmed though its event came
- **One timestamp is far in the future.** There's one newest timestamp for all the logs, and no
  limit on how far it jumps, so a wrong one confirms every open absence. The records after it are
  reported as late, but if there are none, there's no warning.
- **A log ends early.** It counts as silent while the others go on. If the shipping log stops at
  10:00 and the payment log goes on to 12:00, shipments count as absent until 12:00.
- **Logs differ in precision.** That can put an event before its cause. If a `paid` is at
  09:00:00.123, and its `shipped` is in a log that writes only 09:00:00, the order counts as
  unshipped, whatever the lateness.
- **Records tie without being level with an opening record.** A log can't settle such a tie, so the
  order in [Ties](#ties) decides it. In `attempt then failed then no attempt`, an `attempt` with the
  `failed`'s timestamp counts as before it. At the end of `no b before c`, a `b` with the `c`'s
  timestamp counts as after it if the `c` fits an earlier pattern, or if they're level and the `c`
  has the lesser text. Only finer timestamps can tell these apart.
- **Another event takes the line.** An event that loses its lines to an earlier one counts as
  absent, so declare a narrow `when` before a wide one. A `when` that can't read its field isn't
  noted if another event takes the line.

### With `--until`
- It goes by the logs' timestamps and not by the clock, so a quiet log keeps it waiting. So does a
  step with no window, until its event comes, or with `every` until the input ends.
- A late or unreadable line after the stop is never seen. You get no warning of it, and it doesn't
  change the exit code, even if it holds an event that was reported as absent.
- A wrong timestamp far in the future can settle the span, even before it begins. The run stops
  there, so the span's later matches are missed, with no warning and no change to the exit code. A
  log can't say whether a jump is wrong, so check the note that gives the newest timestamp.

### Files and pipes
- The merge needs a line from each open log, so a quiet pipe holds back the others.
- A pipe can only be read once, so one that's given twice, under any names, is refused. An ordinary
  file may be given twice.
- A terminal or another device is accepted under two names. Lines that are typed at
  `a=- b=/dev/stdin` then each reach only one of the two logs.
- A file is read to the size that it had at the start, and it's an error if it's found to be
  shorter. But a file that's rewritten while it's read may go unnoticed.

### Speed and memory
- It reads about 400,000 lines a second. It holds only the records inside the lateness and the
  attempts that are still open, but a step with no window waits until the input ends.
- Give each step a `field == $variable` condition where you can, because those are indexed. Other
  conditions with variables are tried against each attempt that the index leaves, and each level
  record.
- `every` before another step can take quadratic time, even when it's indexed.
