# evq

Finds ordered sequences of events in structured logs, including those where an expected event
never came. Build it with `stet build -o evq`.

[examples/orders.evq](examples/orders.evq) asks which orders were paid for and then not shipped:

```
event paid { order: number, amount: number }
event shipped { order: number }
event cancelled { order: number }

query unshipped {
  paid(order as $order, amount as $amount)
  then no shipped(order == $order) or cancelled(order == $order) within 1h
}
```
```
$ ./evq examples/orders.evq examples/orders.log --lateness 5m
match unshipped at 2027-01-06T10:05:00Z: $order=2 $amount=149.5
  {"time":"2027-01-06T09:05:00Z","type":"paid","order":2,"amount":149.5}
undecided unshipped until the logs pass 2027-01-06T11:07:00Z: $order=4 $amount=60
  {"time":"2027-01-06T10:02:00Z","type":"paid","order":4,"amount":60}
evq: 1 match and 1 undecided in 7 lines
```
[examples/logins.evq](examples/logins.evq) shows more of the language:
`./evq examples/logins.evq examples/logins.log --json`.

[examples/services.evq](examples/services.evq) reads two services' logs as they're written. Payments
logs `"time":1799226000123` and `"orderId":1001`, and the depot logs `"ts":1799227800.5`,
`"msg":"order 1001 shipped"` and `"order_id":"1001"`:

```
log pay { time: time in ms, type: msg }
log depot { time: ts in s }

event `payment captured` from pay { orderId: text or number }
event shipped from depot when msg contains "shipped" { msg: text, order_id: text }

query unshipped {
  `payment captured`(orderId as $order)
  then no shipped(order_id == $order) within 1h
}
```
```
$ ./evq examples/services.evq pay=examples/pay.log depot=examples/depot.log
match unshipped at 2027-01-06T10:05:00Z: $order="1003"
  {"time":1799226300000,"msg":"payment captured","orderId":1003}
undecided unshipped until the logs pass 2027-01-06T11:02:00Z: $order="A-7"
  {"time":1799229720000,"msg":"payment captured","orderId":"A-7"}
evq: 1 match and 1 undecided in 10 lines
```

## The command
`evq QUERY [LOG...]` merges its logs by time, or reads standard input if there are none (or for
`-`). It prints each match once nothing can change it, so it can follow `tail -f`. Ctrl-C stops the
input and lists what's undecided. The merge needs a line from each open log, so a quiet pipe holds
back the others. After a signal, or a log that fails, a note for each log that hadn't ended says
from which line it wasn't searched, and why. Warnings and a summary go to standard error.

A pipe can only be read once, so one that's given twice, under any names, is refused. An ordinary
file may be given twice. So may a terminal or another device, but then lines that are typed at
`a=- b=/dev/stdin` each reach only one of the two logs.

| Option | |
|-|-|
| `-l`, `--lateness TIME` | How far a record may be behind the newest timestamp before it. The default is `0s`. |
| `--since TIME` | Only the matches that begin at or after this RFC 3339 timestamp. |
| `--until TIME` | Only the matches that begin before this one. It exits once they're settled. |
| `--json` | One object per match, with `query`, `status` (`match` or `undecided`), `until` if it's undecided, `end`, `variables` and `records`. |
| `--check` | Check the query file, and read no log. |

It exits with 0 whether or not anything matched, with 1 if it skipped a line, with 2 for a refused
query, a bad option or a log that can't be read, and with 101 if its output can't be written. It
says so and exits when a write fails, without waiting for more input. It waits for a slow reader,
and a closed pipe, as after `| head`, ends it quietly.

### One span of time
Of the first example's orders, this leaves out number 4, which was paid for at 10:02:

```
$ ./evq examples/orders.evq examples/orders.log --lateness 5m \
    --since 2027-01-06T09:00:00Z --until 2027-01-06T10:00:00Z
match unshipped at 2027-01-06T10:05:00Z: $order=2 $amount=149.5
  {"time":"2027-01-06T09:05:00Z","type":"paid","order":2,"amount":149.5}
evq: examples/orders.log:8: not searched from here on, since the span is settled
evq: the newest timestamp was 2027-01-06T10:30:00Z, at examples/orders.log:7
evq: 1 match and 0 undecided in 7 lines
```
A match, confirmed or undecided, is in the span if its first record is. Its other records and its
absences may run past `--until`. Either option may be left out, and `--since` has to be the earlier.
Each takes any offset and counts to the nanosecond, whatever form the logs' times have.

With `--until`, it stops reading and exits, even on an open pipe, at the first line where:
- The newest timestamp has reached `--until` plus the lateness, so no more matches can begin.
- No attempt that began in the span is still open. One ends when the newest timestamp has passed its
  window's end, or the record that ends it, plus the lateness.

So it goes by the logs' timestamps and not by the clock, and a quiet log keeps it waiting. So does a
step with no window, until its event comes, or with `every` until the input ends. The counts and the
exit code go by the lines that were read, including those outside the span. A late or unreadable
line after the stop is never seen, so a note says where each log was left. Another gives the newest
timestamp, and the first line that had it.

## Logs
Each line is a JSON object with an RFC 3339 `time`, and its event's name in `type`. To use other
members, put `log { time: ts, type: meta.kind }` in the query file. Undeclared members are ignored.
So are lines of undeclared types, though their timestamps count as seen. The same goes for a line
with no usable type, but the summary counts those, and says where the first is.

**Formats.** A `log` block with a name, such as `log pay { type: msg }`, declares a format. Its
defaults are `time` and `type`, whatever the unnamed block says. The argument `pay=FILE` reads a
file in that format, and `pay=-` reads standard input. Several logs may share a format. Any other
argument, even one with `=`, is a file for the unnamed block.

Only logs of that format can hold an `event paid from pay`, and any log can hold an event with no
`from`. If a query mentions an event that none of your logs could hold, the run is refused.
`--check` needs no logs, and doesn't ask that of any that you give it.

**Picking by `when`.** In `event failed when status >= 500 { status: number }`, the condition picks
the event's lines, and the type plays no part. It may use the event's fields, but no variables, and
a field that's unreadable counts as missing. A line is the first event, in the order declared, that
its log can hold and that picks it, by `when` or by type. A bad field then skips the line. Declare
a narrow `when` before a wide one: an event that loses its lines to an earlier one counts as absent.

A line that no event picks is ignored. The summary counts it under "no usable type" if its type is
missing or isn't text, unless its log can only hold events with `when`. It also does if a `when` for
its log mentions a field that's present, not null, and unreadable. But a `when` that can't read its
field isn't noted if another event takes the line.

**Times.** With `time: ts in s`, or `in ms`, `in us` or `in ns`, the time counts those units since
1970 in UTC, as a JSON number or a text that's exactly one. Fractions and exponents are exact,
rounded down to a nanosecond. Anything else there, even RFC 3339, makes the line unreadable. So does
a count outside the years 1980 to 9999, so that a wrong unit is noticed.

Logs that differ in precision can put an event before its cause. If a `paid` is at 09:00:00.123, and
its `shipped` is in a log that writes only 09:00:00, the order counts as unshipped, whatever the
lateness.

**Fields.** `text or number` is a text field that also takes a number, as the text that a variable
would print for it. So 1001 and 1.001e3 are `"1001"`, which isn't `"01001"`. `number or text` is a
number field that also takes a text that's exactly a JSON number, such as `"502"`.

A misspelled optional field can look like an absence. So the summary names each one that was missing
or null in every readable record of its event, if the event had any.

A record that's later than the lateness, or a line that can't be read, is skipped with a warning,
since the matches may then be wrong. The summary says what lateness would have been enough.

A file is read to the size that it had at the start, and it's an error if it's found to be shorter.
But a file that's rewritten while it's read may go unnoticed.

## The language
```
file      = { event | query | log }                       # starts a comment
event     = "event" name [ "from" name ] [ "when" condition ]
            "{" { field ":" type [ "?" ] "," } "}"
type      = "text" | "number" | "bool"                    ? allows it to be missing or null
          | "text" "or" "number" | "number" "or" "text"
log       = "log" [ name ] "{" { setting "," } "}"
setting   = "time" ":" field [ "in" ( "s" | "ms" | "us" | "ns" ) ] | "type" ":" field
query     = "query" name [ window ] "{" pattern { "then" step } "}"
step      = [ absence "before" ] [ "every" ] pattern [ window ] | absence [ window ]
absence   = "no" pattern { "or" pattern }
window    = "within" duration                             250ms, 90s, 1h30m, 2d
pattern   = name [ "(" { ( field "as" $variable | condition ) "," } ")" ]
condition = operand operator operand | "has" operand | "not" condition
          | condition "and" condition | condition "or" condition | "(" condition ")"
operator  = "==" | "!=" | "<" | "<=" | ">" | ">=" | "contains"
operand   = field | $variable | "a JSON string" | -1.5 | true | false
field     = name { "." name }                             user.id is a nested member
name      = a_word | `anything in backticks`
```
The last comma of a list is optional. `not` binds tighter than `and`, and `and` than `or`.

**Variables.** Only `field as $x` binds one, and only later steps can use it, so a misspelled
variable is always refused. Both sides of a comparison need the same type. Numbers are exact, and
texts compare by their bytes. Any comparison with a missing value is false; `has` tests for one.

| Step | Meaning |
|-|-|
| `then b` | The first `b` that fits, after the previous step. |
| `then every b` | Each such `b`, in a match of its own. |
| `then b within 5m` | It comes at most 5 minutes after the previous step ended. |
| `then no b within 5m` | No `b` comes in those 5 minutes. A following step starts after them. |
| `then no b before c` | A `c`, with no `b` between the previous step and it. |
| `query q within 1h` | All of a match's records are within an hour of its first. A last `no b` that follows an event needs no window of its own, and then lasts until that hour ends. |

**Overlaps.** Every record that fits the first step begins its own attempt, and matches may share
records. An attempt doesn't go back to try a later `b` when the first leads nowhere: ask for that
with `every`.

**Ties.** A window includes its end. Records with one timestamp are taken in the order of the first
pattern that each fits (ignoring conditions that have variables), and then of their text. So a
`shipped` with the same timestamp as its `paid` follows it, whichever was logged first.

Two records are *level* if only their text orders them. Where an absence directly follows a step
that took a record, its *opening record*, one that's level with that record is inside the absence,
whichever text is the lesser. So with bids of 95 and 100 in one second,
`bid(amount as $a) then no bid(amount > $a) within 5m` matches only the 100. There are two
exceptions, in which a level record that's put first stays outside:
- The absence forbids the opening record itself. So `beat then no beat within 1m` gives one match
  after two tied last beats.
- The level record is one of the match's own, or an exact repeat of one.

A log can't settle any other tie, so the order above decides it, and an absence may then be
confirmed though its event came. In `attempt then failed then no attempt`, an `attempt` with the
`failed`'s timestamp counts as before it. At the end of `no b before c`, a `b` with the `c`'s
timestamp counts as after it if the `c` fits an earlier pattern, or if they're level and the `c` has
the lesser text. Only finer timestamps can tell these apart.

**Undecided matches.** An absence is confirmed once the newest timestamp is past its end plus the
lateness. If the input stops sooner, a match that has all its events is reported as undecided. A
sequence that still lacks an event isn't reported, even if the input stops inside an absence.

**Beware of the newest timestamp.** There's one for all the logs, and no limit on how far it jumps.
- One wrong timestamp far in the future confirms every open absence. The records after it are
  reported as late, but if there are none, there's no warning.
- With `--until`, such a timestamp can also settle the span, even before it begins. The run stops
  there, so the span's later matches are missed, with no warning and no change to the exit code. A
  log can't say whether a jump is wrong, so check the note that gives the newest timestamp.
- A log that ends early counts as silent while the others go on. If the shipping log stops at 10:00
  and the payment log goes on to 12:00, shipments count as absent until 12:00.

**Speed.** It reads about 400,000 lines a second, and holds only the records inside the lateness
and the attempts that are still open. A step with no window waits until the input ends. Give each
step a `field == $variable` condition where you can: those are indexed, and other conditions with
variables are tried against each attempt that the index leaves, and each level record. `every`
before another step can take quadratic time, even when it's indexed.

## What's proved, and what's tested
[src/meaning.stet](src/meaning.stet) defines a query's matches, in a few slow and plain functions
that follow the rules above. The rules below are proved for all inputs, of any run that doesn't
panic.

They speak only of the lines that were read, and of the records among them that were *in time*,
which means within the lateness. So an absence can be confirmed though its event is in a late or
unreadable line. If that line comes after an early stop, you get no warning of it, and it doesn't
change the exit code.

- **Refusal.** In an accepted query, every comparison has matching types, and every variable that's
  used is bound by an earlier step and has its field's type. It starts with an event, and each
  absence has an end. An event's `when` has matching types too, and no variable. No log is read
  until the query is accepted.
- **Missing logs.** No log is opened or searched if a query mentions an event from a format that
  none of the logs has.
- **Every match, once.** By the time the input stops, the search has found each match that the
  definition gives, once, and no others. That includes the undecided ones.
- **Matches are true.** A match's records were in the logs, fit their steps, and came in order and
  within their windows. No forbidden record lies inside one of its absences.
  [src/truth.stet](src/truth.stet) says this separately, as a check on the definition.
- **Tied records.** Records with one timestamp can only be taken in one order. A forbidden record
  that's level with an absence's opening record breaks the absence, apart from the two exceptions in
  Ties. Any other tie with an absence's start, or with the event that ends it, goes by that order,
  and so may fall outside the absence.
- **Verdicts.** A match with an absence is confirmed exactly when the newest timestamp has passed
  the end of all its absences plus the lateness. Otherwise it's undecided, and is only reported once
  the input stops. A match with no absence is never undecided.
- **Reordering.** Two orders of the same records, both within the lateness, give the same matches
  with the same verdicts.
- **Spans.** No match began outside the span. Of the matches that the same records give with no
  span, you get exactly those that began in it.
- **Stopping early.** It doesn't stop early until the newest timestamp has reached `--until` plus
  the lateness, and reading on couldn't give another match, confirmed or undecided. Ctrl-C, or a log
  that fails, can stop it sooner.
- **Skipped lines.** A record is skipped as late exactly when it's more than the lateness behind the
  newest timestamp, and each other record is searched. Each late record and each unreadable line
  gets a warning. A line that no event picks gets none, however late it is.
- **Printing.** Whatever the search finds is printed, even after Ctrl-C or a log that fails, unless
  the program is killed first or its output can't be written.
- **Unfinished logs.** The merge counts a log as unfinished until a read has found its end, even if
  a read fails or is interrupted.
- **Lost output.** It only asks a log for a line that it hasn't already fetched once all that it has
  printed has been written. It reads no more after it has found that a write failed.

But for those last two, the proofs start from a query that's been parsed and checked, and from lines
that have been read and merged. They end where a match is handed over to be written. So these are
only tested:
- That a query's text is turned into the steps and conditions that it says, that valid queries are
  accepted, and that the search is given the queries and the lateness that you asked for.
- Which instants `--since` and `--until` stand for, and that a bad span is refused.
- That it does stop early, at the first line that One span of time describes.
- Which file and format each argument stands for, and that each log is read in its format.
- That a pipe that's given twice is refused.
- Reading and merging logs, which event picks a line, and telling a record from an undeclared,
  untyped or unreadable line.
- That a timestamp is the same instant in each form, and how `text or number` and `number or text`
  convert.
- That each log is read to its end, or that you're told where it was left, and why.
- That it reports lost output and exits, and that a slow reader is no failure.
- That the first Ctrl-C doesn't cut the report short, however slow its reader is.
- Which of two numbers is the lesser, that 1.50 equals 1.5, and how a number is printed.
- That a match is printed as soon as it's settled, and in order.
- The words of the output, the warnings and the summary, and the exit code.
- That reordering changes no byte of the output, and the same with other lines among the records.
- That it doesn't panic or hang, and its speed. Some things are checked as it runs, and would stop
  it: that compared values have one type, that indexes are in range, and that nothing overflows.

The tests compare the whole command with a slow model, which shares no code with the search or the
definition. They use random queries, and up to three logs in different formats, with late,
undeclared, untyped and unreadable lines, and check the line at which each match is printed. With
random spans, they check the line at which it stops, and that the matches are those of the whole
logs. A second model says which event picks a line, for random uses of `from`, `when` and the field
types. Half a million lines in two orders give the same output, byte for byte.
