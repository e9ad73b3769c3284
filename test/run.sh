#!/bin/sh
# Tries the built program, $PROGRAM, on real pipes and signals. It runs in an empty folder.
set -eu

cat > q <<'QUERY'
event paid { order: number }
event shipped { order: number }
query unshipped { paid(order as $id) then no shipped(order == $id) within 1h }
QUERY

record() { printf '{"time":"2027-01-06T%s:00Z","type":"%s","order":%s}\n' "$@"; }

wait_for() {
  for _ in $(seq 300); do
    if grep -qF -- "$1" out; then return; fi
    sleep 0.1
  done
  echo "expected '$1', but got: $(cat out err)"
  exit 1
}

# A match comes out while the pipe is still open, and a signal lists what's undecided.
mkfifo pipe
: > out
"$PROGRAM" q --lateness 5m < pipe > out 2> err &
pid=$!
trap 'kill "$pid" 2> /dev/null || true' EXIT
exec 3> pipe
{ record 09:00 paid 1; record 10:06 paid 2; } >&3
wait_for 'match unshipped at 2027-01-06T10:00:00Z: $id=1'
kill -TERM "$pid"
code=0
wait "$pid" || code=$?
trap - EXIT
exec 3>&-
test "$code" = 143
wait_for 'undecided unshipped until the logs pass 2027-01-06T11:11:00Z: $id=2'

# With --until it exits by itself, though the pipe is still open, as standard input or by name.
for log in - live; do
  mkfifo live
  exec 3<> live
  { record 09:30 paid 1; record 10:00 paid 2; record 10:31 paid 3; } >&3
  timeout 30 "$PROGRAM" q "$log" --until 2027-01-06T10:00:00Z < live > out 2> err
  exec 3>&-
  rm live
  grep -qF 'match unshipped at 2027-01-06T10:30:00Z: $id=1' out
  grep -q '1 match and 0 undecided in 3 lines' err
done

# Opening a pipe that has no writer would block, so this shows that a bad query opens no log.
sed 's/order == $id/order == "1"/' q > bad
code=0
timeout 30 "$PROGRAM" bad pipe 2> err || code=$?
test "$code" = 2
grep -q 'mismatched types' err

# Lost output has its own exit code, whether or not a line was skipped too.
for extra in '' 'not JSON'; do
  { record 09:00 paid 1; echo "$extra"; } > log
  code=0
  "$PROGRAM" q log > /dev/full 2> err || code=$?
  test "$code" = 101 || { echo "exited with $code after '$extra'"; exit 1; }
  grep -q "couldn't write" err
done

# It says so at once, though the pipe that it follows is still open.
mkfifo live
exec 3<> live
{ record 09:00 paid 1; record 10:01 paid 2; } >&3
code=0
timeout 10 "$PROGRAM" q < live > /dev/full 2> err || code=$?
exec 3>&-
rm live
test "$code" = 101 || { echo "exited with $code, with its output lost and its input open"; exit 1; }
grep -q "couldn't write" err

# One pipe under two names is refused, since each line would reach only one of them.
{ echo 'log a {} log b {}'; sed 's/event paid/& from a/; s/event shipped/& from b/' q; } > two
code=0
{ record 09:00 paid 1; record 09:01 shipped 1; record 12:00 other 0; } |
  "$PROGRAM" two a=- b=/dev/stdin > out 2> err || code=$?
test "$code" = 2 || { echo "exited with $code, given one pipe twice: $(cat out err)"; exit 1; }
test ! -s out
grep -q 'a=-.* and .*b=/dev/stdin.* are the same pipe' err

# The limits let it read the FILE of NAME=FILE, wherever that is.
{ echo 'log shop {}'; cat q; } > named
mkdir folder
record 09:00 paid 1 > folder/day=6
ln -s folder/day=6 link
record 09:00 paid 1 | "$PROGRAM" named shop=folder/day=6 "shop=$PWD/link" shop=/dev/stdin > out 2> err
grep -q '0 matches and 3 undecided in 3 lines' err
