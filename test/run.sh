#!/bin/sh
# Tests the output and exit codes of the built program, $PROGRAM. It runs in an empty folder.
set -eu

# Runs a command, saves what it prints in the files out and err, and checks its exit code.
expect_exit() {
  expected_code=$1
  shift
  code=0
  "$@" > out 2> err || code=$?
  if [ "$code" != "$expected_code" ]; then
    echo "$*: expected exit code $expected_code, but got $code: $(cat err)"
    exit 1
  fi
}

expect_text() {
  grep -qF -- "$2" "$1" || { echo "expected '$2' in $1, but got: $(cat "$1")"; exit 1; }
}

printf 'router a b\nlink a b base=10 drift=4\n' > net
expect_exit 0 "$PROGRAM" latencies net
expect_text out 'a--b'

# A grid of 400 routers, whose links drift and sometimes go down.
awk 'BEGIN {
  for (i = 0; i < 400; i++) print "router r" i
  for (i = 0; i < 400; i++) {
    if (i % 20 < 19) print "link r" i, "r" (i + 1), "base=10 drift=8 floor=4 down=" (50 + i)
    if (i < 380) print "link r" i, "r" (i + 20), "base=10 drift=8 ceiling=15"
  }
}' > grid

# The same file and seed give the same report, and another seed gives another.
"$PROGRAM" run grid --ticks 60 --margin 10 --seed 7 > first
"$PROGRAM" run grid --ticks 60 --margin 10 --seed 7 > second
"$PROGRAM" run grid --ticks 60 --margin 10 --seed 8 > other
cmp first second
if cmp -s first other; then echo "the seed made no difference"; exit 1; fi

# It's also the report that earlier releases gave.
test "$(sed '$d' first | cksum)" = '3473913818 4130096' || { echo "the events have changed"; exit 1; }
tail -n 1 first > row
expect_text row '    10          0  47637     66          66        38         21.5+          22+        14  104.464'

# The summary counts the lines above it, and compare agrees with it on several threads.
counted=$(awk '$3 == "flap" { f++ } $3 == "loop" { l++ } END { print f, l }' first)
test "$counted" = "$(tail -n 1 first | awk '{ print $3, $4 }')"
expect_exit 0 "$PROGRAM" compare grid --ticks 60 --margins 0,5,10 --seed 7
test "$(tail -n 1 out | tr -s ' ')" = "$(tail -n 1 first | tr -s ' ')"

# So does choose, over both seeds.
expect_exit 0 "$PROGRAM" choose grid --ticks 60 --margins 10 --seed 7 --runs 2 --max-extra 1000
means=$(tail -qn 1 first other | awk '{ f += $3; l += $4 } END { printf "%.1f %.1f", f/2, l/2 }')
test "$means" = "$(awk 'NR == 2 { print $3, $4 }' out)"

# With --failover, all three still agree. It changes nothing unless there's a hold-down.
"$PROGRAM" run grid --ticks 60 --margin 10 --seed 7 --failover | cmp first -
options='--ticks 60 --seed 7 --failover'
"$PROGRAM" run grid $options --margin 10 --hold-down 3 > failing
grep -q 'lost (link down): .* => via ' failing || { echo "no route failed over"; exit 1; }
counted=$(awk '$3 == "flap" { f++ } $3 == "loop" { l++ } END { print f, l }' failing)
expect_exit 0 "$PROGRAM" compare grid $options --margins 10 --hold-downs 3
test "$counted" = "$(awk 'NR == 2 { print $3, $4 }' out)"
expect_exit 1 "$PROGRAM" choose grid $options --margins 10 --hold-downs 3 --runs 1 --max-extra 1000
test "$counted" = "$(awk 'NR == 2 { print $3 + 0, $4 + 0 }' out)"

# That run loses under 0.1% of all its probes, but one router loses more than the limit.
expect_text out '3511200    1090     2147         2.507           9.562    lossy'

# A long list of outages doesn't slow each tick. This takes under a second, or else minutes.
awk 'BEGIN {
  printf "router a b\nlink a b base=1"
  for (i = 0; i < 300000; i++) printf " down=%d..%d", 5 * i + 1, 5 * i + 2
  print ""
}' > flaky
expect_exit 0 timeout 30 "$PROGRAM" compare flaky --ticks 1500000 --margins 0
test "$(tail -n 1 out | awk '{ print $3, $9 }')" = '1200000 1200000'

# The largest values that are allowed don't overflow.
printf 'router a b c\n' > slow
for ends in 'a b' 'b c' 'c a'; do
  echo "link $ends base=1000000 drift=1000000 period=10 down=50 down=1000000000000" >> slow
done
for flag in '' --failover; do
  expect_exit 0 "$PROGRAM" compare slow $flag --seed 18446744073709551615 \
    --margins 0,9223372036854775.807 --hold-downs 0,1000000000000
  expect_exit 0 "$PROGRAM" choose slow $flag --seed 18446744073709541616 --runs 10000 --ticks 60 \
    --margins 0,9223372036854775.807 --hold-downs 0,1000000000000 --max-lost 100 --max-extra 1000000
done

expect_exit 2 "$PROGRAM" latencies missing
expect_text err 'no such file or folder'

# A report that couldn't be written in full isn't a success.
if [ -w /dev/full ]; then
  for command in run compare choose latencies; do
    expect_exit 3 sh -c '"$PROGRAM" "$1" net > /dev/full' sh "$command"
    expect_text err 'the output is incomplete'
  done

  # That outranks finding no setting.
  expect_exit 1 "$PROGRAM" choose net --ticks 0
  expect_exit 3 sh -c '"$PROGRAM" choose net --ticks 0 > /dev/full'
fi

expect_exit 0 "$PROGRAM" --help
expect_text out usage
