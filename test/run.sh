#!/bin/sh
# Tests the output and exit codes of the built program, $PROGRAM. It runs in an empty folder.
set -eu

# Runs a command, saves what it prints in the files out and err, and checks its exit code.
expect_exit() {
  expected_code=$1
  shift
  code=0
  "$@" > out 2> err || code=$?
  if [ "$code" != "$expected_code" ]; then
    echo "$*: expected exit code $expected_code, but got $code: $(cat err)"
    exit 1
  fi
}

expect_text() {
  grep -qF -- "$2" "$1" || { echo "expected '$2' in $1, but got: $(cat "$1")"; exit 1; }
}

# The widest possible box has a volume of (2^64 - 1)^4.
low=-9223372036854775808
high=9223372036854775807
printf '%s\n' a,b,c,d "$low,$low,$low,$low" > widest
expect_exit 0 "$PROGRAM" volume widest --worst "a=$high,b=$high,c=$high,d=$high"
tr -d , < out > digits
expect_text digits 'volume: 115792089237316195398462578067141184799968521174335529155754622898352762650625'

expect_exit 1 "$PROGRAM" volume missing --worst a=1,b=1
expect_text err 'no such file or folder'

expect_exit 2 "$PROGRAM" volume widest --worst a=1
expect_text err 'two to four measures'

# Only a name that's typed exactly the same is a repeat. These are all links to one file, and the
# last two differ only in a byte that isn't UTF-8.
set -- link Link 'link ' "$(printf 'link\376')" "$(printf 'link\377')"
for name; do ln -s widest "$name"; done
expect_exit 0 "$PROGRAM" compare widest "$@" widest "$@" --worst a=1,b=1
[ "$(grep -acF 100.0% out)" = 6 ] || { echo "expected six batches, but got: $(cat out)"; exit 1; }

# Every write to this device fails, as on a full disk. A short report is only written at the end,
# and a long one partway through.
to_full_disk() { "$@" > /dev/full; }
{ echo a,b; seq -f '%g,0' 20000; } > long
for batch in widest long; do
  expect_exit 3 to_full_disk "$PROGRAM" volume "$batch" --worst a=1,b=1
  expect_text err 'tradeoffs: the output is incomplete'
done

expect_exit 0 "$PROGRAM" --help
expect_text out usage
