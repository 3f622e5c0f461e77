#!/bin/sh
# Tests the output and exit codes of the built program, $PROGRAM. It runs in an empty folder.
set -eu

expect_exit() {
  expected_code=$1
  shift
  code=0
  "$@" 2> err || code=$?
  if [ "$code" != "$expected_code" ]; then
    echo "$*: expected exit code $expected_code, but got $code: $(cat err)" >&2
    exit 1
  fi
}

reblock() {
  "$PROGRAM" --from block=16,length=decimal --to block=24,length=decimal --header 3 "$@"
}

printf '00013A1:wages^^^10016B2:dividend30011s+rent^^^^^00008C3:^^^^^^^^' > in
printf '00013A1:wages10011B2:div30016idends+rent00008C3:' > expected
expect_exit 0 reblock in out
cmp expected out
cat in | expect_exit 0 reblock - - | cmp expected -

head -c 32 in > broken
expect_exit 1 reblock broken out
grep -qF 'broken chain "B2:"' err

expect_exit 2 reblock in in
expect_exit 2 reblock - broken < broken
head -c 32 in | cmp - broken
expect_exit 3 reblock missing out
expect_exit 3 reblock in - > /dev/full

# The report is the only list of the returns that were dropped.
expect_exit 3 eval 'reblock broken out 2> /dev/full'

# So it's neither replaced by the output or the list, nor written among the blocks.
echo earlier > log
expect_exit 2 eval 'reblock --serial-field 1:1 --expect 1-4 --missing log in out 2>> log'
grep -q earlier log
expect_exit 2 eval 'reblock in out 2> out'
expect_exit 2 eval 'reblock in - > out 2>&1'
grep -q 'same file as standard error' out

# An input that isn't there is reported as that, with a list or without.
ln -s no/gone nowhere
expect_exit 3 reblock --serial-field 1:1 --expect 1-4 --missing list nowhere out
grep -q 'no such file or folder' err
