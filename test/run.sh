#!/bin/sh
# Tests the output and exit codes of the built program, $PROGRAM. It runs in an empty folder.
set -eu

# Runs a command, saves what it prints in the files out and err, and checks its exit code.
expect_exit() {
  expected_code=$1
  shift
  code=0
  "$PROGRAM" "$@" > out 2> err || code=$?
  if [ "$code" != "$expected_code" ]; then
    echo "$*: expected exit code $expected_code, but got $code: $(cat err)"
    exit 1
  fi
}

expect_out() { printf "$1" | diff - out; }
expect_err() { printf 'cuetree: %s\n' "$1" | diff - err; }

mkdir films
expect_exit 0 films/a init
expect_exit 0 films/a add 1 3 "$(printf -- '- Who?\n- Me.')"
expect_exit 0 films/a query 0 end
expect_out '1\t00:00:01.000\t00:00:03.000\t- Who?\\n- Me.\n'
expect_exit 0 films/a query 0 end --srt
expect_out '1\n00:00:01,000 --> 00:00:03,000\n- Who?\n- Me.\n\n'

expect_exit 2 films/a add 1 3 "$(printf 'caf\351')"
expect_exit 3 films/a init
expect_exit 3 films/missing query 0 end

# A file's first change works through any link, even one that the program may not resolve.
ln -s films/b link
for name in link /proc/self/fd/7; do
  rm -f films/b
  expect_exit 0 films/b init
  if [ "$name" = link ] || [ -d /proc/self/fd ]; then
    expect_exit 0 "$name" add 1 3 x 7<> films/b
  fi
done

# The warning about a damaged header gives FILE as it was typed. Byte 4,116 is in the mirror.
name=$(printf './films//caf\351 "2"')
expect_exit 0 "$name" init
printf x | dd of="$name" bs=1 seek=4116 conv=notrunc 2> err
expect_exit 0 "$name" check
expect_out 'revision 0: 0 cues in 0 pages\n'
expect_err "$name: one copy of the header is damaged, and the next change will mend it"

expect_lost_output() {
  code=0
  "$PROGRAM" "$@" > /dev/full 2> err || code=$?
  [ "$code" = 3 ] || { echo "$*: lost output gave exit code $code"; exit 1; }
  expect_err 'standard output: the disk is full'
}

if [ -c /dev/full ]; then
  expect_lost_output films/a query 0 end
  expect_lost_output films/a query 0 end --srt
  printf '0\t2\t0\n' | expect_lost_output films/a recut --dry-run
  expect_lost_output films/a status
  expect_lost_output films/a check
  expect_lost_output --help
  expect_lost_output films/a add -h

  # A check whose warning is lost doesn't pass.
  code=0
  "$PROGRAM" "$name" check > out 2> /dev/full || code=$?
  [ "$code" = 3 ] || { echo "a lost warning gave exit code $code"; exit 1; }
fi
