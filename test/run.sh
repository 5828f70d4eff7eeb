#!/bin/sh
# Tests the output and exit codes of the built program, $PROGRAM. It runs in an empty folder.
set -eu

# Runs a command, saves what it prints in the files out and err, and checks its exit code.
expect_exit() {
  expected_code=$1
  shift
  code=0
  "$PROGRAM" "$@" > out 2> err || code=$?
  if [ "$code" != "$expected_code" ]; then
    echo "$*: expected exit code $expected_code, but got $code: $(cat err)"
    exit 1
  fi
}

expect_out() { printf "$1" | diff - out; }

mkdir films
expect_exit 0 films/a init
expect_exit 0 films/a add 1 3 "$(printf -- '- Who?\n- Me.')"
expect_exit 0 films/a query 0 end
expect_out '1\t00:00:01.000\t00:00:03.000\t- Who?\\n- Me.\n'

expect_exit 2 films/a add 1 3 "$(printf 'caf\351')"
expect_exit 3 films/a init
expect_exit 3 films/missing query 0 end
