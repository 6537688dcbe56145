#!/bin/sh
# Tests the output and exit codes of the built program, $PROGRAM. It runs in an empty folder.
set -eu

# Runs a command, saves what it prints in the files out and err, and checks its exit code.
expect_exit() {
  expected_code=$1
  shift
  code=0
  "$@" > out 2> err || code=$?
  if [ "$code" != "$expected_code" ]; then
    echo "$*: expected exit code $expected_code, but got $code: $(cat err)"
    exit 1
  fi
}

expect_text() {
  grep -qF -- "$2" "$1" || { echo "expected '$2' in $1, but got: $(cat "$1")"; exit 1; }
}

printf '%s\n' '# %% [2]' 'b = a' '# %% [1]' 'a = 1' > in
printf '%s\n' '# %% [1]' 'a = 1' '# %% [2]' 'b = a' > expected
expect_exit 0 "$PROGRAM" in
diff expected out

expect_exit 1 "$PROGRAM" --check in
expect_text err 'read `a` from cell [1] at line 3'
expect_exit 0 "$PROGRAM" in -o in
diff expected in
expect_exit 0 "$PROGRAM" --check in

printf '%s\n' '# %% [3]' 'c = d' >> in
expect_exit 1 "$PROGRAM" in -o new
expect_text err 'reads `d`, but no other cell defines it'
diff in new

expect_exit 2 "$PROGRAM" missing
expect_text err 'no such file or folder'

expect_exit 0 "$PROGRAM" --help
expect_text out usage
