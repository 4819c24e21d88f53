#!/bin/sh
# Tests the output and exit codes of the built program, $PROGRAM. It runs in an empty folder.
set -eu

# Runs a command, saves what it prints in the files out and err, and checks its exit code.
expect_exit() {
  expected_code=$1
  shift
  code=0
  "$@" > out 2> err || code=$?
  if [ "$code" != "$expected_code" ]; then
    echo "$*: expected exit code $expected_code, but got $code: $(cat err)"
    exit 1
  fi
}

expect_text() {
  grep -qF -- "$2" "$1" || { echo "expected '$2' in $1, but got: $(cat "$1")"; exit 1; }
}

printf '⠃⠑⠇⠇ ⠚⠁⠗\n' > label
printf 'hello 5\nack\nnext\nack\n' > log
expect_exit 0 "$PROGRAM" label log
expect_text out 'page 2 of 2'
expect_text out '|⠚⠁⠗'

expect_exit 1 "$PROGRAM" log label
expect_text err 'neither a braille cell nor a space'

expect_exit 2 "$PROGRAM" missing log
expect_text err 'no such file or folder'

# Frames never replace the log, even when it comes by standard input.
expect_exit 2 "$PROGRAM" label - --out log < log
expect_text err 'one of the inputs'
expect_exit 0 "$PROGRAM" label log --out frames
cp frames expected
expect_exit 0 "$PROGRAM" label - --out frames < log
cat log | expect_exit 0 "$PROGRAM" label - --out frames
cmp expected frames

# The frames and the preview never share a file or a pipe, where one would spoil the other.
for name in out /dev/stdout; do
  expect_exit 2 "$PROGRAM" label log --out "$name"
  expect_text err 'where the preview goes'
done
"$PROGRAM" label log --out /dev/stdout 2> err | cmp - /dev/null
expect_text err 'where the preview goes'
"$PROGRAM" label log --out /dev/null > /dev/null
"$PROGRAM" label log --out /dev/fd/3 3>&1 > preview | cmp - expected

expect_exit 0 "$PROGRAM" --help
expect_text out usage
