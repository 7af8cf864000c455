#!/bin/sh
# Tests the output and exit codes of the built program, $PROGRAM. It runs in an empty folder.
set -eu

# Runs a command, saves what it prints in the files out and err, and checks its exit code.
expect_exit() {
  expected_code=$1
  shift
  code=0
  "$@" > out 2> err || code=$?
  if [ "$code" != "$expected_code" ]; then
    echo "$*: expected exit code $expected_code, but got $code: $(cat err)"
    exit 1
  fi
}

expect_text() {
  grep -qF -- "$2" "$1" || { echo "expected '$2' in $1, but got: $(cat "$1")"; exit 1; }
}

printf 'tile 4\nwall 2 by 1\nline 1,3 4,1 7,3\n' > roof.wall
expect_exit 0 "$PROGRAM" roof.wall
expect_text out 'Stencil 1: paint 2 tiles, 1 face up and 1 face down'

cp roof.wall saved.wall
ln -s saved.wall link.html
for sheets in saved.wall link.html; do
  expect_exit 2 "$PROGRAM" --sheets "$sheets" < saved.wall
  expect_text err 'only replaces earlier sheets'
  cmp roof.wall saved.wall
done

# The report goes to the file out, where the sheets would take its place.
expect_exit 2 "$PROGRAM" roof.wall --sheets out
expect_text err 'only replaces earlier sheets'
[ ! -s out ]

printf 'tile 4\nwall 2 by 1\nline 1,3\n' > broken.wall
expect_exit 1 "$PROGRAM" broken.wall
expect_text err 'line 3: expected'

expect_exit 2 "$PROGRAM" missing
expect_text err 'no such file or folder'

expect_exit 0 "$PROGRAM" --help
expect_text out usage
