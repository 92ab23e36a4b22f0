#!/bin/sh
# Tests the output and exit codes of the built program, $PROGRAM. It runs in an empty folder.
set -eu

# Runs a command, saves what it prints in the files out and err, and checks its exit code.
expect_exit() {
  expected_code=$1
  shift
  code=0
  "$@" > out 2> err || code=$?
  if [ "$code" != "$expected_code" ]; then
    echo "$*: expected exit code $expected_code, but got $code: $(cat err)"
    exit 1
  fi
}

expect_text() {
  grep -qF -- "$2" "$1" || { echo "expected '$2' in $1, but got: $(cat "$1")"; exit 1; }
}

examples=$(dirname "$0")/../examples
readme=$(dirname "$0")/../README.md

# Checks that the README shows the whole of a file, as an indented block.
expect_in_readme() {
  case $(cat "$readme") in
    *"$(sed 's/^./    &/' "$1")"*) ;;
    *) echo "README.md doesn't show: $(cat "$1")"; exit 1 ;;
  esac
}

expect_in_readme "$examples/carpet.txt"
for style in "" --hints; do
  expect_exit 0 "$PROGRAM" $style "$examples/carpet.txt"
  expect_text out 'The answer follows'
  expect_in_readme out
done

expect_exit 0 "$PROGRAM" "$examples/words.txt" "$examples/clues.txt"
expect_text out 'RPE inside CAT: CA(RPE)T'
expect_text out 'PLANET without T: PLANE[T]'

expect_exit 1 "$PROGRAM" "$examples/words.txt" "$examples/disputed.txt"
expect_text out 'it has O left over, and is short of L'
expect_text out 'Used more than once: "holding"'
expect_text out 'That has S beside CAT, and not inside it'

expect_exit 0 "$PROGRAM" --hints --clue 1 "$examples/words.txt" "$examples/clues.txt"
expect_text out 'Hint 12 of 13: Put RPE inside CAT.'
expect_text out 'Hint 13 of 13: The answer fits C _ R _ E _'

expect_exit 2 "$PROGRAM" missing
expect_text err 'no such file or folder'

if [ -w /dev/full ]; then
  expect_exit 3 sh -c '"$@" > /dev/full' sh "$PROGRAM" "$examples/words.txt" "$examples/clues.txt"
  expect_text err 'the output is incomplete'
fi

expect_exit 0 "$PROGRAM" --help
expect_text out usage
