#!/bin/sh
# Runs the built program, $PROGRAM, on inputs far larger than any real crossword.
set -eu

repeat() { awk -v count="$1" -v text="$2" 'BEGIN { while (count-- > 0) printf "%s", text }'; }

# Checks a clue's wordplay, answer and workings, and expects the output to contain a message.
# Any sixth argument is an entry for the word list.
expect_report() {
  printf 'clue: thing %s\nanswer: %s\ndefinition: "thing"\nworkings: %s\n' "$1" "$2" "$3" > in
  printf '%s\n' "${6-}" >> in
  for style in "" --hints; do
    code=0
    "$PROGRAM" $style in > out || code=$?
    [ "$code" = "$4" ] || { echo "expected exit code $4, but got $code, for: $5"; exit 1; }
    grep -qF -- "$5" out || { echo "expected '$5', but got: $(tail -n 1 out)"; exit 1; }
  done
}

# The deepest nesting that's allowed.
expect_report "ab $(repeat 999 'up ')" BA \
  "$(repeat 999 '[reverse "up" ') [literal \"ab\"] $(repeat 999 ']')" 0 'The answer follows'

# Eight insertions of four positions each, where only the last of all the ways is right.
insertion='[insert "in" [literal "x"] into [literal "abcde"]]'
expect_report "$(repeat 8 'x in abcde ')" "$(repeat 8 ABCDXE)" \
  "[join $(repeat 8 "$insertion")]" 0 'The answer follows'

# An anagram of those eight, which the first of all the ways leaves unmoved.
expect_report "mad $(repeat 8 'x in abcde ')" "$(repeat 8 AXBCDE)" \
  "[anagram \"mad\" [join $(repeat 8 "$insertion")]]" 0 'The answer follows'

# A reversal of the last of those ways, whose last move has to give that way.
expect_report "up $(repeat 8 'x in abcde ')" "$(repeat 8 EXDCBA)" \
  "[reverse \"up\" [join $(repeat 8 "$insertion")]]" 0 'The answer follows'
grep -qF "Reverse $(repeat 8 ABCDXE)." out

# A homophone of those eight, where the list pairs only the last of all the ways, or none of them.
homophone="[homophone \"said\" [join $(repeat 8 "$insertion")]]"
expect_report "said $(repeat 8 'x in abcde ')" Z "$homophone" 0 'The answer follows' \
  "homophone: \"z\" = $(repeat 8 ABCDXE)"
expect_report "said $(repeat 8 'x in abcde ')" Z "$homophone" 1 "The answer doesn't follow" \
  "homophone: \"z\" = $(repeat 8 ABCDEX)"

# The odd letters of the last of those ways.
expect_report "oddly $(repeat 8 'x in abcde ')" "$(repeat 8 ACX)" \
  "[odd \"oddly\" [join $(repeat 8 "$insertion")]]" 0 'The answer follows'

# A hidden word that's all of the last of those ways, and then all but one letter of it.
hidden="[hidden \"some\" [join $(repeat 8 "$insertion")]]"
expect_report "some $(repeat 8 'x in abcde ')" "$(repeat 8 ABCDXE)" "$hidden" 1 \
  "The answer doesn't follow"
expect_report "some $(repeat 8 'x in abcde ')" "$(repeat 7 ABCDXE)ABCDX" "$hidden" 0 \
  'The answer follows'

# Initials of one literal, as far inside the step that goes wrong as is allowed.
expect_report "big dogs $(repeat 999 'of ')" BD \
  "$(repeat 999 '[first "of" ') [literal \"big dogs\"] $(repeat 999 ']')" 1 \
  "The answer doesn't follow"
"$PROGRAM" in | grep -qF 'For a letter from each word of "big dogs"'

# A length of 100,000 numbers, each with its apostrophes.
expect_report "a ($(repeat 99999 "'0',")'1')" A '[literal "a"]' 0 'The answer follows'

# Homophones, nested as deeply as is allowed.
expect_report "ab $(repeat 999 'said ')" AB \
  "$(repeat 999 '[homophone "said" ') [literal \"ab\"] $(repeat 999 '= AB]')" 0 \
  'The answer follows' 'homophone: "ab" = AB'

# Thirty insertions, which can't all be tried.
expect_report "$(repeat 30 'x in abcde ')" "$(repeat 30 ABCDXE)" \
  "[join $(repeat 30 "$insertion")]" 1 'until they say more'

# A clue whose words can be matched in too many ways.
expect_report "$(repeat 40 'a b ')" "$(repeat 40 BA)" \
  "[join $(repeat 40 '[literal "b a"]')]" 1 'repeats itself too much'

# A double definition with a thousand definitions.
awk 'BEGIN {
  for (i = 0; i < 1000; i++) { words = words " w" i; quotes = quotes " \"w" i "\"" }
  print "synonym:" quotes " = SET\nclue:" words
  print "answer: SET\nkind: double definition\ndefinition:" quotes
}' > in
for style in "" --hints; do
  "$PROGRAM" $style in > out
  grep -q 'The answer follows' out
done

# Years of crosswords in one file.
examples=$(dirname "$0")/../examples
awk '{ text = text $0 "\n" } END { for (i = 0; i < 5000; i++) printf "%s", text }' \
  "$examples/clues.txt" > in
"$PROGRAM" "$examples/words.txt" in > out
[ "$(grep -c 'The answer follows' out)" = "$(grep -c '^clue:' in)" ]

# The same, with a zero-width space beside each space, and lines that end in CR alone.
awk '{ gsub(/ /, " \342\200\213"); printf "%s\r", $0 }' in > pasted
"$PROGRAM" "$examples/words.txt" pasted | cmp - out
