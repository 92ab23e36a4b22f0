# Notes

## Rules that must always hold
1. An answer is only accepted if every step really makes its letters, and the last makes the answer.
   A double definition has no steps, and is only accepted if the synonym list gives the answer for
   every definition.
2. An anagram uses exactly the same letters, counting repeats, in a different order.
3. An insertion goes strictly inside its container, never before or after it.
4. Workings that can make the answer are never called wrong: every position is considered first,
   and so is every way of making any step's part.
5. In every kind of clue, words that are unused or used twice are always pointed out, and no others
   are. The one exception is past README.md's limit on placing, where the words of the best placing
   found are pointed out, with a warning.
6. A synonym, an abbreviation or a homophone only counts if the group's own list has an entry of
   that kind for it. A synonym or an abbreviation has to be in the direction written. A homophone
   needs an entry that pairs those very spellings, even if they're the same.
7. In every kind of clue, the letters that a hint gives never contain the answer, and a pattern
   never fills every square.
8. A hint quotes only text that stands in the clue, character for character, however the workings
   spell it. It may do so even if that text contains the answer. Format characters are no part of
   the clue's text.
9. The last-move hint is true: doing what it says, with the letters that it gives, can make the
   answer.
10. Which line endings a file has, and any format characters in it, never change a report or an
    exit code.
11. A hidden word is only accepted if it's shorter than its part.
12. An apostrophe straight before or after a number never stops a length from being checked.

## Other rules

### Letters and words
- Case, accents, spaces and punctuation don't count as letters. Digits do. Ø and Ł are O and L, and
  Æ, Œ and ß are two letters each. A homophone is matched by its letters, so "I scream" and
  "is cream" are the same.
- A hyphen or an apostrophe ends a word, wherever words are counted. So the "s" of "animal's" has to
  be quoted too, "X-ray" is a literal of two words, and (7, twenty-one words) isn't a length. A
  symbol such as £, & or ½ is a word. Inside a literal it counts as used, though it gives no
  letters, since "B&B" for BB is usual.
- A quotation has to be consecutive words of the clue. If it isn't, that's a fault, and it uses
  none of them.

### Reading the files
- A kind may be in any mix of cases, with any spaces between its words, but `all-in-one` needs its
  two plain hyphens.
- A mistake in a file's syntax stops the run before any clue is checked, and so does input with no
  clues.

### Faults
- Every step has to make at least one letter.
- Only the first step whose letters go wrong is reported, or else the first that's undecided. All
  other faults are reported together. Beside an undecided step, every step whose parts' letters are
  stated or can be worked out is still checked, as far as README.md's limit on letters allows.
- If an anagram's part can be made in several ways, the explanation shows one with the same letters
  in another order.
- If a bad anagram's or hidden word's result is itself one of the ways of making its part, the fault
  is that no letter moves, or that none is left out. Otherwise an anagram's fault names the first
  way, and a hidden word's is that the result can't be found.
- The advice to give each word its own literal never comes with hints, or for a step that's only
  undecided. Nor does it follow `The workings make B, not BAD.`, since every step there makes what
  it says.

### Hints
- A quotation in a hint runs from the start of its first word to the end of its last. Control
  characters and unusual spaces are replaced, as in the clue's own line. The full explanation quotes
  as the workings do.
- A hint that's left out isn't counted, and nothing takes its place.
- The fixed wording of a hint is the same whatever the answer, even if that's LETTERS or ANAGRAM.
