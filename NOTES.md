# Notes

## Open questions
None.

## Rules that must always hold
1. An answer is only accepted if every step really makes its letters, and the last makes the answer.
   A double definition has no steps, and is only accepted if the synonym list gives the answer for
   every definition.
2. An anagram uses exactly the same letters, counting repeats, in a different order.
3. An insertion goes strictly inside its container, never before or after it.
4. Workings that can make the answer are never called wrong: every position is considered first,
   and so is every way of making any step's part.
5. In every kind of clue, words that are unused or used twice are always pointed out, and no others
   are. The one exception is past the search limit, where the words of the best placing found are
   pointed out, with a warning.
6. A synonym or an abbreviation only counts if it's on the group's own list. A homophone only
   counts if that list pairs those very spellings.
7. In every kind of clue, the letters that a hint gives never contain the answer, and a pattern
   never fills every square.
8. A hint quotes only text that stands in the clue, character for character, however the workings
   spell it. It may do so even if that text contains the answer. Format characters are no part of
   the clue's text.
9. The last-move hint is true: doing what it says, with the letters that it gives, can make the
   answer. It never changes the wording or the order of the other hints.
10. Which line endings a file has, and any format characters in it, never change a report or an
    exit code.
11. A hidden word is only accepted if it's shorter than its part.
12. An apostrophe straight before or after a number never stops a length from being checked.

## Other rules
- Case, accents, spaces and punctuation don't count as letters. Digits do. Ø and Ł are O and L,
  and Æ, Œ and ß are two letters each.
- A hyphen or an apostrophe ends a word, so the "s" of "animal's" has to be quoted too. A symbol
  such as £, & or ½ is a word.
- A symbol inside a literal counts as used, though it gives no letters, since "B&B" for BB is usual.
- A word that's unused or used twice fails the clue, with a verdict which says that the letters
  work. So a clue whose definition is also its wordplay fails unless it says `kind: all-in-one`.
- A quotation has to be consecutive words of the clue. If it isn't, that's a fault, and it uses
  none of them.
- If a clue repeats a word, quotations are placed so as to leave the fewest words unused. If it
  repeats itself too much to try every way, which takes dozens of words, the report says so, and
  may then point out words that a better choice would have used. README.md gives the limit.
- An entry in the word list only works as its own kind. A synonym or an abbreviation only works in
  the direction written. A homophone's pair works both ways, but pairs don't chain.
- A homophone is matched by letters and not by words, so "I scream" and "is cream" are the same.
  A spelling only sounds like itself if an entry pairs it with itself.
- A kind may be in any mix of cases, with any spaces between its words, and a comment after it.
  `all-in-one` needs its two plain hyphens.
- A double definition's quotations may share a `definition:` line. Each is a whole definition.
- In a length's ending, "words" may be in any case. The count before it is one word as a clue's
  words go, so (7, twenty-one words) isn't a length. Nor is (7, one word). A count in digits may
  have an apostrophe beside it, like any other number.
- Any kind of space, such as a no-break one, is read as a plain space. A zero-width one is a format
  character, so it doesn't part two words. Nor does a message's column count format characters.
- A deletion takes one unbroken run.
- Every step has to make at least one letter.
- Only the first step whose letters go wrong is reported. All other faults are reported together.
- The advice to give each word its own literal (see README.md) counts words as in a clue, so "X-ray"
  has two. It never comes with hints, or for a step that's only undecided. Nor does it follow
  `The workings make B, not BAD.`, since every step there makes what it says.
- If an anagram's part can be made in several ways, one with the same letters in another order is
  enough, and the explanation shows it. If there's none, the fault is that no letter moves if one of
  the ways is the anagram's own result. Otherwise it names the first way.
- A hidden word's fault is that it leaves out no letter if one of the ways of making its part is the
  result itself. Otherwise it's that the result can't be found.
- If trying every position would mean writing more than about ten million letters, the clue is left
  undecided, with a request for `= LETTERS` on its inner steps. So is a clue with an inner synonym,
  abbreviation, anagram, hidden word or homophone that doesn't give its letters. Both exit with 1,
  and name only the first such step. If such a clue has any other fault, it's called wrong. To find
  one, every step whose parts' letters are stated or can be worked out is still checked. But once
  the ten million letters are spent, any later step may be left undecided, even a plainly wrong one.
- A quotation in a hint runs from the start of its first word to the end of its last, at the first
  place where the clue has those words. Control characters and unusual spaces are replaced, as in
  the clue's own line. The full explanation quotes as the workings do.
- A last-move hint (see README.md) that would give away the answer isn't counted, and nothing takes
  its place. Each of its parts is judged alone, so EEL still gets `Put E inside EL.`
- The fixed wording of a hint is the same whatever the answer, even if that's LETTERS or ANAGRAM.
- Workings with a fault get no hints. Workings that only misuse words still get them.
- A mistake in a file's syntax stops the run before any clue is checked, and so do input with no
  clues and steps nested more than 1,000 deep.
