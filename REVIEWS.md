# Reviews

## 2027-01-08, at 2d7b6a7

One small bug, in reading pasted text. None found in the letters, the placing of words or the hints.

### Bug: a zero-width space after the length fails a right clue

The clue's line ends in U+200B, which can come with text pasted from a web page, and can't be seen:

    printf 'clue: Rats back, sun (4)\342\200\213\nanswer: STAR\ndefinition: "sun"
    workings: [reverse "back" [literal "Rats"]]\n' | tmp/main

- **The right answer** is `The answer follows from the clue.` and exit code 0, as with a no-break
  space there. The length is the last thing in the clue that anyone can see, and NOTES.md says that
  any kind of space is read as a plain one.
- **The program** prints `Unused: "4"` and `The letters work, but each word of the clue should be
  used exactly once.`, and exits with 1. Nor is the length checked: with (5) in its place, the
  verdict is the same, nothing says that STAR has 4 letters, and `--hints` gives hints.

### For the owner to decide

Each was seen in the built program. The first six are as README.md or NOTES.md describes.

1. **Deleting from the start or end of a word gets no last-move hint.** For PLANET without T, the
   hints go from `You get T from "time".` straight to the pattern, though an earlier one has already
   said `Use the letters of "Planet".` Such deletions are common. This is NOTES.md's open question.
2. **A hint can still show the answer,** by quoting the clue (`Use the letters of "level".` for
   LEVEL), or across two parts (`Put E inside EL.` for EEL).
3. **A symbol inside a literal is dropped without a word.** In `Mad £ ate, food (3)`,
   `[anagram "Mad" [literal "£ ate"]]` for TEA follows, though £ does nothing.
4. **A length has to be the very last thing on its line.** `(4).` and `(4) # note` leave "4" unused
   and the length unchecked. In a clue with no length, a closing `(1984)` asks for 1,984 letters.
5. **One unfinished clue stops the whole run,** even if `--clue` picks another.
6. **Past the search limit, right workings are blamed** for unused words, with the warning. That
   took about 40 words, all "a" or "b", so a real clue is unlikely to meet it.
7. **`*` and `?` aren't words, though £ and & are.** So `synonym: "*" = STAR` or `definition: "?"`
   stops the run with `this quotation has no words`, and an unused `*` isn't pointed out.
8. **The order of the clue's words isn't checked.** `[join [literal "car"] [literal "pet"]]` for
   CARPET follows from `Pet car rug (6)`, and from `Car rug pet (6)`.
9. **A hidden word may be its whole part.** `[hidden "some" [literal "stop"]]` for STOP follows,
   though an anagram that moves nothing is refused.

### What was tried

- 30,000 generated clues, about half of them sound, with every kind of step and many repeated words,
  against a separate model. They agreed on which were wrong, on how many words were unused (in clues
  of up to 14 words), on the letters and place of 2,743 last moves, and on `--up-to`. No hint's
  letters held the answer.
- Each of 78,000 Unicode characters inside a clue, a quotation and an answer, in both styles, with
  no crash. Odd lengths, CR LF, byte-order marks, and clues that look like the file's own syntax.
- An undecided step beside a wrong step or length.
- The same file twice, a link, a pipe, a folder, a file cut short, the program's own output as input,
  a full disk for output, and the edges of each option.
- 100,000 clues, a list of 2.4 million synonyms, an anagram of 100,000 letters, and each side of the
  limits on nesting and searching. None took more than 1.2 s.

## 2027-01-08, at 62e73cd

A second look, where the first didn't go. One bug, which needs unusual line endings. None found in
what the faults, the explanation or the hints say.

### Bug: clues after a comment are skipped without a word, if lines end in CR alone

Text saved with the old Mac line endings has those. Like each of the examples, disputed.txt starts
with a comment, and all three of its clues have a problem:

    tr '\n' '\r' < examples/disputed.txt > tmp/cr.txt
    tmp/main examples/words.txt examples/clues.txt tmp/cr.txt

- **The right answer** is 13 reports and exit code 1, as with disputed.txt itself, or else to refuse
  the file with exit code 2. README.md says that all the files are read, and that 0 means that every
  answer follows.
- **The program** reports only the 10 clues of clues.txt, gives no warning, and exits with 0. Without
  the opening comment, the file is refused. Lines that end in U+2028, the line separator, are
  skipped too. So is all of words.txt if it has CR endings, and right clues are then called wrong,
  as in `The synonym list doesn't give CAT for "animal".`

### For the owner to decide

Each was seen in the built program. The numbers go on from the first review's.

10. **A length with an apostrophe next to a comma isn't read.** For LADIES' MAN, `(6',3)` fails a
    right clue with `Unused: "6", "3"`, and `(7',3)` isn't called the wrong length. `(6' 3)` works.
11. **A comma inside a synonym makes several entries.** With `synonym: "start signal" = READY,
    STEADY, GO`, GO alone follows, and `= 1,000` gives 1. README.md doesn't warn of that. Other
    separators join instead: `= CAT; DOG` and `= CAT / DOG` give only CATDOG.
12. **Part of a word can't be quoted,** so the well-known "Gateshead" for G can't be written as
    `[first "head" [literal "Gates"]]`. It gets `The clue doesn't say "Gates".`
13. **Initials need a part for each word.** `[first "Leaders of" [literal "big angry dogs"]]` gets
    `can make B, but not BAD`. That's as README.md says, but nothing tells the writer what to change.
14. **A hint credits an inner step's letters to its indicator.** For an inner reversal of "Rats",
    it's `You get STAR from "back".`, worded just like a synonym's hint.
15. **Two steps may undo each other.** `[anagram "Mad" [reverse "back" [literal "stop"]]]` for STOP
    follows.
16. **Marks in other alphabets are dropped like accents.** Russian Й is И, and Hindi loses its vowel
    signs, so `[literal "काम"]` makes the different word कीमा.
17. **Once the ten million letters are spent, a plainly wrong step is left undecided,** though
    NOTES.md says that a step with stated parts is still checked. That took an earlier insertion
    into 3,161 letters, so a real clue is unlikely to meet it.

### What was tried

- 30,000 generated clues against a separate model, this time for what's printed. In the 14,339 wrong
  ones, the fault named the first bad step, with the right letters and list of ways. In the 15,661
  sound ones, each row's letters and marked position were true, as were the `You get` hints, the
  counts of letters and the patterns.
- 6,000 small slips of typing in the example files. None caused a crash or lost a clue, and every
  refusal gave a line and a column.
- About 4,900 characters in a clue, quoted in the other case or with the accent apart. They failed
  to match only in rare cases, such as Ⅷ and ⅷ, a ≠ in two pieces, ŉ, and Greek ᾳ in capitals.
- Other line endings, UTF-16, a byte-order mark in mid-file, quotation marks and direction overrides
  in a clue, a one-letter answer, and more forms of length and of entry.
- Faults with 65,536 ways, six nested insertions, 50,000 synonyms for one word, and a clue of 2,000
  words. None took more than 1.2 s.
