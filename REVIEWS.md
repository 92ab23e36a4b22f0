# Reviews

## 2027-01-08, at 2d7b6a7

One small bug, in reading pasted text. None found in the letters, the placing of words or the hints.

### Bug: a zero-width space after the length fails a right clue

The clue's line ends in U+200B, which can come with text pasted from a web page, and can't be seen:

    printf 'clue: Rats back, sun (4)\342\200\213\nanswer: STAR\ndefinition: "sun"
    workings: [reverse "back" [literal "Rats"]]\n' | tmp/main

- **The right answer** is `The answer follows from the clue.` and exit code 0, as with a no-break
  space there. The length is the last thing in the clue that anyone can see, and NOTES.md says that
  any kind of space is read as a plain one.
- **The program** prints `Unused: "4"` and `The letters work, but each word of the clue should be
  used exactly once.`, and exits with 1. Nor is the length checked: with (5) in its place, the
  verdict is the same, nothing says that STAR has 4 letters, and `--hints` gives hints.

### For the owner to decide

Each was seen in the built program. The first six are as README.md or NOTES.md describes.

1. **Deleting from the start or end of a word gets no last-move hint.** For PLANET without T, the
   hints go from `You get T from "time".` straight to the pattern, though an earlier one has already
   said `Use the letters of "Planet".` Such deletions are common. This is NOTES.md's open question.
2. **A hint can still show the answer,** by quoting the clue (`Use the letters of "level".` for
   LEVEL), or across two parts (`Put E inside EL.` for EEL).
3. **A symbol inside a literal is dropped without a word.** In `Mad £ ate, food (3)`,
   `[anagram "Mad" [literal "£ ate"]]` for TEA follows, though £ does nothing.
4. **A length has to be the very last thing on its line.** `(4).` and `(4) # note` leave "4" unused
   and the length unchecked. In a clue with no length, a closing `(1984)` asks for 1,984 letters.
5. **One unfinished clue stops the whole run,** even if `--clue` picks another.
6. **Past the search limit, right workings are blamed** for unused words, with the warning. That
   took about 40 words, all "a" or "b", so a real clue is unlikely to meet it.
7. **`*` and `?` aren't words, though £ and & are.** So `synonym: "*" = STAR` or `definition: "?"`
   stops the run with `this quotation has no words`, and an unused `*` isn't pointed out.
8. **The order of the clue's words isn't checked.** `[join [literal "car"] [literal "pet"]]` for
   CARPET follows from `Pet car rug (6)`, and from `Car rug pet (6)`.
9. **A hidden word may be its whole part.** `[hidden "some" [literal "stop"]]` for STOP follows,
   though an anagram that moves nothing is refused.

### What was tried

- 30,000 generated clues, about half of them sound, with every kind of step and many repeated words,
  against a separate model. They agreed on which were wrong, on how many words were unused (in clues
  of up to 14 words), on the letters and place of 2,743 last moves, and on `--up-to`. No hint's
  letters held the answer.
- Each of 78,000 Unicode characters inside a clue, a quotation and an answer, in both styles, with
  no crash. Odd lengths, CR LF, byte-order marks, and clues that look like the file's own syntax.
- An undecided step beside a wrong step or length.
- The same file twice, a link, a pipe, a folder, a file cut short, the program's own output as input,
  a full disk for output, and the edges of each option.
- 100,000 clues, a list of 2.4 million synonyms, an anagram of 100,000 letters, and each side of the
  limits on nesting and searching. None took more than 1.2 s.
