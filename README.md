# cryptic

Checks that the answer to a cryptic clue follows from its workings, and prints either a full
explanation or a series of gradually stronger hints.

    stet build && cp tmp/main tmp/cryptic

    tmp/cryptic examples/words.txt examples/clues.txt
    tmp/cryptic examples/words.txt examples/disputed.txt
    tmp/cryptic --hints --clue 1 --up-to 3 examples/words.txt examples/clues.txt

It reads all the files that you name, or standard input if there are none. `--clue N` picks one
clue, counting from 1. `--hints` prints hints in place of the answer, and `--up-to N` stops after
the Nth. It exits with 0 if every answer follows, 1 if any clue has a problem, 2 if the input can't
be read, and 3 if the output can't be written.

## Writing the workings

    synonym: "animal" = CAT, DOG
    abbreviation: "exercise" = PE, PT
    abbreviation: "right" = R

    clue: Right exercise in animal's rug (6)
    answer: CARPET
    definition: "rug"
    link: "'s"
    workings: [insert "in"
      [join [abbreviation "Right" = R] [abbreviation "exercise" = PE]]
      into [synonym "animal" = CAT]]

That file prints:

    Clue 1: Right exercise in animal's rug (6)
      Answer: CARPET
      Definition: "rug"
      Link words: "'s"
      Wordplay:
        "Right"     abbreviation              = R
        "exercise"  abbreviation              = PE
                    R + PE                    = RPE
        "animal"    synonym                   = CAT
        "in"        RPE inside CAT: CA(RPE)T  = CARPET
      The answer follows from the clue.

Synonyms and abbreviations can be in any of the files, so the group can share one list. Every word
of the clue should be quoted once: by `definition:`, by a step, or by `link:`, which is for words
that only connect the others. The length and `link:` are optional. `#` starts a comment, except on
a `clue:` line or in a quotation.

| Step | Makes |
|-|-|
| `[literal "dirty room"]` | the letters of those clue words |
| `[synonym "animal" = CAT]` | CAT, if the list gives it |
| `[abbreviation "right" = R]` | R, if the list gives it |
| `[anagram "mixed" A = LETTERS]` | exactly A's letters, in the order given |
| `[hidden "some" A = LETTERS]` | an unbroken run of A's letters |
| `[join A B …]` | the parts, one after another |
| `[reverse "back" A]` | A backwards |
| `[insert "in" A into B]` | A strictly inside B, at any position |
| `[delete "without" A from B]` | B without one unbroken A, from any position |
| `[behead "topless" A]`, `[curtail "endless" A]` | A without its first or last letter |
| `[first "leaders of" A …]`, `[last "ends of" A …]` | the first or last letter of each part |

A and B are steps themselves. Any step may end with `= LETTERS`, which is then checked. Those shown
with it need it, unless they're outermost. A join may quote words too, as in `[join "with" A B]`,
and an indicator may be in pieces, as in `[insert "put" "in" A into B]`.

Whether a definition or an indicator is fair is still for the group to argue about.

## What's proved
These hold for the steps and words as they were read from the file.
- If the verdict says that the answer follows, or that the letters work, then every step obeys its
  rule and the outermost makes the answer. An anagram uses exactly the same letters, counting
  repeats, and an insertion has some of its container on each side.
- The letters are only rejected if no choice of positions, in any of the steps, makes the answer.
- Each quotation that's in the clue is given one place there. The words found to be unused or used
  twice are exactly those that no place covers, or that several do. If there are any, the verdict
  isn't that the answer follows.
- No hint about a step gives letters that contain the answer, and no pattern fills every square.

## What's only tested
- Reading the files, turning text into letters and words, and gathering a clue's quotations.
- The checks of synonyms, abbreviations and literals against the list and the clue, of the length,
  and that each quotation is in the clue.
- That the best places are chosen when a clue repeats a word, so that no word is blamed unfairly.
  This is compared with trying every choice.
- That workings of an ordinary size get a decision, and aren't asked to say more.
- All that's printed, including that misused words are shown in both styles beside any other
  fault, and the order of the hints.
