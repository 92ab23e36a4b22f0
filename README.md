# cryptic

Checks that the answer to a cryptic clue follows from its workings, and prints either a full
explanation or a series of gradually stronger hints.

    stet build && cp tmp/main tmp/cryptic

    tmp/cryptic examples/words.txt examples/clues.txt
    tmp/cryptic examples/words.txt examples/disputed.txt
    tmp/cryptic --hints --clue 1 --up-to 3 examples/words.txt examples/clues.txt

It reads all the files that you name, or standard input if there are none. `--clue N` picks one
clue, counting from 1. `--hints` prints hints in place of the answer, and `--up-to N` stops after
the Nth. It exits with 0 if every answer follows, 1 if any clue has a problem, 2 if the input can't
be read, and 3 if the output can't be written.

## Writing the workings

    synonym: "animal" = CAT, DOG
    abbreviation: "exercise" = PE, PT
    abbreviation: "right" = R

    clue: Right exercise in animal's rug (6)
    answer: CARPET
    definition: "rug"
    link: "'s"
    workings: [insert "in"
      [join [abbreviation "Right" = R] [abbreviation "exercise" = PE]]
      into [synonym "animal" = CAT]]

That file prints:

    Clue 1: Right exercise in animal's rug (6)
      Answer: CARPET
      Definition: "rug"
      Link words: "'s"
      Wordplay:
        "Right"     abbreviation              = R
        "exercise"  abbreviation              = PE
                    R + PE                    = RPE
        "animal"    synonym                   = CAT
        "in"        RPE inside CAT: CA(RPE)T  = CARPET
      The answer follows from the clue.

Entries for the word list can be in any of the files, so the group can share one list. Every word
of the clue should be quoted once: by `definition:`, by a step, or by `link:`, which is for words
that only connect the others. The length and `link:` are optional. `#` starts a comment, except on
a `clue:` line or in a quotation.

A length goes in round brackets at the end of the clue, and is checked by its total. Its numbers may
be parted by a comma, any kind of dash or apostrophe, or spaces alone: (7), (4,3), (4-3), (1'5) or
(4 3). It may end with a comma, one word or number, and `words`, as in (7, two words) or
(7, 2 words). That ending is neither added up nor checked. Anything else in brackets is among the
clue's words.

| Step | Makes |
|-|-|
| `[literal "dirty room"]` | the letters of those clue words |
| `[synonym "animal" = CAT]` | CAT, if the list gives it |
| `[abbreviation "right" = R]` | R, if the list gives it |
| `[anagram "mixed" A = LETTERS]` | exactly A's letters, in the order given, which has to differ from A's |
| `[hidden "some" A = LETTERS]` | an unbroken run of A's letters |
| `[join A B …]` | the parts, one after another |
| `[reverse "back" A]` | A backwards |
| `[insert "in" A into B]` | A strictly inside B, at any position |
| `[delete "without" A from B]` | B without one unbroken A, from any position |
| `[behead "topless" A]`, `[curtail "endless" A]` | A without its first or last letter |
| `[first "leaders of" A …]`, `[last "ends of" A …]` | the first or last letter of each part |
| `[homophone "we hear" A = LETTERS]` | LETTERS, if the list pairs them with some way of making A |
| `[odd "oddly" A]` | letters 1, 3, 5… of A, which needs 2 letters or more: FIEND gives FED |
| `[even "regularly" A]` | letters 2, 4, 6… of A, which needs 2 or more: FRIEND gives RED |
| `[middle "heart of" A]` | the middle letter or two of A, which needs 3 or more: STONE gives O, and TOWN gives OW |
| `[outer "extremely" A]` | the first and last letters of A, which needs 3 or more: WISTFUL gives WL |

A and B are steps themselves. Any step may end with `= LETTERS`, which is then checked. Those shown
with it need it, unless they're outermost. A join may quote words too, as in `[join "with" A B]`,
and an indicator may be in pieces, as in `[insert "put" "in" A into B]`.

A homophone needs an entry of its own kind:

    homophone: "read" = RED, REED

    clue: Read aloud with cap for porter (6)
    answer: REDCAP
    definition: "porter"
    link: "for"
    workings: [join "with" [homophone "aloud" [literal "Read"] = RED] [literal "cap"]]

That entry pairs the letters READ with RED, and with REED. Unlike other entries, a pair works in
both directions. Pairs don't chain, so it doesn't pair RED with REED. The explanation shows the step
as `sounds like READ`.

Chosen letters don't need `= LETTERS`, and are shown as `middle letter of STONE`, and so on:

    clue: Heart of stone, extremely wistful bird (3)
    answer: OWL
    definition: "bird"
    workings: [join [middle "Heart of" [literal "stone"]] [outer "extremely" [literal "wistful"]]]

Whether a definition or an indicator is fair is still for the group to argue about.

## The last move

If the outermost step is one of these four, a hint says what to do with the pieces:

| Outermost step | The hint |
|-|-|
| anagram | `Rearrange DIRTYROOM.` |
| reversal | `Reverse STRESSED.` |
| insertion | `Put RPE inside CAT.` |
| deletion | `Take R out of FRIEND.` |

Its letters are the ones that the full explanation shows for the step's parts. It comes just before
the closing pattern, or last if the answer is too short to have one. So the hints for CARPET end:

    Hint 10 of 13: Some of the pieces join to make RPE.
    Hint 11 of 13: You get CAT from "animal".
    Hint 12 of 13: Put RPE inside CAT.
    Hint 13 of 13: The answer fits C _ R _ E _

It's left out if one of the parts contains the answer, as `Take T out of PLANET.` would for PLANE,
or `Reverse LEVEL.` for LEVEL.

## Kinds of clue

A clue may have one `kind:` line, anywhere among its details, in upper or lower case.

    clue: Terribly angered! (7)
    answer: ENRAGED
    kind: all-in-one
    workings: [anagram "Terribly" [literal "angered"]]

An all-in-one clue has no `definition:` line. The whole clue is the definition, which uses up no
words, so the steps and any links have to use each word exactly once.

    synonym: "not seeing" = BLIND
    synonym: "window covering" = CURTAIN, BLIND

    clue: Not seeing window covering (5)
    answer: BLIND
    kind: double definition
    definition: "not seeing"
    definition: "window covering"

A double definition has two or more definition quotations, and no `workings:` line. The synonym list
has to give the answer for every one.

| Kind | The explanation says | The first hint is |
|-|-|-|
| `all-in-one` | `Definition: the whole clue` | `The whole clue is the definition, and the wordplay too.` |
| `double definition` | `Wordplay: none, only definitions` | `There's no wordplay, only definitions.` |

An unknown kind, a second `kind:`, a line that the kind doesn't allow, or a double definition with
only one quotation is a mistake in syntax.

## What's proved
These hold for the steps, words and entries as they were read from the files. Workings are *sound*
(src/rules.stet) if any length that's given is the answer's, every quotation is in the clue, and
some choice of positions makes the answer, with each step obeying its rule, each literal having its
own letters, each synonym or abbreviation on the list of its kind, and each homophone's two
spellings paired by the list. An anagram uses exactly the same letters, counting repeats, in a
different order, and an insertion has some of its container on each side. Odd, even, middle and
outer letters are those in the table above, from a part that's long enough. A double definition has
no steps, so in their place the synonym list has to give the answer for every definition. All that
follows holds for every kind of clue.

**The verdict**
- It only says that the answer follows, or that the letters work, if the workings are sound.
- Sound workings are never called wrong, by a fault of any kind.
- A clue is only left undecided if an inner synonym, abbreviation, anagram, hidden word or homophone
  doesn't state its letters, or if an upper estimate of the letters to try (src/effort.stet) is over
  ten million. It isn't for up to 25 steps with up to three insertions or deletions, if at most 25
  letters go into any step. A part that doesn't state its letters counts as all that go into it.
- Adding a synonym or an abbreviation to the word list adds just that entry, for its own kind and
  direction. Adding a pair of homophones adds just that pair, in both directions.

**The clue's words**
- Every quotation that's in the clue, from a definition, a link or a step, is given one place there.
  The words found to be unused or used twice are exactly those that no place covers, or that several
  do. If there are any, the verdict isn't that the answer follows. A quotation that isn't in the
  clue is always a fault.
- If the search for places is finished, no other placing leaves fewer words unused, and no word is
  blamed if some placing uses each one once.
- That search is finished if the clue's words, times its quotations, times the ways to place the
  quotations of several words, come to two million or less. Past that, words may be blamed unfairly.

**Hints**
- The letters that a hint gives, as in `You get CAT`, never contain the answer, and a pattern always
  leaves a square blank. The two parts in `Put E inside EL.` count separately.
- A last move is true: doing what it says, with the letters that it gives, can make the answer.
- A hint may quote the clue's own words, even if they contain the answer: for STAR, it may say
  `Use the letters of "start".` It quotes nothing else. Each quotation is cut from the clue's text,
  at the first place that has its words, so `"chocoLATE Rabbits"` in the workings is quoted as
  `"chocolate rabbits"`. That control characters in it are replaced is only tested.
- All three hold for every hint that a report puts into words, and a report of hints never includes
  the explanation. The wording of the hints is only tested.
- The series of hints has a last move just if the outermost step is an anagram, a reversal, an
  insertion or a deletion, and none of its parts contains the answer. It's that step's move, with
  its own parts' letters. Which other hints are given is only tested.

The proofs are about calls that return, so they don't rule out a crash. They take it as given that
turning a literal's text into letters returns, and use the program's own code for that.

## What's only tested
- Reading the files, including lengths, kinds and the list's entries, and turning text into letters
  and words.
- That a clue is called wrong if one step is undecided and there's a fault elsewhere, even in
  another step, and which step or entry a fault names. So is which of its two faults a bad anagram
  gets, and that a double definition gets one fault for each missing synonym, in the order written.
- All that's printed, the order of the hints, and the exit codes. Generated clues with every kind of
  step check that printed hints hold the answer only inside quotations from the clue, that those
  are the clue's own text however it and the workings are spelled, and that misused words are shown
  in both styles, beside other faults. They also check that a last move is printed once, in its
  place, with the letters that the explanation shows.
- That a search for places that wasn't finished says so, and that very large inputs get a report.

## What's checked at run time
The limit of 1,000 on nesting, and the two limits on searching.
