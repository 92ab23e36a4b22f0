# cryptic

This command settles arguments about whether the answer to a cryptic crossword clue really follows
from it. You write down the clue's *workings*, which are the steps that turn its words into the
answer's letters, such as taking a synonym, reversing it, or putting it inside another. The command
checks every step, and points out any word of the clue that's unused or used twice. It then prints
either a full explanation or a series of gradually stronger hints.

Whether a definition or an indicator is fair is still for the group to argue about.

## An example

Build the command first:

    stet build && cp tmp/main tmp/cryptic

The file examples/carpet.txt lists the synonyms and abbreviations that the group accepts, and then
has one clue. Each step of its workings is in square brackets, and quotes the clue words behind it.

    synonym: "animal" = CAT, DOG
    abbreviation: "exercise" = PE, PT
    abbreviation: "right" = R

    clue: Right exercise in animal's rug (6)
    answer: CARPET
    definition: "rug"
    link: "'s"
    workings: [insert "in"
      [join [abbreviation "Right" = R] [abbreviation "exercise" = PE]]
      into [synonym "animal" = CAT]]

Name the file to get the explanation:

    $ tmp/cryptic examples/carpet.txt
    Clue 1: Right exercise in animal's rug (6)
      Answer: CARPET
      Definition: "rug"
      Link words: "'s"
      Wordplay:
        "Right"     abbreviation              = R
        "exercise"  abbreviation              = PE
                    R + PE                    = RPE
        "animal"    synonym                   = CAT
        "in"        RPE inside CAT: CA(RPE)T  = CARPET
      The answer follows from the clue.

Add `--hints` to get hints in its place:

    $ tmp/cryptic --hints examples/carpet.txt
    Clue 1: Right exercise in animal's rug (6)
      Hint 1 of 13: Look for the definition in "rug".
      Hint 2 of 13: The wordplay has a join and an insertion.
      Hint 3 of 13: There's an insertion at "in".
      Hint 4 of 13: Find an abbreviation of "Right", in 1 letter.
      Hint 5 of 13: Find an abbreviation of "exercise", in 2 letters.
      Hint 6 of 13: Find a synonym of "animal", in 3 letters.
      Hint 7 of 13: The answer fits C _ _ _ _ _
      Hint 8 of 13: You get R from "Right".
      Hint 9 of 13: You get PE from "exercise".
      Hint 10 of 13: Some of the pieces join to make RPE.
      Hint 11 of 13: You get CAT from "animal".
      Hint 12 of 13: Put RPE inside CAT.
      Hint 13 of 13: The answer fits C _ R _ E _
      The answer follows from the clue.

There are more clues to try. The first of these commands checks ten that hold, and the second checks
three that don't:

    tmp/cryptic examples/words.txt examples/clues.txt
    tmp/cryptic examples/words.txt examples/disputed.txt

## Running it

The command reads all the files that you name, or standard input if there are none. `--clue N` picks
one clue, counting from 1. With `--hints`, `--up-to N` stops after the Nth hint.

Each clue's report ends with one of four verdicts:

| The verdict | What it means |
|-|-|
| `The answer follows from the clue.` | Every check passed. |
| `The letters work, but each word of the clue should be used exactly once.` | There's no fault, but a word is unused or used twice. |
| `These workings can't be checked until they say more.` | The clue is *undecided*, until some inner steps give their letters. |
| `The answer doesn't follow from these workings.` | The workings are *wrong*, and the explanation gives their faults. |

The command exits with 0 if every answer follows, 1 if any clue gets another verdict, 2 if the input
can't be read, and 3 if the output can't be written.

## Writing a clue

A clue starts with its `clue:` line, and needs an `answer:`, a `definition:` and `workings:`. Every
word of the clue should be quoted once: by `definition:`, by a step, or by `link:`, which is for
words that only connect the others. The length and `link:` are optional. `#` starts a comment,
except on a `clue:` line or in a quotation.

The `synonym:`, `abbreviation:` and `homophone:` lines are the entries of the *word list*. They can
be in any of the files, so the group can share one list.

### Steps

| Step | Makes |
|-|-|
| `[literal "dirty room"]` | the letters of those clue words |
| `[synonym "animal" = CAT]` | CAT, if the list gives it |
| `[abbreviation "right" = R]` | R, if the list gives it |
| `[anagram "mixed" A = LETTERS]` | exactly A's letters, in the order given, which has to differ from A's |
| `[hidden "some" A = LETTERS]` | an unbroken run of A's letters, but not all of them. It may start or end where A does |
| `[join A B …]` | the parts, one after another |
| `[reverse "back" A]` | A backwards |
| `[insert "in" A into B]` | A strictly inside B, at any position |
| `[delete "without" A from B]` | B without one unbroken A, from any position |
| `[behead "topless" A]`, `[curtail "endless" A]` | A without its first or last letter |
| `[first "leaders of" A …]`, `[last "ends of" A …]` | the first or last letter of each part |
| `[homophone "we hear" A = LETTERS]` | LETTERS, if the list pairs them with some way of making A |
| `[odd "oddly" A]` | letters 1, 3, 5… of A, which needs 2 letters or more: FIEND gives FED |
| `[even "regularly" A]` | letters 2, 4, 6… of A, which needs 2 or more: FRIEND gives RED |
| `[middle "heart of" A]` | the middle letter or two of A, which needs 3 or more: STONE gives O, and TOWN gives OW |
| `[outer "extremely" A]` | the first and last letters of A, which needs 3 or more: WISTFUL gives WL |

A and B are steps themselves, and are called the step's *parts*. Any step may end with `= LETTERS`,
which is then checked. Those shown with it need it, unless they're outermost, or else the clue is
left undecided.

The words that call for a step, such as "mixed" or "back", are its *indicator*. An indicator may be
in pieces, as in `[insert "put" "in" A into B]`, and a join may have one, as in `[join "with" A B]`.

A homophone needs an entry of its own kind:

    homophone: "read" = RED, REED

    clue: Read aloud with cap for porter (6)
    answer: REDCAP
    definition: "porter"
    link: "for"
    workings: [join "with" [homophone "aloud" [literal "Read"] = RED] [literal "cap"]]

That entry pairs the letters READ with RED, and with REED. Unlike other entries, a pair works in
both directions. Pairs don't chain, so it doesn't pair RED with REED. The explanation shows the step
as `sounds like READ`.

Chosen letters don't need `= LETTERS`, and are shown as `middle letter of STONE`, and so on:

    clue: Heart of stone, extremely wistful bird (3)
    answer: OWL
    definition: "bird"
    workings: [join [middle "Heart of" [literal "stone"]] [outer "extremely" [literal "wistful"]]]

`first` and `last` take one letter from each part, and not from each word. So BAD needs
`[first "Leaders of" [literal "big"] [literal "angry"] [literal "dogs"]]`. If the step whose letters
go wrong is or contains a `first` or `last` that has a literal of several words as one of its own
parts, a line after the fault names the first such literal:

    The choice of first letters at "Leaders of" can make B, but not BAD.
    For a letter from each word of "big angry dogs", give each word its own [literal].

### Kinds of clue

A clue may have one `kind:` line, anywhere among its details, in upper or lower case.

    clue: Terribly angered! (7)
    answer: ENRAGED
    kind: all-in-one
    workings: [anagram "Terribly" [literal "angered"]]

An all-in-one clue has no `definition:` line. The whole clue is the definition, which uses up no
words, so the steps and any links have to use each word exactly once. Without that kind, a
definition that's also the wordplay would use its words twice.

    synonym: "not seeing" = BLIND
    synonym: "window covering" = CURTAIN, BLIND

    clue: Not seeing window covering (5)
    answer: BLIND
    kind: double definition
    definition: "not seeing"
    definition: "window covering"

A double definition has two or more definition quotations, and no `workings:` line. They may share a
`definition:` line, but each is a whole definition, and the synonym list has to give the answer for
every one.

| Kind | The explanation says | The first hint is |
|-|-|-|
| `all-in-one` | `Definition: the whole clue` | `The whole clue is the definition, and the wordplay too.` |
| `double definition` | `Wordplay: none, only definitions` | `There's no wordplay, only definitions.` |

An unknown kind, a second `kind:`, a line that the kind doesn't allow, or a double definition with
only one quotation is a mistake in syntax.

## Hints

The hints go from the gentlest to the strongest, in this order:

1. The opening says where the definition is.
2. One hint names the kinds of wordplay, without saying how they nest.
3. One hint points out each indicator, from the outermost step inward.
4. One hint points out each literal, synonym and abbreviation.
5. A pattern shows the answer's first letter.
6. One hint gives the letters of each inner step that isn't a literal, in the explanation's order.
7. The *last move* says what to do with those pieces.
8. A closing pattern shows every other letter, if the answer has three or more.

A hint is left out if the letters that it gives contain the answer, as `Take T out of PLANET.` would
for PLANE, or `Reverse LEVEL.` for LEVEL. A clue that's wrong or undecided gets no hints, but one
that only misuses words still gets them.

There's only a last move if the outermost step is one of these four. Its letters are the ones that
the full explanation shows for the step's parts.

| Outermost step | The hint |
|-|-|
| anagram | `Rearrange DIRTYROOM.` |
| reversal | `Reverse STRESSED.` |
| insertion | `Put RPE inside CAT.` |
| deletion | `Take R out of FRIEND.` |

## Fine points

**Quotations.** The order of the clue's words isn't checked, so CAR + PET follows from
`Pet car rug (6)` too. Only whole words can be quoted, so "Gateshead" can't be split into "Gates"
and "head".

**Entries.** Commas, and nothing else, separate an entry's alternatives: `= READY, STEADY, GO` gives
three, and `= CAT; DOG` gives only CATDOG.

**Lengths.** A length goes in round brackets at the end of the clue, and is checked by its total.
Its numbers may be parted by a comma, any kind of dash or apostrophe, or spaces alone: (7), (4,3),
(4-3), (1'5) or (4 3). An apostrophe may also stand straight before or after any number, as in
(6',3), (4-'1'-4) or ('3). A length may end with a comma, one word or number, and `words` in any
case, as in (7, two words), (7, 2 words) or even (7, 2' words). That ending is neither added up nor
checked. Anything else in brackets, such as (4,,3), (4,',3) or (7, one word), is among the clue's
words.

**Pasted text.** A line ends at LF, CR LF, a lone CR, U+000B, U+000C, U+0085, U+2028 or U+2029, in
any mix. Line numbers in messages count each ending once. Unicode's format characters (category Cf),
such as zero-width spaces, soft hyphens, direction marks and byte-order marks, count for nothing
anywhere in a file, and are never printed. So they don't part two words, or add to a message's
column. Any other kind of space, such as a no-break one, is read as a plain space.

NOTES.md has the remaining rules.

### Limits

Three limits are checked as the program runs. A real clue is far from all of them.

- **The limit on nesting** is 1,000 steps deep. Deeper workings are a mistake in syntax.
- **The limit on letters** is ten million for each clue. If trying every position of its insertions
  and deletions would mean writing more than about that many, the clue is left undecided, with a
  request for `= LETTERS` on its inner steps.
- **The limit on placing** is for a clue that repeats its words, so that a quotation could go in
  several places. It's two million, for the clue's words, times its quotations, times the ways to
  place the quotations of several words. Past that, which takes dozens of words, the search for the
  best places may not finish. The report then says so, since it may blame words unfairly.

## What's proved

The compiler proves the rules below for every input, when you run `stet prove`.

The proofs cover every kind of clue. They start after the files have been read and stop before the
report is worded, so reading and printing are only tested. They don't rule out a crash.

Workings are *sound* (src/rules.stet) if all of these hold:
- The clue's length, if it has one, adds up to the answer's.
- Every quotation is in the clue.
- Some choice of positions makes the answer, with each step doing what the table of steps says. So
  an anagram uses exactly the same letters, counting repeats, in a different order, an insertion has
  some of its container on each side, and a hidden word is shorter than its part.
- Each synonym or abbreviation is on the list of its kind, and the list pairs each homophone's two
  spellings.

A double definition has no steps, so in their place the synonym list has to give the answer for
every definition.

**The verdict**
- It only says that the answer follows, or that the letters work, if the workings are sound.
- Sound workings are never called wrong.
- A clue is only left undecided if an inner step lacks the `= LETTERS` that it needs, or if trying
  every position might pass the limit on letters (by the estimate in src/effort.stet).
- That limit is never reached with up to 25 steps, up to three of them insertions or deletions, and
  up to 25 letters going into each. For a part whose letters aren't given, count all that go into it.
- Adding an entry to the word list adds nothing else. A synonym or an abbreviation is added for its
  own kind and direction, and a pair of homophones for both directions.

**The clue's words**

A clue may repeat words, so the program searches for the best place for each quotation.
- A quotation that isn't in the clue is always a fault. Every other one is given one place there.
- The words found to be unused are exactly those that no quotation then covers, and those found to
  be used twice are exactly those that several do. If there are any, the verdict isn't that the
  answer follows.
- If the search finishes, no other placing leaves fewer words unused, and no word is blamed if some
  placing uses each one once.
- It finishes if the clue is within the limit on placing.

**Hints**
- The letters that a hint gives, as in `You get CAT`, never contain the answer, and a pattern always
  leaves a square blank. The two parts in `Put E inside EL.` count separately.
- A hint quotes only the clue's own text, from the first place that has those words. So
  `"chocoLATE Rabbits"` in the workings is quoted as `"chocolate rabbits"`. That text may contain
  the answer: for STAR, a hint may say `Use the letters of "start".`
- A last move is true: doing what it says, with the letters that it gives, can make the answer.
- A last move is worked out for an outermost anagram, reversal, insertion or deletion, from that
  step's own parts, unless one of them contains the answer. No other step gets one. That it then
  reaches the report is only tested.
- A report of hints never includes the full explanation.

## What's only tested

`stet test --scripts` runs the tests. Each module's tests are beside it in src/. Those of the whole
command are in src/main.tests and src/command/, and the scripts in test/ try the built program.

These parts are tested, and not proved:
- Reading the files, including lengths, kinds and the list's entries. Generated files check that
  line endings and format characters change nothing.
- Turning text into letters and words. The proofs rely on that code for a literal's letters, and for
  whether two words are the same.
- That a clue is called wrong if one step is undecided and there's a fault elsewhere, even in
  another step. Once the limit on letters is reached, though, any later step may be left undecided.
- Which step or entry a fault names, which of its two faults a bad anagram or hidden word gets, and
  that a double definition gets one fault for each missing synonym, in the order written.
- When the advice to give each word its own literal is given, and which literal it names.
- Which hints are given besides the last move, and that they're true, such as that a pattern shows
  the right letters.
- All that's printed, including the wording and order of the hints, and the exit codes. Generated
  clues with every kind of step check that:
  - printed hints hold the answer only inside quotations, and those are the clue's own text
  - misused words are shown with the explanation and with hints, beside other faults
  - a last move is printed once, in its place, with the letters that the explanation shows
- That control characters in a clue are replaced before it's printed or quoted.
- That a search for places that wasn't finished says so, and that very large inputs get a report.
