# Notes

## Open questions
- Does a clue fail if its letters work but a word is unused or used twice? SPEC.md only says that
  such words are pointed out. For now it fails, with a verdict which says that the letters work. So
  an all-in-one clue, whose definition is also its wordplay, always has its words pointed out.
- May a deletion take letters that aren't next to each other? For now it takes one unbroken run.
- Is it an anagram if no letter moves? For now it is, and the explanation says that none moved.

## Rules that must always hold
1. An answer is only accepted if every step really makes its letters, and the last makes the answer.
2. An anagram uses exactly the same letters, counting repeats.
3. An insertion goes strictly inside its container, never before or after it.
4. Workings that can make the answer are never called wrong: every position is considered first.
5. Clue words that are unused or used twice are always pointed out, and no others are.
6. A synonym or an abbreviation only counts if it's on the group's own list.
7. A hint never spells out the answer.
