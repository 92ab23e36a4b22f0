# Clues whose workings hold. Read this together with words.txt.

clue: Right exercise in animal's rug (6)
answer: CARPET
definition: "rug"
link: "'s"
workings: [insert "in"
  [join [abbreviation "Right" = R] [abbreviation "exercise" = PE]]
  into [synonym "animal" = CAT]]

clue: Dirty room rebuilt for sleeping quarters (9)
answer: DORMITORY
definition: "sleeping quarters"
link: "for"
workings: [anagram "rebuilt" [literal "Dirty room"]]

clue: Puddings sent back under pressure (8)
answer: DESSERTS
definition: "Puddings"
workings: [reverse "sent back" [synonym "under pressure" = STRESSED]]

clue: Aircraft from world without time (5)
answer: PLANE
definition: "Aircraft"
link: "from"
workings: [delete "without" [abbreviation "time" = T] from [synonym "world" = PLANET]]

clue: Beheaded celebrity is a sailor (3)
answer: TAR
definition: "a sailor"
link: "is"
workings: [behead "Beheaded" [synonym "celebrity" = STAR]]

clue: Some chocolate rabbits, afterwards (5)
answer: LATER
definition: "afterwards"
workings: [hidden "Some" [literal "chocolate rabbits"]]

clue: Heart of stone, extremely wistful bird (3)
answer: OWL
definition: "bird"
workings: [join [middle "Heart of" [literal "stone"]] [outer "extremely" [literal "wistful"]]]

clue: Read aloud with cap for porter (6)
answer: REDCAP
definition: "porter"
link: "for"
workings: [join "with" [homophone "aloud" [literal "Read"] = RED] [literal "cap"]]

clue: Terribly angered! (7)
answer: ENRAGED
kind: all-in-one
workings: [anagram "Terribly" [literal "angered"]]

clue: Not seeing window covering (5)
answer: BLIND
kind: double definition
definition: "not seeing"
definition: "window covering"
