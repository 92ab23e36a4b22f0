synonym: "animal" = CAT, DOG
abbreviation: "exercise" = PE, PT
abbreviation: "right" = R

clue: Right exercise in animal's rug (6)
answer: CARPET
definition: "rug"
link: "'s"
workings: [insert "in"
  [join [abbreviation "Right" = R] [abbreviation "exercise" = PE]]
  into [synonym "animal" = CAT]]
