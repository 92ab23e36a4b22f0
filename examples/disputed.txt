# Workings that start arguments. Read this together with words.txt.

clue: Broken tool makes a charge (4)
answer: TOLL
definition: "charge"
link: "makes"
workings: [anagram "Broken" [literal "tool"]]

clue: Boy holding old burden (4)
answer: LOAD
definition: "burden"
link: "holding"
workings: [insert "holding" [abbreviation "old" = O] into [synonym "Boy" = LAD]]

clue: Animal eating seconds? Beat it! (4)
answer: SCAT
definition: "Beat it"
workings: [insert "eating" [abbreviation "seconds" = S] into [synonym "Animal" = CAT]]
