// What the command prints for homophones.
import server/scenarios { CommandResult }
import ../main { run_tool }

with scenarios

test "a homophone works in both directions, from any way of making its part" {
  input = """
    synonym: "chessman" = KNIGHT
    homophone: "knight" = NIGHT
    synonym: "darkness" = NIGHT
    homophone: "I scream" = ICE CREAM
    homophone: "pair" = PEAR
    homophone: "read" = RED, REED
    abbreviation: "one" = I

    clue: Chessman, we hear, in darkness (5)
    answer: NIGHT
    definition: "darkness"
    link: "in"
    workings: [homophone "we hear" [synonym "Chessman" = KNIGHT]]

    clue: Darkness, reportedly, for chessman (6)
    answer: KNIGHT
    definition: "chessman"
    link: "for"
    workings: [homophone "reportedly" [synonym "Darkness" = NIGHT]]

    clue: I scream aloud for dessert (8)
    answer: ICECREAM
    definition: "dessert"
    link: "for"
    workings: [homophone "aloud" [literal "I scream"]]

    clue: Fruit is one in par, we hear (4)
    answer: PEAR
    definition: "Fruit"
    link: "is"
    workings: [homophone "we hear" [insert "in" [abbreviation "one" = I] into [literal "par"]]]

    clue: Read aloud with cap for porter (6)
    answer: REDCAP
    definition: "porter"
    link: "for"
    workings: [join "with" [homophone "aloud" [literal "Read"] = RED] [literal "cap"]]
    """
  expect run_tool("", input) == CommandResult {
    stdout: """
      Clue 1: Chessman, we hear, in darkness (5)
        Answer: NIGHT
        Definition: "darkness"
        Link words: "in"
        Wordplay:
          "Chessman"  synonym             = KNIGHT
          "we hear"   sounds like KNIGHT  = NIGHT
        The answer follows from the clue.

      Clue 2: Darkness, reportedly, for chessman (6)
        Answer: KNIGHT
        Definition: "chessman"
        Link words: "for"
        Wordplay:
          "Darkness"    synonym            = NIGHT
          "reportedly"  sounds like NIGHT  = KNIGHT
        The answer follows from the clue.

      Clue 3: I scream aloud for dessert (8)
        Answer: ICECREAM
        Definition: "dessert"
        Link words: "for"
        Wordplay:
          "I scream"  as written           = ISCREAM
          "aloud"     sounds like ISCREAM  = ICECREAM
        The answer follows from the clue.

      Clue 4: Fruit is one in par, we hear (4)
        Answer: PEAR
        Definition: "Fruit"
        Link words: "is"
        Wordplay:
          "one"      abbreviation          = I
          "par"      as written            = PAR
          "in"       I inside PAR: PA(I)R  = PAIR
          "we hear"  sounds like PAIR      = PEAR
        The answer follows from the clue.

      Clue 5: Read aloud with cap for porter (6)
        Answer: REDCAP
        Definition: "porter"
        Link words: "for"
        Wordplay:
          "Read"   as written        = READ
          "aloud"  sounds like READ  = RED
          "cap"    as written        = CAP
          "with"   RED + CAP         = REDCAP
        The answer follows from the clue.

      """,
  }
}

test "a homophone needs its own pair, and an inner one needs its letters" {
  input = """
    homophone: "read" = RED, REED
    synonym: "colour" = RED
    synonym: "knight" = NIGHT
    abbreviation: "one" = I

    clue: Colour, we hear, of grass (4)
    answer: REED
    definition: "grass"
    link: "of"
    workings: [homophone "we hear" [synonym "Colour" = RED]]

    clue: Knight, we hear, in darkness (5)
    answer: NIGHT
    definition: "darkness"
    link: "in"
    workings: [homophone "we hear" [literal "Knight"]]

    clue: Fruit is one in par, we hear (4)
    answer: PEAR
    definition: "Fruit"
    link: "is"
    workings: [homophone "we hear" [insert "in" [abbreviation "one" = I] into [literal "par"]]]

    clue: Read for grass (4)
    answer: REED
    definition: "grass"
    link: "for"
    workings: [synonym "Read" = REED]

    clue: Read aloud with cap for porter (6)
    answer: REDCAP
    definition: "porter"
    link: "for"
    workings: [join "with" [homophone "aloud" [literal "Read"]] [literal "cap"]]
    """
  expect run_tool("", input) == CommandResult {
    exit_code: 1,
    stdout: """
      Clue 1: Colour, we hear, of grass (4)
        Answer: REED
        Definition: "grass"
        Link words: "of"
        The homophone at "we hear" has no entry that pairs REED with RED.
        The answer doesn't follow from these workings.

      Clue 2: Knight, we hear, in darkness (5)
        Answer: NIGHT
        Definition: "darkness"
        Link words: "in"
        The homophone at "we hear" has no entry that pairs NIGHT with KNIGHT.
        The answer doesn't follow from these workings.

      Clue 3: Fruit is one in par, we hear (4)
        Answer: PEAR
        Definition: "Fruit"
        Link words: "is"
        The homophone at "we hear" has no entry that pairs PEAR with PIAR or PAIR.
        The answer doesn't follow from these workings.

      Clue 4: Read for grass (4)
        Answer: REED
        Definition: "grass"
        Link words: "for"
        Wordplay:
          "Read"  synonym  = REED
        The synonym list doesn't give REED for "Read".
        The answer doesn't follow from these workings.

      Clue 5: Read aloud with cap for porter (6)
        Answer: REDCAP
        Definition: "porter"
        Link words: "for"
        The homophone at "aloud" has to say what it makes: add = LETTERS before its ].
        These workings can't be checked until they say more.

      """,
  }
}
