// What the command prints for odd, even, middle and outer letters.
import server/scenarios { CommandResult }
import ../main { run_tool }

with scenarios

test "odd, even, middle and outer letters are explained" {
  input = """
    abbreviation: "one" = I
    abbreviation: "large" = L

    clue: Oddly, fiend is given food (3)
    answer: FED
    definition: "given food"
    link: "is"
    workings: [odd "Oddly" [literal "fiend"]]

    clue: Friend regularly embarrassed (3)
    answer: RED
    definition: "embarrassed"
    workings: [even "regularly" [literal "Friend"]]

    clue: Heart of stone, extremely wistful bird (3)
    answer: OWL
    definition: "bird"
    workings: [join [middle "Heart of" [literal "stone"]] [outer "extremely" [literal "wistful"]]]

    clue: Town centre with large bird (3)
    answer: OWL
    definition: "bird"
    workings: [join "with" [middle "centre" [literal "Town"]] [abbreviation "large" = L]]

    clue: Oddly, one in par is a constant (2)
    answer: PI
    definition: "a constant"
    link: "is"
    workings: [odd "Oddly" [insert "in" [abbreviation "one" = I] into [literal "par"]]]
    """
  expect run_tool("", input) == CommandResult {
    stdout: """
      Clue 1: Oddly, fiend is given food (3)
        Answer: FED
        Definition: "given food"
        Link words: "is"
        Wordplay:
          "fiend"  as written            = FIEND
          "Oddly"  odd letters of FIEND  = FED
        The answer follows from the clue.

      Clue 2: Friend regularly embarrassed (3)
        Answer: RED
        Definition: "embarrassed"
        Wordplay:
          "Friend"     as written              = FRIEND
          "regularly"  even letters of FRIEND  = RED
        The answer follows from the clue.

      Clue 3: Heart of stone, extremely wistful bird (3)
        Answer: OWL
        Definition: "bird"
        Wordplay:
          "stone"      as written                = STONE
          "Heart of"   middle letter of STONE    = O
          "wistful"    as written                = WISTFUL
          "extremely"  outer letters of WISTFUL  = WL
                       O + WL                    = OWL
        The answer follows from the clue.

      Clue 4: Town centre with large bird (3)
        Answer: OWL
        Definition: "bird"
        Wordplay:
          "Town"    as written              = TOWN
          "centre"  middle letters of TOWN  = OW
          "large"   abbreviation            = L
          "with"    OW + L                  = OWL
        The answer follows from the clue.

      Clue 5: Oddly, one in par is a constant (2)
        Answer: PI
        Definition: "a constant"
        Link words: "is"
        Wordplay:
          "one"    abbreviation          = I
          "par"    as written            = PAR
          "in"     I inside PAR: PA(I)R  = PAIR
          "Oddly"  odd letters of PAIR   = PI
        The answer follows from the clue.

      """,
  }
}

test "a choice of letters is faulted if it's wrong, or its part is short" {
  input = """
    clue: Heart of at, near (2)
    answer: AT
    definition: "near"
    workings: [middle "Heart of" [literal "at"]]

    clue: Go, extremely, for a turn (2)
    answer: GO
    definition: "a turn"
    link: "for"
    workings: [outer "extremely" [literal "Go"]]

    clue: Oddly, a grade (1)
    answer: A
    definition: "grade"
    workings: [odd "Oddly" [literal "a"]]

    clue: Friend regularly gives flipper (3)
    answer: FIN
    definition: "flipper"
    link: "gives"
    workings: [even "regularly" [literal "Friend"]]

    clue: Heart of stone is a weight (3)
    answer: TON
    definition: "a weight"
    link: "is"
    workings: [middle "Heart of" [literal "stone"]]
    """
  expect run_tool("", input) == CommandResult {
    exit_code: 1,
    stdout: """
      Clue 1: Heart of at, near (2)
        Answer: AT
        Definition: "near"
        The choice of middle letters at "Heart of" needs 3 letters or more, and has AT.
        The answer doesn't follow from these workings.

      Clue 2: Go, extremely, for a turn (2)
        Answer: GO
        Definition: "a turn"
        Link words: "for"
        The choice of outer letters at "extremely" needs 3 letters or more, and has GO.
        The answer doesn't follow from these workings.

      Clue 3: Oddly, a grade (1)
        Answer: A
        Definition: "grade"
        The choice of odd letters at "Oddly" needs 2 letters or more, and has A.
        The answer doesn't follow from these workings.

      Clue 4: Friend regularly gives flipper (3)
        Answer: FIN
        Definition: "flipper"
        Link words: "gives"
        The choice of even letters at "regularly" can make RED, but not FIN.
        The answer doesn't follow from these workings.

      Clue 5: Heart of stone is a weight (3)
        Answer: TON
        Definition: "a weight"
        Link words: "is"
        The choice of middle letters at "Heart of" can make O, but not TON.
        The answer doesn't follow from these workings.

      """,
  }
}
