// The advice to give each word its own literal, when first or last letters go wrong.
import server/scenarios { CommandResult }
import ../main { run_tool }

with scenarios

test "initials of one literal are told to give each word its own" {
  input = """
    abbreviation: "old" = O
    abbreviation: "time" = T

    clue: Leaders of big angry dogs, evil (3)
    answer: BAD
    definition: "evil"
    workings: [first "Leaders of" [literal "big angry dogs"]]

    clue: Ends of Big Zoo with leaders of all toads, animal (4)
    answer: GOAT
    definition: "animal"
    workings: [join "with" [last "Ends of" [literal "big zoo"]] [first "leaders of" [literal "all toads"]]]

    clue: Leaders of big angry dogs, evil (3)
    answer: BAD
    definition: "evil"
    workings: [first "Leaders of" [literal "big"] [literal "angry"] [literal "dogs"]]

    clue: Leaders of big angry dogs, cot (3)
    answer: BED
    definition: "cot"
    workings: [first "Leaders of" [literal "big"] [literal "angry"] [literal "dogs"]]

    clue: Head of Big Ben, rats back, puzzle (5)
    answer: BTSAR
    definition: "puzzle"
    workings: [join [first "Head of" [literal "Big Ben"]] [reverse "back" [literal "rats"] = TSAR]]

    clue: Head of Big Ben, old, time for robot (3)
    answer: BOT
    definition: "robot"
    link: "for"
    workings: [join [first "Head of" [literal "Big Ben"]] [abbreviation "old" = O] [abbreviation "time" = T]]
    """
  expect run_tool("", input) == CommandResult {
    exit_code: 1,
    stdout: """
      Clue 1: Leaders of big angry dogs, evil (3)
        Answer: BAD
        Definition: "evil"
        The choice of first letters at "Leaders of" can make B, but not BAD.
        For a letter from each word of "big angry dogs", give each word its own [literal].
        The answer doesn't follow from these workings.

      Clue 2: Ends of Big Zoo with leaders of all toads, animal (4)
        Answer: GOAT
        Definition: "animal"
        The join at "with" can make OA, but not GOAT.
        For a letter from each word of "big zoo", give each word its own [literal].
        The answer doesn't follow from these workings.

      Clue 3: Leaders of big angry dogs, evil (3)
        Answer: BAD
        Definition: "evil"
        Wordplay:
          "big"         as written                         = BIG
          "angry"       as written                         = ANGRY
          "dogs"        as written                         = DOGS
          "Leaders of"  first letters of BIG, ANGRY, DOGS  = BAD
        The answer follows from the clue.

      Clue 4: Leaders of big angry dogs, cot (3)
        Answer: BED
        Definition: "cot"
        The choice of first letters at "Leaders of" can make BAD, but not BED.
        The answer doesn't follow from these workings.

      Clue 5: Head of Big Ben, rats back, puzzle (5)
        Answer: BTSAR
        Definition: "puzzle"
        The reversal at "back" can make STAR, but not TSAR.
        The answer doesn't follow from these workings.

      Clue 6: Head of Big Ben, old, time for robot (3)
        Answer: BOT
        Definition: "robot"
        Link words: "for"
        Wordplay:
          "Big Ben"  as written              = BIGBEN
          "Head of"  first letter of BIGBEN  = B
          "old"      abbreviation            = O
          "time"     abbreviation            = T
                     B + O + T               = BOT
        The answer follows from the clue.

      """,
  }
}

test "the advice doesn't come with hints" {
  input = """
    clue: Leaders of big angry dogs, evil (3)
    answer: BAD
    definition: "evil"
    workings: [first "Leaders of" [literal "big angry dogs"]]
    """
  expect run_tool("--hints", input) == CommandResult {
    exit_code: 1,
    stdout: """
      Clue 1: Leaders of big angry dogs, evil (3)
        There are no hints for this clue. Leave out --hints to see what's wrong.
        The answer doesn't follow from these workings.

      """,
  }
}
