// What the command prints for all-in-one clues and double definitions.
import server/scenarios { CommandResult }
import ../main { refusal, run_tool }

with scenarios

test "all-in-one clues and double definitions are explained" {
  input = """
    synonym: "not seeing" = BLIND
    synonym: "window covering" = CURTAIN, BLIND
    synonym: "just" = FAIR
    synonym: "blonde" = FAIR
    synonym: "carnival" = FAIR

    clue: Terribly angered! (7)
    answer: ENRAGED
    kind: all-in-one
    workings: [anagram "Terribly" [literal "angered"]]

    clue: Not seeing window covering (5)
    answer: BLIND
    kind: double definition
    definition: "not seeing"
    definition: "window covering"

    clue: Just blonde at carnival (4)
    answer: FAIR
    kind: double definition
    definition: "Just"
    definition: "blonde"
    definition: "carnival"
    link: "at"
    """
  expect run_tool("", input) == CommandResult {
    stdout: """
      Clue 1: Terribly angered! (7)
        Answer: ENRAGED
        Definition: the whole clue
        Wordplay:
          "angered"   as written          = ANGERED
          "Terribly"  anagram of ANGERED  = ENRAGED
        The answer follows from the clue.

      Clue 2: Not seeing window covering (5)
        Answer: BLIND
        Definition: "not seeing" and "window covering"
        Wordplay: none, only definitions
        The answer follows from the clue.

      Clue 3: Just blonde at carnival (4)
        Answer: FAIR
        Definition: "Just", "blonde" and "carnival"
        Link words: "at"
        Wordplay: none, only definitions
        The answer follows from the clue.

      """,
  }
}

test "every kind of clue has its words and its faults pointed out" {
  input = """
    synonym: "not seeing" = BLIND
    synonym: "window covering" = CURTAIN, BLIND
    synonym: "just" = ONLY
    synonym: "blonde" = FAIR
    abbreviation: "carnival" = FAIR

    clue: Terribly angered, perhaps (7)
    answer: ENRAGED
    kind: all-in-one
    workings: [anagram "Terribly" [literal "angered"]]

    clue: Terribly angered! (7)
    answer: ENRAGED
    kind: all-in-one
    link: "angered"
    workings: [anagram "Terribly" [literal "angered"]]

    clue: Terribly angered! (7)
    answer: ENRAGED
    definition: "Terribly angered"
    workings: [anagram "Terribly" [literal "angered"]]

    clue: Not seeing the window covering (5)
    answer: BLIND
    kind: double definition
    definition: "not seeing"
    definition: "window covering"

    clue: Just blonde at carnival (5)
    answer: FAIR
    kind: double definition
    definition: "Just"
    definition: "blonde"
    definition: "carnival"
    link: "at"
    """
  expect run_tool("", input) == CommandResult {
    exit_code: 1,
    stdout: """
      Clue 1: Terribly angered, perhaps (7)
        Answer: ENRAGED
        Definition: the whole clue
        Wordplay:
          "angered"   as written          = ANGERED
          "Terribly"  anagram of ANGERED  = ENRAGED
        Unused: "perhaps"
          Terribly angered, perhaps
                            ^^^^^^^
        The letters work, but each word of the clue should be used exactly once.

      Clue 2: Terribly angered! (7)
        Answer: ENRAGED
        Definition: the whole clue
        Link words: "angered"
        Wordplay:
          "angered"   as written          = ANGERED
          "Terribly"  anagram of ANGERED  = ENRAGED
        Used more than once: "angered"
          Terribly angered!
                   ^^^^^^^
        The letters work, but each word of the clue should be used exactly once.

      Clue 3: Terribly angered! (7)
        Answer: ENRAGED
        Definition: "Terribly angered"
        Wordplay:
          "angered"   as written          = ANGERED
          "Terribly"  anagram of ANGERED  = ENRAGED
        Used more than once: "Terribly", "angered"
          Terribly angered!
          ^^^^^^^^ ^^^^^^^
        The letters work, but each word of the clue should be used exactly once.

      Clue 4: Not seeing the window covering (5)
        Answer: BLIND
        Definition: "not seeing" and "window covering"
        Wordplay: none, only definitions
        Unused: "the"
          Not seeing the window covering
                     ^^^
        The letters work, but each word of the clue should be used exactly once.

      Clue 5: Just blonde at carnival (5)
        Answer: FAIR
        Definition: "Just", "blonde" and "carnival"
        Link words: "at"
        Wordplay: none, only definitions
        The clue asks for 5 letters, but FAIR has 4.
        The synonym list doesn't give FAIR for "Just", only ONLY.
        The synonym list doesn't give FAIR for "carnival".
        The answer doesn't follow from these workings.

      """,
  }
}

test "every kind of clue has hints, as do homophones and chosen letters" {
  input = """
    synonym: "not seeing" = BLIND
    synonym: "window covering" = CURTAIN, BLIND
    synonym: "chessman" = KNIGHT
    homophone: "knight" = NIGHT

    clue: Terribly angered! (7)
    answer: ENRAGED
    kind: all-in-one
    workings: [anagram "Terribly" [literal "angered"]]

    clue: Not seeing window covering (5)
    answer: BLIND
    kind: double definition
    definition: "not seeing"
    definition: "window covering"

    clue: Chessman, we hear, in darkness (5)
    answer: NIGHT
    definition: "darkness"
    link: "in"
    workings: [homophone "we hear" [synonym "Chessman" = KNIGHT]]

    clue: Heart of stone, extremely wistful bird (3)
    answer: OWL
    definition: "bird"
    workings: [join [middle "Heart of" [literal "stone"]] [outer "extremely" [literal "wistful"]]]
    """
  expect run_tool("--hints", input) == CommandResult {
    stdout: """
      Clue 1: Terribly angered! (7)
        Hint 1 of 7: The whole clue is the definition, and the wordplay too.
        Hint 2 of 7: The wordplay has an anagram.
        Hint 3 of 7: There's an anagram at "Terribly".
        Hint 4 of 7: Use the letters of "angered".
        Hint 5 of 7: The answer fits E _ _ _ _ _ _
        Hint 6 of 7: Rearrange ANGERED.
        Hint 7 of 7: The answer fits E _ R _ G _ D
        The answer follows from the clue.

      Clue 2: Not seeing window covering (5)
        Hint 1 of 4: There's no wordplay, only definitions.
        Hint 2 of 4: Look for the definition in "Not seeing" and "window covering".
        Hint 3 of 4: The answer fits B _ _ _ _
        Hint 4 of 4: The answer fits B _ I _ D
        The answer follows from the clue.

      Clue 3: Chessman, we hear, in darkness (5)
        Hint 1 of 6: Look for the definition in "darkness".
        Hint 2 of 6: The wordplay has a homophone.
        Hint 3 of 6: There's a homophone at "we hear".
        Hint 4 of 6: Find a synonym of "Chessman", in 6 letters.
        Hint 5 of 6: The answer fits N _ _ _ _
        Hint 6 of 6: The answer fits N _ G _ T
        The answer follows from the clue.

      Clue 4: Heart of stone, extremely wistful bird (3)
        Hint 1 of 10: Look for the definition in "bird".
        Hint 2 of 10: The wordplay has a join, a choice of middle letters and a choice of outer letters.
        Hint 3 of 10: There's a choice of outer letters at "extremely".
        Hint 4 of 10: There's a choice of middle letters at "Heart of".
        Hint 5 of 10: Use the letters of "stone".
        Hint 6 of 10: Use the letters of "wistful".
        Hint 7 of 10: The answer fits O _ _
        Hint 8 of 10: You get O from "Heart of".
        Hint 9 of 10: You get WL from "extremely".
        Hint 10 of 10: The answer fits O _ L
        The answer follows from the clue.

      """,
  }
}

test "a line that the kind doesn't allow stops the run" {
  input = """
    synonym: "not seeing" = BLIND
    synonym: "window covering" = BLIND

    clue: Terribly angered! (7)
    answer: ENRAGED
    kind: all-in-one
    workings: [anagram "Terribly" [literal "angered"]]

    clue: Not seeing window covering (5)
    answer: BLIND
    kind: double definition
    definition: "not seeing"
    definition: "window covering"
    workings: [synonym "window covering" = BLIND]
    """
  expect run_tool("", input)
    == refusal("standard input:14:1: kind: double definition doesn't allow a workings: line")
}
