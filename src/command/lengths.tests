// How the command reads and checks the length at the end of a clue.
import server/scenarios { CommandResult }
import ../main { run_tool }

with scenarios

test "lengths that newspapers print aren't blamed as unused words" {
  input = """
    clue: Co-lock broken on the hour (1'5)
    answer: O'CLOCK
    definition: "on the hour"
    workings: [anagram "broken" [literal "Co-lock"]]

    clue: Stirred tame tin drink (4 3)
    answer: MINT TEA
    definition: "drink"
    workings: [anagram "Stirred" [literal "tame tin"]]

    clue: Stirred tame tin drink (7, two words)
    answer: MINT TEA
    definition: "drink"
    workings: [anagram "Stirred" [literal "tame tin"]]

    clue: Stirred tame tin drink (7, 2 words)
    answer: MINT TEA
    definition: "drink"
    workings: [anagram "Stirred" [literal "tame tin"]]
    """
  expect run_tool("", input) == CommandResult {
    stdout: """
      Clue 1: Co-lock broken on the hour (1'5)
        Answer: OCLOCK
        Definition: "on the hour"
        Wordplay:
          "Co-lock"  as written         = COLOCK
          "broken"   anagram of COLOCK  = OCLOCK
        The answer follows from the clue.

      Clue 2: Stirred tame tin drink (4 3)
        Answer: MINTTEA
        Definition: "drink"
        Wordplay:
          "tame tin"  as written          = TAMETIN
          "Stirred"   anagram of TAMETIN  = MINTTEA
        The answer follows from the clue.

      Clue 3: Stirred tame tin drink (7, two words)
        Answer: MINTTEA
        Definition: "drink"
        Wordplay:
          "tame tin"  as written          = TAMETIN
          "Stirred"   anagram of TAMETIN  = MINTTEA
        The answer follows from the clue.

      Clue 4: Stirred tame tin drink (7, 2 words)
        Answer: MINTTEA
        Definition: "drink"
        Wordplay:
          "tame tin"  as written          = TAMETIN
          "Stirred"   anagram of TAMETIN  = MINTTEA
        The answer follows from the clue.

      """,
  }
}

test "those lengths are checked by their total, and other brackets hold words" {
  input = """
    clue: Co-lock broken on the hour (1’4)
    answer: O'CLOCK
    definition: "on the hour"
    workings: [anagram "broken" [literal "Co-lock"]]

    clue: Stirred tame tin drink (5, 2 words)
    answer: MINT TEA
    definition: "drink"
    workings: [anagram "Stirred" [literal "tame tin"]]

    clue: Stirred tame tin drink (7, see above)
    answer: MINT TEA
    definition: "drink"
    workings: [anagram "Stirred" [literal "tame tin"]]
    """
  expect run_tool("", input) == CommandResult {
    exit_code: 1,
    stdout: """
      Clue 1: Co-lock broken on the hour (1’4)
        Answer: OCLOCK
        Definition: "on the hour"
        Wordplay:
          "Co-lock"  as written         = COLOCK
          "broken"   anagram of COLOCK  = OCLOCK
        The clue asks for 5 letters, but OCLOCK has 6.
        The answer doesn't follow from these workings.

      Clue 2: Stirred tame tin drink (5, 2 words)
        Answer: MINTTEA
        Definition: "drink"
        Wordplay:
          "tame tin"  as written          = TAMETIN
          "Stirred"   anagram of TAMETIN  = MINTTEA
        The clue asks for 5 letters, but MINTTEA has 7.
        The answer doesn't follow from these workings.

      Clue 3: Stirred tame tin drink (7, see above)
        Answer: MINTTEA
        Definition: "drink"
        Wordplay:
          "tame tin"  as written          = TAMETIN
          "Stirred"   anagram of TAMETIN  = MINTTEA
        Unused: "7", "see", "above"
          Stirred tame tin drink (7, see above)
                                  ^  ^^^ ^^^^^
        The letters work, but each word of the clue should be used exactly once.

      """,
  }
}

test "a length may have an apostrophe straight before or after a number" {
  input = """
    clue: Mad mean dials, flirt (6',3)
    answer: LADIES' MAN
    definition: "flirt"
    workings: [anagram "Mad" [literal "mean dials"]]

    clue: Mad mean dials, flirt (7’, 3)
    answer: LADIES' MAN
    definition: "flirt"
    workings: [anagram "Mad" [literal "mean dials"]]

    clue: Mad cork, Lorn, L, music (4-'1'-4)
    answer: ROCK 'N' ROLL
    definition: "music"
    workings: [anagram "Mad" [literal "cork, Lorn, L"]]

    clue: Sit back, it is ('3)
    answer: 'TIS
    definition: "it is"
    workings: [reverse "back" [literal "Sit"]]

    clue: Mad mean dials, flirt (6,',3)
    answer: LADIES' MAN
    definition: "flirt"
    workings: [anagram "Mad" [literal "mean dials"]]
    """
  expect run_tool("", input) == CommandResult {
    exit_code: 1,
    stdout: """
      Clue 1: Mad mean dials, flirt (6',3)
        Answer: LADIESMAN
        Definition: "flirt"
        Wordplay:
          "mean dials"  as written            = MEANDIALS
          "Mad"         anagram of MEANDIALS  = LADIESMAN
        The answer follows from the clue.

      Clue 2: Mad mean dials, flirt (7’, 3)
        Answer: LADIESMAN
        Definition: "flirt"
        Wordplay:
          "mean dials"  as written            = MEANDIALS
          "Mad"         anagram of MEANDIALS  = LADIESMAN
        The clue asks for 10 letters, but LADIESMAN has 9.
        The answer doesn't follow from these workings.

      Clue 3: Mad cork, Lorn, L, music (4-'1'-4)
        Answer: ROCKNROLL
        Definition: "music"
        Wordplay:
          "cork, Lorn, L"  as written            = CORKLORNL
          "Mad"            anagram of CORKLORNL  = ROCKNROLL
        The answer follows from the clue.

      Clue 4: Sit back, it is ('3)
        Answer: TIS
        Definition: "it is"
        Wordplay:
          "Sit"   as written    = SIT
          "back"  SIT reversed  = TIS
        The answer follows from the clue.

      Clue 5: Mad mean dials, flirt (6,',3)
        Answer: LADIESMAN
        Definition: "flirt"
        Wordplay:
          "mean dials"  as written            = MEANDIALS
          "Mad"         anagram of MEANDIALS  = LADIESMAN
        Unused: "6", "3"
          Mad mean dials, flirt (6,',3)
                                 ^   ^
        The letters work, but each word of the clue should be used exactly once.

      """,
  }
}
