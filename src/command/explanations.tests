// How steps are explained, and where their letters may come from.
import server/scenarios { CommandResult }
import ../main { run_tool }

with scenarios

test "deletions, beheadings, curtailments and last letters are explained" {
  input = """
    synonym: "pal" = FRIEND
    abbreviation: "right" = R

    clue: Pal loses right, devil (5)
    answer: FIEND
    definition: "devil"
    workings: [delete "loses" [abbreviation "right" = R] from [synonym "Pal" = FRIEND]]

    clue: Topless, endless start, sailor (3)
    answer: TAR
    definition: "sailor"
    workings: [behead "Topless" [curtail "endless" [literal "start"]]]

    clue: Ends of big zoo, leave (2)
    answer: GO
    definition: "leave"
    workings: [last "Ends of" [literal "big"] [literal "zoo"]]
    """
  expect run_tool("", input) == CommandResult {
    stdout: """
      Clue 1: Pal loses right, devil (5)
        Answer: FIEND
        Definition: "devil"
        Wordplay:
          "right"  abbreviation                = R
          "Pal"    synonym                     = FRIEND
          "loses"  FRIEND without R: F[R]IEND  = FIEND
        The answer follows from the clue.

      Clue 2: Topless, endless start, sailor (3)
        Answer: TAR
        Definition: "sailor"
        Wordplay:
          "start"    as written                     = START
          "endless"  START without its last letter  = STAR
          "Topless"  STAR without its first letter  = TAR
        The answer follows from the clue.

      Clue 3: Ends of big zoo, leave (2)
        Answer: GO
        Definition: "leave"
        Wordplay:
          "big"      as written                = BIG
          "zoo"      as written                = ZOO
          "Ends of"  last letters of BIG, ZOO  = GO
        The answer follows from the clue.

      """,
  }
}

test "words may be quoted in any order, a symbol is one, and only commas part an entry" {
  input = """
    abbreviation: "£" = L
    synonym: "animal" = CAT; DOG

    clue: Pet car rug (6)
    answer: CARPET
    definition: "rug"
    workings: [join [literal “car”] [literal “Pet”]]

    clue: £ and country (4)
    answer: LAND
    definition: "country"
    workings: [join [abbreviation "£" = L] [literal "and"]]

    clue: Animal whip (3)
    answer: CAT
    definition: "whip"
    workings: [synonym "Animal"]
    """
  expect run_tool("", input) == CommandResult {
    exit_code: 1,
    stdout: """
      Clue 1: Pet car rug (6)
        Answer: CARPET
        Definition: "rug"
        Wordplay:
          "car"  as written  = CAR
          "Pet"  as written  = PET
                 CAR + PET   = CARPET
        The answer follows from the clue.

      Clue 2: £ and country (4)
        Answer: LAND
        Definition: "country"
        Wordplay:
          "£"    abbreviation  = L
          "and"  as written    = AND
                 L + AND       = LAND
        The answer follows from the clue.

      Clue 3: Animal whip (3)
        Answer: CAT
        Definition: "whip"
        Wordplay:
          "Animal"  synonym  = CAT
        The synonym list doesn't give CAT for "Animal", only CATDOG.
        The answer doesn't follow from these workings.

      """,
  }
}
