import ./helpers { carpet, checked, clue_for }

fn hints_for(text: Str) -> Text {
  (clue, findings) = checked(text)
  expect findings.worked is not none or clue.kind == :double_definition
  hints(clue, findings.worked).map(describe).join("\n")
}

fn hints_of(workings: Str, answer: Str) -> Text { hints_for(clue_for(workings, answer)) }

test "hints get gradually stronger" {
  expect hints_for(carpet) == """
    Look for the definition in "rug".
    The wordplay has a join and an insertion.
    There's an insertion at "in".
    Find an abbreviation of "Right", in 1 letter.
    Find an abbreviation of "exercise", in 2 letters.
    Find a synonym of "animal", in 3 letters.
    The answer fits C _ _ _ _ _
    You get R from "Right".
    You get PE from "exercise".
    Some of the pieces join to make RPE.
    You get CAT from "animal".
    Put RPE inside CAT.
    The answer fits C _ R _ E _
    """
}

test "indicators are given from the outermost step inward" {
  lines = hints_of(`[reverse "up" [behead "topless" [literal "spot"]]]`, "TOP")
  expect lines.contains("There's a reversal at \"up\".\nThere's a beheading at \"topless\".")
}

test "a piece that holds the answer is kept back" {
  expect hints_of(`[behead "topless" [synonym "idol" = STAR]]`, "TAR") == """
    Look for the definition in "word".
    The wordplay has a beheading.
    There's a beheading at "topless".
    Find a synonym of "idol", in 4 letters.
    The answer fits T _ _
    The answer fits T _ R
    """
  expect not hints_of(`[reverse "up" [synonym "flat" = LEVEL]]`, "LEVEL").contains("LEVEL")
  expect not hints_of(`[synonym "pitch"]`, "TAR").contains("TAR")
}

test "a last move is kept back just if one of its parts holds the answer" {
  (workings, answer, move) = each(
    (`[delete "up" [literal "x"] from [synonym "idol" = STXAR]]`, "STAR", "Take X out of STXAR.\n"),
    (`[delete "up" [literal "x"] from [synonym "idol" = STARX]]`, "STAR", ""),
    (`[delete "up" [literal "x"] from [synonym "idol" = XSTAR]]`, "STAR", ""),
    (`[delete "up" [synonym "spot" = STAR] from [synonym "idol" = STSTARAR]]`, "STAR", ""),
    (`[reverse "up" [synonym "flat" = LEVER]]`, "REVEL", "Reverse LEVER.\n"),
    (`[reverse "up" [synonym "flat" = LEVEL]]`, "LEVEL", ""),
    (`[insert "up" [synonym "spot" = E] into [synonym "idol" = EL]]`, "EEL", "Put E inside EL.\n"),
  )
  lines = hints_of(workings, answer).lines()
  moves = lines.filter(line => line.cut(' ').0 is "Take" | "Reverse" | "Put")
  expect moves == move.lines()
}

test "a last move uses the way of making a part that leads to the answer" {
  part = `[insert "up" [literal "x"] into [literal "spot"]]`
  (workings, answer, move) = each(
    (`[anagram "flat" PART]`, "SXPOT", "Rearrange SPXOT."),
    (`[reverse "flat" PART]`, "TXOPS", "Reverse SPOXT."),
    (`[insert "flat" PART into [literal "ox"]]`, "OSPXOTX", "Put SPXOT inside OX."),
    (`[delete "flat" [literal "ox"] from PART]`, "SPT", "Take OX out of SPOXT."),
  )
  expect hints_of(workings.replace("PART", part), answer).lines().has(move)
}

test "short answers aren't given away by their first letter" {
  expect hints_of(`[literal "x"]`, "X")
    == "Look for the definition in \"word\".\nUse the letters of \"x\"."
  expect hints_of(`[literal "ox"]`, "OX")
    .ends_with("Use the letters of \"ox\".\nThe answer fits O _")
}

test "a double definition's patterns don't give a short answer away" {
  text = "clue: Kiss, times\nkind: double definition\ndefinition: \"kiss\" \"TIMES\"\nanswer: "
  opening =
    "There's no wordplay, only definitions.\nLook for the definition in \"Kiss\" and \"times\"."
  expect hints_for(text + "X") == opening
  expect hints_for(text + "XX") == "{opening}\nThe answer fits X _"
}
