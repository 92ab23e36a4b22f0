import ./helpers { carpet, checked, clue_for, open_insertions }

fn faults_in(text: Str) -> Text {
  (clue, findings) = checked(text)
  findings.faults.map(fault => describe(fault, clue.answer)).join("\n")
}

fn faults_of(workings: Str, answer: Str) -> Text { faults_in(clue_for(workings, answer)) }

test "a bad anagram names the letters that differ" {
  text = `[anagram "by" [literal "tool"]]`
  expect faults_of(text, "TOLL")
    == `The anagram at "by" can't turn TOOL into TOLL: it has O left over, and is short of L.`
  expect faults_of(text, "LT").ends_with("LT: it has O and O left over.")
  expect faults_of(text, "STOOL").ends_with("STOOL: it is short of S.")
}

test "an anagram that moves nothing is named as such, whichever way of making its part that is" {
  expect faults_of(`[anagram "by" [literal "a"]]`, "A")
    == `The anagram at "by" moves no letter of A.`

  // The deletion makes BNANA, BANNA or BANAN, so the anagram's part is N or else A.
  part = `[first "at" [behead "an" [delete "ab" [literal "a"] from [literal "banana"]]]]`
  text = "[anagram \"by\" {part}]"
  letter = each("N", "A")
  expect faults_of(text, letter) == "The anagram at \"by\" moves no letter of {letter}."
  expect faults_of(text, "B")
    == `The anagram at "by" can't turn N into B: it has N left over, and is short of B.`
}

test "a bad insertion lists every position" {
  text = `[insert "by" [literal "tool"] into [literal "abcd"]]`
  listed = `The insertion at "by" can make ATOOLBCD, ABTOOLCD or ABCTOOLD, but not`
  expect faults_of(text, "TOABCDOL") == "{listed} TOABCDOL."
  expect faults_of(text, "ABCDTOOL")
    == "{listed} ABCDTOOL. That has TOOL beside ABCD, and not inside it."
  expect faults_of(`[insert "by" [literal "at"] into [literal "a"]]`, "AAT")
    == `The insertion at "by" needs a container of two letters or more, and has A.`
}

test "a bad deletion" {
  expect faults_of(`[delete "by" [literal "ab"] from [literal "banana"]]`, "NANA")
    == `The deletion at "by" can't find AB, in one piece, in BANANA.`
  expect faults_of(`[delete "by" [literal "a"] from [literal "banana"]]`, "BNN")
    == `The deletion at "by" can make BNANA, BANNA or BANAN, but not BNN.`
  expect faults_of(`[delete "by" [literal "a"] from [literal "a"]]`, "A")
    == `The deletion at "by" leaves no letters.`
}

test "a bad choice of letters lists every way, whether its part is too short or not" {
  long = `[insert "at" [literal "a"] into [literal "tool"]]`
  expect faults_of("[odd \"by\" {long}]", "TOO")
    == `The choice of odd letters at "by" can make TOL or TAL, but not TOO.`

  short = "[even \"an\" {long}]"
  expect faults_of("[reverse \"ab\" [outer \"by\" {short}]]", "OA")
    == `The choice of outer letters at "by" needs 3 letters or more, and has AO, OO or OA.`
  expect faults_of(`[even "by" [literal "a"]]`, "A")
    == `The choice of even letters at "by" needs 2 letters or more, and has A.`
}

test "other steps that go wrong" {
  expect faults_of(`[hidden "by" [literal "stress"]]`, "REST")
    == `The hidden word at "by" can't find REST, in one piece, in STRESS.`
  expect faults_of(`[join [literal "a"] [literal "tool"]]`, "ATOLL")
    == "The join can make ATOOL, but not ATOLL."
  expect faults_of(`[behead "by" [literal "a"]]`, "A") == `The beheading at "by" leaves no letters.`
  expect faults_of(`[reverse "by" [literal "&"]]`, "A") == `The literal at "&" leaves no letters.`
  expect faults_of(`[literal "tool"]`, "LOOT") == "The workings make TOOL, not LOOT."
  expect faults_of(`[literal "tool" = LOOT]`, "LOOT") == `The letters of "tool" aren't LOOT.`
  expect faults_of(`[reverse "by" [synonym "tool"]]`, "WAS")
    == `The synonym at "tool" has to say what it makes: add = LETTERS before its ].`
}

test "too many ways leave a clue undecided, and not wrong" {
  (clue, findings) = checked(clue_for("[join {open_insertions(20)}]", "A"))
  expect findings.verdict() == :undecided
  expect describe(findings.faults[0], clue.answer)
    == "The join has too many ways to try: add = LETTERS to the steps inside it."
}

test "every fault is reported" {
  text = carpet.replace("(6)", "(7)").replace("\"rug\"", "\"mat\"").replace("PE, PT", "PT, GYM")
  expect faults_in(text.replace(`synonym: "animal" = CAT`, "")) == """
    The clue asks for 7 letters, but CARPET has 6.
    The clue doesn't say "mat".
    The abbreviation list doesn't give PE for "exercise", only PT or GYM.
    The synonym list doesn't give CAT for "animal".
    """
}
