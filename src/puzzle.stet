// Reads the group's files, which hold clues with their workings, and entries for the word list.
import scan { Scanner }
import unicode
import ./lengths { split_length }
import ./letters { Letters, letters_of }
import ./operations { Operation }
import ./pasted_text { plain_text }
import ./phrases { Phrase }
import ./word_list { WordList }
import ./workings { Step, name_bytes, read_letters, read_quotes, read_step }

pub data Puzzle { clues: List<Clue> = [], word_list: WordList = WordList() }

pub data Clue {
  line: Text,      // the clue as it was written, with its length
  phrase: Phrase,  // the clue without its length
  length: Int?,
  answer: Letters,
  kind: Kind,
  definitions: List<Phrase>,
  links: List<Phrase>,  // words that only connect the definition to the wordplay
  workings: Step?,
}
  where match kind {
    :ordinary => definitions.size >= 1 and workings is not none
    :all_in_one => definitions.is_empty() and workings is not none
    :double_definition => definitions.size >= 2 and workings is none
  }

// A clue is ordinary if it has no kind: line.
pub type Kind = ordinary | all_in_one | double_definition

// What each line begins with, before a colon.
type Label = clue | detail(Detail) | entry(Operation)
type Detail = answer | kind | definition | link | workings

// Adds a file's clues and entries to those that were read before.
pub fn Puzzle.read(edit self, text: Str) {
  plain = plain_text(text)
  var input = scan.new(plain, scan.Comments { line: "#" })
  var draft: Draft? = none
  while input.skip_to_token() is not none {
    start = input.offset()
    match read_label(edit input) {
      :entry(kind) => read_entry(edit input, kind, edit @word_list)
      :clue => {
        if draft is some(previous) { @clues.push(previous.finish(input)) }
        draft = Draft { start, line: unicode.trim(input.eat_until('\n')) }
      }
      :detail(detail) => {
        edit current = draft else fail input.error_at(start, "this has to follow a clue: line")
        current.read_detail(edit input, detail, start)
      }
    }
  }

  if draft is some(last) { @clues.push(last.finish(input)) }
}

fn read_label(edit input: Scanner) -> Label {
  start = input.offset()
  name = input.eat_word(name_bytes).lower_ascii()
  if input.eat_token(":") {
    if name == "clue" { return :clue }
    if name == "synonym" { return :entry(:synonym) }
    if name == "abbreviation" { return :entry(:abbreviation) }
    if name == "homophone" { return :entry(:homophone) }
    if Detail.from_name(name) is some(detail) { return :detail(detail) }
  }

  fail input.error_at(
    start,
    "expected clue:, answer:, kind:, definition:, link:, workings:, synonym:, abbreviation: or homophone:",
  )
}

// Reads an entry such as `"about" = C, CA, RE`.
fn read_entry(edit input: Scanner, kind: Operation, edit word_list: WordList) {
  phrases = read_some_quotes(edit input)
  input.expect_token("=")
  loop {
    letters = read_letters(edit input, ascii_set(",:\"=#\n"))
    for phrase in phrases {
      if kind == :homophone {
        word_list.add_homophones(letters_of(phrase.text), letters)
      } else {
        word_list.add(kind, phrase, letters)
      }
    }

    if not input.eat(",") { return }
  }
}

fn read_some_quotes(edit input: Scanner) -> List<Phrase> {
  quotes = read_quotes(edit input)
  if quotes.is_empty() { fail input.error("expected words in double quotes") }
  quotes
}

fn read_kind(edit input: Scanner, start: Size) -> Kind {
  name = input.eat_until_one_of(ascii_set("#\n")).lower_ascii()
  match name.words().list() {
    ["all-in-one"] => :all_in_one
    ["double", "definition"] => :double_definition
    else => fail input.error_at(start, "expected all-in-one or double definition after kind:")
  }
}

// A clue whose details are still being read. `start` is where it begins in the file.
type Draft {
  start: Size,
  line: Text,
  answer: Letters? = none,
  kind: Kind? = none,
  definitions: List<Phrase> = [],
  links: List<Phrase> = [],
  workings: Step? = none,
  // where each detail begins, since a later kind: line may rule it out
  detail_starts: List<(Detail, Size)> = [],
}

fn Draft.read_detail(edit self, edit input: Scanner, detail: Detail, start: Size) {
  @detail_starts.push((detail, start))
  match detail {
    :answer if @answer is none => @answer = read_letters(edit input, ascii_set(":#\n"))
    :kind if @kind is none => @kind = read_kind(edit input, start)
    :workings if @workings is none => @workings = read_step(edit input)
    :answer | :kind | :workings =>
      fail input.error_at(start, "this clue already has its {detail.name}")
    :definition => @definitions += read_some_quotes(edit input)
    :link => @links += read_some_quotes(edit input)
  }
}

fn Draft.finish(self, input: Scanner) -> Clue {
  (text, length) = split_length(@line)
  phrase = Phrase(text)
  if phrase.words.is_empty() { fail input.error_at(@start, "this clue has no words") }
  answer = @answer else fail input.error_at(@start, "this clue has no answer: line")
  kind = @kind else :ordinary
  @check_definitions(input, kind)
  @check_workings(input, kind)
  Clue {
    line: @line,
    phrase,
    length,
    answer,
    kind,
    definitions: @definitions,
    links: @links,
    workings: @workings,
  }
}

fn Draft.check_definitions(self, input: Scanner, kind: Kind) {
  match (kind, @start_of(:definition)) {
    (:all_in_one, some(start)) =>
      fail input.error_at(start, "kind: all-in-one doesn't allow a definition: line")
    (:ordinary | :double_definition, none) =>
      fail input.error_at(@start, "this clue has no definition: line")
    (:double_definition, some(start)) if @definitions.size < 2 =>
      fail input.error_at(start, "kind: double definition needs two or more definition: quotations")
    else => {}
  }
}

fn Draft.check_workings(self, input: Scanner, kind: Kind) {
  match (kind, @start_of(:workings)) {
    (:double_definition, some(start)) =>
      fail input.error_at(start, "kind: double definition doesn't allow a workings: line")
    (:ordinary | :all_in_one, none) =>
      fail input.error_at(@start, "this clue has no workings: line")
    else => {}
  }
}

fn Draft.start_of(self, wanted: Detail) -> Size? {
  (_, start) = try @detail_starts.first_where(((detail, _)) => detail == wanted)
  start
}
