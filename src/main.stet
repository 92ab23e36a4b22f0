// The command, which reads the group's files and prints a report on each clue.
import cli
import io
import scan
import system
import ./checker
import ./puzzle { Puzzle }
import ./report { Style }

// Checks that the answers to cryptic clues follow from their workings.
data Options {
  files: List<cli.File>,  // files of clues and word lists, or else standard input
  clue: Positive?,        // only the Nth clue in the files
  hints: Bool,            // print gradually stronger hints, and not the answer
  up_to: Positive?,       // stop after the Nth hint
} where hints or up_to is none, "--up-to needs --hints"

Options is cli.Cli {
  files as "FILE", clue as "-c --clue N", up_to as "-n --up-to N"
}

type Positive = Int where it >= 1, "has to be 1 or more"

// Why no clue could be checked.
type BadInput { message: Text }

fn read_puzzle(files: [cli.File]) -> Puzzle {
  var puzzle = Puzzle {}
  if files.is_empty() { add_file(edit puzzle, "standard input", io.read_stdin()) }
  for file in files { add_file(edit puzzle, file.text(), io.read(file.path())) }
  puzzle
}

fn add_file(edit puzzle: Puzzle, name: Str, contents: [u8]) {
  text = contents.utf8() else fail BadInput { message: "{name}: this isn't UTF-8 text" }
  puzzle.read(text) catch e {
    message = match e {
      scan.ParseError(mistake) => "{name}:{mistake.line}:{mistake.column}: {mistake.message}"
      TooDeep(_) => "{name}: some workings are nested too deeply"
    }

    fail BadInput { message }
  }
}

// Returns the first and last numbers of the clues to report on.
fn chosen_clues(count: Int, chosen: Positive?) -> (Int, Int) {
  if count == 0 { fail BadInput { message: "there are no clues to check" } }
  number = chosen else return (1, count)
  if number > count {
    fail BadInput { message: "there's no clue {number}, since the last is clue {count}" }
  }

  (number, number)
}

// Returns what to print, and whether every answer follows from its clue.
fn run(options: Options) -> (Text, Bool) {
  puzzle = read_puzzle(options.files)
  (first, last) = chosen_clues(puzzle.clues.size, options.clue)
  style: Style = if options.hints { :hints(options.up_to) } else { :explanation }
  var reports = List<Text>(), all_follow = true
  for number in first..=last {
    clue = puzzle.clues[number - 1]
    findings = checker.check(clue, puzzle.word_list)
    if findings.verdict() != :follows { all_follow = false }
    reports.push(report.report(number, clue, findings, style))
  }

  (reports.join("\n"), all_follow)
}

fn report_error(exit_code: u8, message: Str) -> u8 {
  io.report(exit_code, "cryptic: {system.unquoted_line(message)}")
}

fn main() -> u8 {
  options = cli.read<Options>("cryptic") catch e { return cli.report(e) }
  (output, all_follow) = run(options) catch e {
    return match e {
      BadInput(bad) => report_error(2, bad.message)
      io.Error(error) => report_error(2, "{error.unquoted()}")
    }
  }

  io.with_stdout(add => add(output)) catch e {
    return report_error(3, "the output is incomplete: {e.text()}")
  }

  if all_follow { 0 } else { 1 }
}
