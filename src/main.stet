// blocks [OPTIONS] ANSWER...
import cli
import io
import system
import ./balance
import ./report
import ./request { Answer, GridSize, Length, Request, Side, Symmetry, WordRange }
import ./search

const million = 1_000_000

type Count = Int where it >= 1
type Effort = Int where 1 <= it <= million

// Places a crossword's black squares around its theme answers.
data Options {
  answers: List<Answer>,  // the theme answers, which all run across
  size: GridSize = GridSize { width: 15, height: 15 },  // squares on a side, or WIDTHxHEIGHT
  symmetry: Symmetry = :rotational,  // mirror is left to right, and flip is top to bottom
  shortest: Side = 3,  // the shortest word allowed
  words: WordRange,  // how many words, as in 72-78
  long: Length = 8,  // an entry of this many letters or more is long
  lopsided: Bool,  // don't require equal answers to be opposite each other
  count: Count = 3,  // how many patterns to print
  effort: Effort = 500,  // about how many million partial grids to try
}

Options is cli.Cli {
  answers as "ANSWER", size as "--size SIZE", symmetry as "--symmetry", words as "--words RANGE"
}

// Patterns only get out through `report.text`, whose callers have to prove that they keep the
// rules. Nothing else is printed but the help.
claim before io.write_stdout(printed) {
  (last report.text returned text and printed == text.bytes)
    or (last help_of returned help and printed == help.bytes)
}

// Any other way to print would choose the exit code itself, if its output were lost.
claim never uses Stdout except [io.write_stdout]

fn main() -> u8 {
  claim result == 4 or io.write_stdout never failed

  options = cli.parse<Options>("blocks", Env.args().map(argument => argument[..])) catch e {
    if e.reason == :help { return print(help_of(e)) }
    return io.report(2, "blocks: {e} (see --help)")
  }

  Options { answers, size, symmetry, shortest, words, long, lopsided, count, effort } = take options
  request = Request { size, symmetry, shortest, words, answers, long, is_lopsided: lopsided }
  outcome = search.run(request, count, effort * million) catch misfit {
    return io.report(1, "blocks: {system.unquoted_line(report.explain(request, misfit))}")
  }

  if outcome.patterns.is_empty() {
    reason = report.nothing_found(outcome.is_exhaustive, balance.is_required(request))
    code: u8 = if outcome.is_exhaustive { 1 } else { 3 }
    return io.report(code, "blocks: {system.unquoted_line(reason)}")
  }

  print(report.text(request, outcome))
}

fn help_of(stop: cli.Error) -> Text { stop.help.map(line => "{line}\n").join("") }

// Returns the exit code.
fn print(text: Str) -> u8 {
  io.write_stdout(text) catch e { return io.report(4, "blocks: the output is incomplete: {e}") }
  0
}
