// blocks [OPTIONS] ANSWER...
import cli
import io
import system
import ./balance
import ./report
import ./request { Answer, BlackLimit, GridSize, Length, Request, Side, Symmetry, WordRange }
import ./search
import ./sketch { Sketch }

const million = 1_000_000
const usual_size = GridSize { width: 15, height: 15 }

type Count = Int where it >= 1
type Effort = Int where 1 <= it <= million

// Places a crossword's black squares around its theme answers.
data Options {
  answers: List<Answer>,  // the theme answers, which all run across
  // a drawing to keep: # is black, . is white, ? is open, and letters pin an answer
  sketch: cli.File?,
  size: GridSize?,  // squares on a side, or WIDTHxHEIGHT (the sketch's size, or 15x15 by default)
  symmetry: Symmetry = :rotational,  // mirror is left to right, and flip is top to bottom
  shortest: Side = 3,  // the shortest word allowed
  words: WordRange,  // how many words, as in 72-78
  most_blacks: BlackLimit?,  // the most black squares in the whole grid (no limit by default)
  long: Length = 8,  // an entry of this many letters or more is long
  lopsided: Bool,  // don't require equal answers to be opposite each other
  count: Count = 3,  // how many patterns to print
  effort: Effort = 500,  // about how many million partial grids to try
}

Options is cli.Cli {
  answers as "ANSWER",
  sketch as "--sketch FILE",
  size as "--size SIZE",
  symmetry as "--symmetry",
  words as "--words RANGE",
  most_blacks as "--most-blacks N"
}

// Patterns only get out through `report.text`, whose callers have to prove that they keep the
// rules. Nothing else is printed but the help.
claim before io.write_stdout(printed) {
  (last report.text returned text and printed == text.bytes)
    or (last help_of returned help and printed == help.bytes)
}

// Any other way to print would choose the exit code itself, if its output were lost.
claim never uses Stdout except [io.write_stdout]

fn main() -> u8 {
  claim result == 4 or io.write_stdout never failed

  options = cli.given<Options>() catch e {
    if e.reason == :help { return print(help_of(e)) }
    return io.report(2, "blocks: {e} (see --help)")
  }

  request = request_of(options) catch e {
    return match e {
      io.Error(reason) => io.report(2, "blocks: can't read the sketch: {reason}")
      sketch.Mistake(mistake) =>
        io.report(2, "blocks: {system.unquoted_line(report.describe(mistake))}")
    }
  }

  outcome = search.run(request, options.count, options.effort * million) catch misfit {
    return io.report(1, "blocks: {system.unquoted_line(report.explain(request, misfit))}")
  }

  if outcome.patterns.is_empty() {
    reason = report.nothing_found(outcome.is_exhaustive, balance.is_required(request))
    code: u8 = if outcome.is_exhaustive { 1 } else { 3 }
    return io.report(code, "blocks: {system.unquoted_line(reason)}")
  }

  print(report.text(request, outcome))
}

fn request_of(options: Options) -> Request {
  Options { answers, size, symmetry, shortest, words, long, lopsided, .. } = options
  request = Request {
    size: size else usual_size,
    symmetry,
    shortest,
    words,
    answers,
    long,
    is_lopsided: lopsided,
    most_blacks: options.most_blacks?.most,
  }

  file = options.sketch else return request

  // A byte that isn't UTF-8 becomes a stray character, so that its line is named.
  drawn = Sketch.read(io.read(file.path()).utf8_lossy())
  if size is some(given) and given != drawn.size {
    fail sketch.Mistake.other_size(drawn.size, given)
  }

  request.with_sketch(drawn)
}

// `cli.given` doesn't know the program's name. `cli.read` does, but it's another way to print.
fn help_of(stop: cli.Error) -> Text {
  stop.help.map(line => "{line}\n").join("").replace("usage:  ", "usage: blocks ")
}

// Returns the exit code.
fn print(text: Str) -> u8 {
  io.write_stdout(text) catch e { return io.report(4, "blocks: the output is incomplete: {e}") }
  0
}
