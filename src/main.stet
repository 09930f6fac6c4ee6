// blocks [OPTIONS] ANSWER...
import cli
import ./request { Answer, GridSize, Length, Request, Symmetry, WordRange }

// Places a crossword's black squares around its theme answers.
data Options {
  answers: List<Answer>,  // the theme answers, which all run across
  size: GridSize = GridSize { width: 15, height: 15 },  // squares on a side, or WIDTHxHEIGHT
  symmetry: Symmetry = :rotational,  // mirror is left to right, and flip is top to bottom
  shortest: Length = 3,  // the shortest word allowed
  words: WordRange,  // how many words, as in 72-78
  long: Length = 8,  // an entry of this many letters or more is long
}

Options is cli.Cli {
  answers as "ANSWER", size as "--size SIZE", symmetry as "--symmetry", words as "--words RANGE"
}

fn main() -> u8 {
  options = cli.read<Options>("blocks") catch e { return cli.report(e) }
  Options { answers, size, symmetry, shortest, words, long } = take options
  request = Request { size, symmetry, shortest, words, answers, long }
  Console.print("{request.size}, {request.symmetry.name} symmetry, {request.words} words")
  0
}
