// Makes the requests, answers and slots that the other tests start from.
import ./grid { Entry }
import ./request { Answer, GridSize, Request, Symmetry, WordRange }

pub const any_words = (0, 1 << 56)

// The request has an answer of each of these lengths. The words are the fewest and the most.
pub fn request_of(
  width: Int,
  height: Int,
  symmetry: Symmetry,
  lengths: [Int] = [],
  shortest: Int = 3,
  words: (Int, Int) = any_words,
  long: Int = 8,
  is_lopsided: Bool = false,
  most_blacks: Size? = none,
) -> Request {
  Request {
    size: GridSize { width, height },
    symmetry,
    shortest,
    words: WordRange { fewest: words.0, most: words.1 },
    answers: answers_of(lengths),
    long,
    is_lopsided,
    most_blacks,
  }
}

// Every letter is an A.
pub fn answers_of(lengths: [Int]) -> List<Answer> {
  lengths.map(length => Answer { letters: List.filled(length, Char('A')) })
}

pub fn across(x: Int, y: Int, length: Int) -> Entry { Entry { x, y, direction: :across, length } }
