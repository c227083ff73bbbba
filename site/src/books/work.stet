// All that's saved in the browser, and that a backup holds.
import json { Json }
import ../rules/answers { Answer }
import ../rules/registry { Registry }
import ./invented { Books }

// If the first entries were invented, `truth` says who each of their mentions really was.
pub data Work { registry: Registry, truth: List<Int> = [] }
pub Work is Json

pub fn Work.of(take books: Books) -> Work {
  registry = Registry.of(books.entries) else panic("each entry was checked as it was read or made")
  Work { registry, truth: books.truth }
}

// Returns none for an answer of "unsure", or one about an entry that wasn't invented.
pub fn is_right(answer: Answer, truth: [Int]) -> Bool? {
  if answer.verdict == :unsure { return none }
  were_one = try truth.get(answer.a) == try truth.get(answer.b)
  were_one == (answer.verdict == :same)
}
