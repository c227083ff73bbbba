// All that's saved in the browser, and that a backup holds.
import json { Json }
import ../rules/registry { Registry }
import ./invented { Books }

// If the first entries were invented, `truth` says who each of their mentions really was.
pub data Work { registry: Registry, truth: List<Int> = [] }
pub Work is Json

pub fn Work.of(take books: Books) -> Work {
  registry = Registry.of(books.entries) else panic("each entry was checked as it was read or made")
  Work { registry, truth: books.truth }
}
