// All that's saved in the browser, and that a backup holds.
import json { Json }
import ../rules/answers { Answer }
import ../rules/entries { Entry }
import ../rules/registry { Registry, Saved }
import ./invented { Books }

// Raise this whenever the rules come to refuse something that they used to accept. Otherwise one
// such answer would make all of a clerk's saved work unreadable.
const current_edition = 5

// If the first entries were invented, `truth` says who each of their mentions really was.
// `edition` says which rules the answers have passed. `taken_back` has those that an earlier
// edition accepted and this one doesn't, until the clerk has seen them.
pub data Work {
  registry: Registry,
  truth: List<Int> = [],
  edition: Int = 1,
  taken_back: List<Answer> = [],
}

// Saved work calls these answers "withdrawn", which everywhere else is only said of an entry.
pub Work is Json { taken_back as "withdrawn" }

pub fn Work.of(take books: Books) -> Work {
  registry = Registry.of(books.entries) else panic("each entry was checked as it was read or made")
  Work { registry, truth: books.truth, edition: current_edition }
}

// The same JSON as Work's, before any rule has been tried on it.
data Unchecked {
  registry: Saved,
  truth: List<Int> = [],
  edition: Int = 1,
  taken_back: List<Answer> = [],
}

Unchecked is Json { taken_back as "withdrawn" }

// Reads saved work or a backup.
pub fn Work.read(text: Str) -> Work? {
  work =
    json.try_decode<Work>(text) else try from_earlier_edition(try json.try_decode<Unchecked>(text))
  if not work.taken_back.all(answer => answer.fits(work.registry.mentions.size)) { return none }
  Work { ..work, edition: current_edition }
}

fn from_earlier_edition(saved: Unchecked) -> Work? {
  // No entry, amendment or answer goes missing unseen.
  claim if result is some(work) {
    work.registry.entries.map(as_written) == saved.registry.entries.map(as_written)
      and work.registry.amendments == saved.registry.amendments
      and is_permutation(
        work.taken_back + work.registry.answers,
        saved.taken_back + saved.registry.answers,
      )
  }

  if saved.edition >= current_edition { return none }
  entries = saved.registry.entries.map(doubted_if_impossible)
  var registry = try Registry.of(entries, amendments: saved.registry.amendments)
  refused = give_all(edit registry, saved.registry.answers)
  Work { registry, truth: saved.truth, taken_back: saved.taken_back + refused }
}

spec fn as_written(entry: Entry) -> Entry { Entry { ..entry, are_ages_doubted: false } }

// A transcription is never changed or dropped, so if its ages can't be true it's kept without using
// them.
fn doubted_if_impossible(entry: Entry) -> Entry {
  if Registry.of([entry]) is none { Entry { ..entry, are_ages_doubted: true } } else { entry }
}

// Gives the answers in order, and returns those that are refused. Few ever are, so it tries them
// all at once and then by halves, where one at a time could take minutes.
fn give_all(edit registry: Registry, answers: [Answer]) -> List<Answer> {
  claim registry.entries == old registry.entries and registry.amendments == old registry.amendments
  claim is_permutation(registry.answers + result, old registry.answers + answers)

  if Registry.of(registry.entries, registry.answers + answers, registry.amendments) is some(grown) {
    registry = grown
    return []
  }

  if answers.size <= 1 { return answers }
  refused = give_all(edit registry, answers[..answers.size / 2])
  refused + give_all(edit registry, answers[answers.size / 2..])
}

// Returns none for an answer of "unsure", or one about an entry that wasn't invented.
pub fn is_right(answer: Answer, truth: [Int]) -> Bool? {
  if answer.verdict == :unsure { return none }
  were_one = try truth.get(answer.a) == try truth.get(answer.b)
  were_one == (answer.verdict == :same)
}
