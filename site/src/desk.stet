// The clerk's work, which is saved in the browser. Other files can read it, and can change it only
// by calling the functions here.
import json { Json }
import storage
import ./books/westerveen
import ./matching/catalog { Catalog }
import ./matching/effects { Effects }
import ./matching/survey { Survey }
import ./rules/answers { Answer }
import ./rules/registry { Registry }

pub data Work { registry: Registry }
pub Work is Json

live store = storage.slot(
  "work",
  Work { registry: westerveen.registry() },
  area: :unsent,
  on.outside_change: @report = none,
)

pub live registry = @store.value.registry
pub live is_unreadable = @store.is_unreadable

// An answer leaves the mentions as they were, so this keeps it from remaking the catalog.
live mentions = @registry.mentions

pub live catalog = Catalog.of(@mentions)
pub live survey = Survey.of(@registry, @catalog)

// The answer that was last given or undone in this tab, and what that changed.
pub data Report { answer: Answer, is_undo: Bool, effects: Effects }

pub var report: Report? = none

// Returns false if the registry refused the answer.
pub fn give(answer: Answer) -> Bool {
  before = copy @survey
  if not @store.change(work => work.registry.give(answer)) { return false }
  @report = Report { answer, is_undo: false, effects: Effects.between(before, @survey) }
  true
}

// The answer is found by its value, since another tab may have moved it or undone it already.
pub fn undo(answer: Answer) {
  before = copy @survey
  @store.change(work => {
    if work.registry.answers.find_last_where(it => it == answer) is some(at) {
      work.registry.undo(at)
    }
  })

  @report = Report { answer, is_undo: true, effects: Effects.between(before, @survey) }
}
