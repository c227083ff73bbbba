// The clerk's work, which is saved in the browser. Other files can read it, and can change it only
// by calling the functions here.
import json
import storage
import widgets/toasts
import ./books/westerveen
import ./books/work { Work }
import ./matching/catalog { Catalog }
import ./matching/effects { Effects }
import ./matching/naming { Namings, written_in }
import ./matching/survey { Survey }
import ./rules/amendments { Correction, Reason }
import ./rules/answers { Answer, last_given }
import ./rules/entries { Entry }

const work_key = "work"

live store = storage.slot(
  work_key,
  Work.of(westerveen.books()),
  from_text: Work.read,
  area: :unsent,
  on.outside_change: @report = none,
)

pub live truth = @store.value.truth
pub live registry = @store.value.registry
pub live is_unreadable = @store.is_unreadable

// Most answers leave all of these as they were, which keeps them from remaking the catalog.
live mentions = @registry.mentions
live written = written_in(@mentions)
live namings = Namings.of(@written, @registry)
live withdrawals = @registry.amendments.withdrawals

pub live catalog = Catalog.of(@mentions, @namings, @withdrawals)
pub live survey = Survey.of(@registry, @catalog)

// The older answers that the rules took back, apart from any about an entry that's now withdrawn.
pub live taken_back = @store.value.taken_back.filter(
  it => not @registry.is_withdrawn(it.a) and not @registry.is_withdrawn(it.b)
)

// The answers that were last given or undone at once in this tab, and what that changed.
pub data Report { answers: List<Answer>, is_undo: Bool, effects: Effects }

pub var report: Report? = none

// Each change begins here, since a tab that was frozen, or that Back returned to, has missed what
// the others saved. An answer's positions might then be those of other people. A change that isn't
// made tells the clerk why, and returns false.
fn may_change() -> Bool {
  shown = copy @store.value
  @store.read_again()
  if @is_unreadable {
    return refuse("That would be saved over your work. Open other books first, under Books.")
  }

  if @store.value != shown {
    return refuse("Another tab has changed your work. It's shown now, so look again.")
  }

  true
}

fn refuse(reason: Str) -> Bool {
  toasts.show(reason, kind: :error)
  false
}

pub fn give(answer: Answer) -> Bool {
  if not may_change() { return false }
  before = copy @survey
  if not @store.change(work => work.registry.give(answer)) {
    return refuse("That answer no longer fits the others.")
  }

  @report = Report { answers: [answer], is_undo: false, effects: Effects.between(before, @survey) }
  true
}

pub fn give_together(answers: List<Answer>) -> Bool {
  if not may_change() { return false }
  before = copy @survey
  if not @store.change(work => work.registry.give_together(answers)) {
    return refuse("Those answers no longer fit the others.")
  }

  @report = Report { answers, is_undo: false, effects: Effects.between(before, @survey) }
  true
}

// The answer is found by its value, since another tab may have moved it or undone it already.
pub fn undo(answer: Answer) -> Bool {
  if not may_change() { return false }
  before = copy @survey
  @store.change(work => {
    if work.registry.answers.find_last_where(it => it == answer) is some(at) {
      work.registry.undo(at)
    }
  })

  @report = Report { answers: [answer], is_undo: true, effects: Effects.between(before, @survey) }
  true
}

pub fn undo_last() -> Bool {
  if not may_change() { return false }
  before = copy @survey
  answers = last_given(@registry.answers)
  @store.change(work => {
    if last_given(work.registry.answers) == answers { work.registry.undo_last() }
  })

  @report = Report { answers, is_undo: true, effects: Effects.between(before, @survey) }
  true
}

// `not_made` means that the clerk has been told why.
pub type Outcome = made | in_way(Answer) | not_made

// Makes or changes the correction of the entry at this position, or with none removes it.
pub fn correct(at: Size, correction: Correction?) -> Outcome {
  if not may_change() { return :not_made }
  if @store.change(work => work.registry.correct(at, correction)) {
    @report = none
    return :made
  }

  if @registry.answer_against(at, correction) is some(first) {
    return :in_way(@registry.answers[first])
  }

  // A sheet's rows are checked, but a backup may hold a transcription that never was.
  _ = refuse("That would leave an entry that can't be true.")
  :not_made
}

pub fn withdraw(at: Size, reason: Reason) -> Bool {
  if not may_change() { return false }
  if not @store.change(work => work.registry.withdraw(at, reason)) {
    return refuse("An answer is about one of that entry's names.")
  }

  @report = none
  true
}

pub fn put_back(at: Size) {
  if not may_change() { return }
  @store.change(work => work.registry.put_back(at))
  @report = none
}

pub fn dismiss_taken_back() {
  if may_change() { @store.change(work => work.taken_back.clear()) }
}

pub fn add_entries(entries: List<Entry>) -> Bool {
  if not may_change() { return false }
  is_added = @store.change(work => work.registry.add_entries(entries))
  if not is_added { panic("each entry was checked as it was read") }
  @report = none
  true
}

// Whether there's anything here that the clerk did herself, and so would miss.
pub fn has_own_work() -> Bool {
  @store.read_again()
  @is_unreadable
    or not @registry.answers.is_empty()
    or not @registry.amendments.is_empty()
    or @truth.size < @registry.mentions.size
}

pub fn replace_with(work: Work) {
  @store.set(work)
  @report = none
}

// Work that can't be read is given as it was saved, since another release may be able to read it.
pub fn backup() -> Text {
  @store.read_again()
  if @is_unreadable and Storage.get(:unsent, work_key) is some(saved) { return saved }
  json.encode(@store.value)
}
