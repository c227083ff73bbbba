// The clerk's work, which is saved in the browser. Other files can read it, and can change it only
// by calling the functions here.
import json
import storage
import widgets/toasts
import ./books/westerveen
import ./books/work { Work }
import ./matching/catalog { Catalog }
import ./matching/effects { Effects }
import ./matching/naming { Namings, written_in }
import ./matching/survey { Survey }
import ./rules/amendments { Correction, Reason }
import ./rules/answers { Answer, last_given }
import ./rules/entries { Entry }
import ./rules/registry { Registry }

const work_key = "work"

live store = storage.slot(
  work_key,
  Work.of(westerveen.books()),
  from_text: Work.read,
  area: :unsent,
  on.outside_change: @report = none,
)

pub live truth = @store.value.truth
pub live registry = @store.value.registry
pub live is_unreadable = @store.is_unreadable

// Most answers leave all of these as they were, which keeps them from remaking the catalog.
live mentions = @registry.mentions
live written = written_in(@mentions)
live namings = Namings.of(@written, @registry)
live withdrawals = @registry.amendments.withdrawals

pub live catalog = Catalog.of(@mentions, @namings, @withdrawals)
pub live survey = Survey.of(@registry, @catalog)

// The older answers that the rules took back, apart from any about an entry that's now withdrawn.
pub live taken_back = @store.value.taken_back.filter(
  it => not @registry.is_withdrawn(it.a) and not @registry.is_withdrawn(it.b)
)

// The answers that were last given or undone at once in this tab, and what that changed.
pub data Report { answers: List<Answer>, is_undo: Bool, effects: Effects }

pub var report: Report? = none

// Each change begins here, since a tab that was frozen, or that Back returned to, has missed what
// the others saved. An answer's positions might then be those of other people. A change that isn't
// made tells the clerk why, and returns false.
fn may_change() -> Bool {
  shown = copy @store.value
  @store.read_again()
  if @is_unreadable {
    return refuse("That would be saved over your work. Open other books first, under Books.")
  }

  if @store.value != shown {
    return refuse("Another tab has changed your work. It's shown now, so look again.")
  }

  true
}

fn refuse(reason: Str) -> Bool {
  toasts.show(reason, kind: :error)
  false
}

// `not_tried` means that `may_change` has told the clerk why.
type Attempt = made | refused | not_tried

// Every change to the open books or their answers is made here. `change` returns false if the
// registry refuses it. Otherwise the report goes, since it was about the registry as it stood.
fn attempt(change: fn(edit Registry) -> Bool) -> Attempt {
  if not may_change() { return :not_tried }
  if not @store.change(work => change(edit work.registry)) { return :refused }
  @report = none
  :made
}

// Attempts a change that gives or undoes these answers, and reports on it.
fn attempt_and_report(
  answers: List<Answer>,
  is_undo: Bool,
  change: fn(edit Registry) -> Bool,
) -> Attempt {
  before = copy @survey
  tried = attempt(change)
  if tried == :made {
    @report = Report { answers, is_undo, effects: Effects.between(before, @survey) }
  }

  tried
}

// Whether the change was made. If the registry refused it, this gives the clerk the reason.
fn Attempt.or_refuse(self, reason: Str) -> Bool {
  if self == :refused { refuse(reason) } else { self == :made }
}

pub fn give(answer: Answer) -> Bool {
  attempt_and_report([answer], is_undo: false, it => it.give(answer))
    .or_refuse("That answer no longer fits the others.")
}

pub fn give_together(answers: List<Answer>) -> Bool {
  attempt_and_report(answers, is_undo: false, it => it.give_together(answers))
    .or_refuse("Those answers no longer fit the others.")
}

// The answer is found by its value, since another tab may have moved it or undone it already.
pub fn undo(answer: Answer) -> Bool {
  undo_by([answer], it => {
    if it.answers.find_last_where(given => given == answer) is some(at) { it.undo(at) }
  })
}

pub fn undo_last() -> Bool {
  answers = last_given(@registry.answers)
  undo_by(answers, it => if last_given(it.answers) == answers { it.undo_last() })
}

// The registry never refuses an undo.
fn undo_by(answers: List<Answer>, change: fn(edit Registry)) -> Bool {
  tried = attempt_and_report(answers, is_undo: true, it => {
    change(edit it)
    true
  })

  tried == :made
}

// `not_made` means that the clerk has been told why.
pub type Outcome = made | in_way(Answer) | not_made

// Makes or changes the correction of the entry at this position, or with none removes it.
pub fn correct(at: Size, correction: Correction?) -> Outcome {
  tried = attempt(it => it.correct(at, correction))
  if tried == :refused and @registry.answer_against(at, correction) is some(first) {
    return :in_way(@registry.answers[first])
  }

  // A sheet's rows are checked, but a backup may hold a transcription that never was.
  if tried.or_refuse("That would leave an entry that can't be true.") { :made } else { :not_made }
}

pub fn withdraw(at: Size, reason: Reason) -> Bool {
  attempt(it => it.withdraw(at, reason)).or_refuse("An answer is about one of that entry's names.")
}

pub fn put_back(at: Size) {
  _ = attempt(it => {
    it.put_back(at)
    true
  })
}

pub fn add_entries(entries: List<Entry>) -> Bool {
  tried = attempt(it => it.add_entries(entries))
  if tried == :refused { panic("each entry was checked as it was read") }
  tried == :made
}

pub fn dismiss_taken_back() {
  if may_change() { @store.change(work => work.taken_back.clear()) }
}

// Whether there's anything here that the clerk did herself, and so would miss.
pub fn has_own_work() -> Bool {
  @store.read_again()
  @is_unreadable
    or not @registry.answers.is_empty()
    or not @registry.amendments.is_empty()
    or @truth.size < @registry.mentions.size
}

pub fn replace_with(work: Work) {
  @store.set(work)
  @report = none
}

// Work that can't be read is given as it was saved, since another release may be able to read it.
pub fn backup() -> Text {
  @store.read_again()
  if @is_unreadable and Storage.get(:unsent, work_key) is some(saved) { return saved }
  json.encode(@store.value)
}
