// The entries, the clerk's amendments and answers, and all that follows from them. Only this file
// can make or change a Registry, so one that holds an impossible life can't exist anywhere on the
// page.
import ./amendments { Amendments, Correction, Reason }
import ./answers { Answer, press_on, say_the_same }
import ./entries { Entry, Role }
import ./faithful {
  are_faithful, are_same_names, corrections_move_nobody, more_entries_move_nobody,
}
import ./lives { Lives, birth_of, day_of, death_of, work_out }
import ./mentions { Mention, mentions_of, number_the_entries, point_inside }
import ./possible { could_stand, is_possible }
import ./spans { Span }

// `entries` are as they were transcribed, and `mentions` go by them as corrected.
pub type Registry {
  pub readonly entries: List<Entry>,
  pub readonly amendments: Amendments,
  pub readonly mentions: List<Mention>,
  pub readonly answers: List<Answer>,
  pub readonly lives: Lives,
}
  claim @amendments.suit(@entries)
  claim are_faithful(@mentions, @amendments.applied_to(@entries)) and point_inside(@mentions)
  claim number_the_entries(@mentions)
  claim could_stand(@mentions, @answers, @lives)
  claim leave_out(@answers, @mentions, @amendments.withdrawals)
  // The ranges depend on the answers that stand now, and not on any that were undone.
  claim work_out(@mentions, @answers) == some(@lives)
  // Transcriptions are never altered or removed.
  claim every method { (old @entries).is_prefix_of(@entries) }

// Whether each answer is about two names whose entries aren't withdrawn.
fn leave_out(answers: [Answer], mentions: [Mention], withdrawals: Map<Size, Reason>) -> Bool {
  answers.all(answer => {
    answer.fits(mentions.size)
      and not withdrawals.has(mentions[answer.a].entry)
      and not withdrawals.has(mentions[answer.b].entry)
  })
}

// Returns none if the amendments aren't of these entries, if an answer is about one that's
// withdrawn, or if the entries as corrected and the answers can't all be true.
pub fn Registry.of(
  take entries: List<Entry>,
  take answers: List<Answer> = [],
  take amendments: Amendments = Amendments {},
) -> Registry? {
  claim if result is some(registry) {
    registry.entries == entries
      and registry.answers == answers
      and registry.amendments == amendments
  }

  // Books and a backup are only refused if there's no way in which they could be true.
  claim every who: List<Int> {
    every days: List<Int> {
      if amendments.suit(entries)
          and leave_out(
            answers,
            mentions_of(amendments.applied_to(entries)),
            amendments.withdrawals,
          )
          and is_possible(mentions_of(amendments.applied_to(entries)), answers, who, days) {
        result is not none
      }
    }
  }

  if not amendments.suit(entries) { return none }
  mentions = mentions_of(amendments.applied_to(entries))
  if not leave_out(answers, mentions, amendments.withdrawals) { return none }
  lives = try work_out(mentions, answers)
  Registry { entries, amendments, mentions, answers, lives }
}

// Returns false, and changes nothing, if one of them is impossible as it stands.
pub fn Registry.add_entries(edit self, added: [Entry]) -> Bool {
  claim if result { @entries == old @entries + added } else { identical(self, old self) }
  claim result == (Registry.of(old @entries + added, old @answers, old @amendments) is not none)
  claim @amendments == old @amendments

  // Each answer is still about the same two names.
  claim @answers == old @answers and (old @mentions).is_prefix_of(@mentions)

  grown = Registry.of(@entries + added, @answers, @amendments) else return false
  proof more_entries_move_nobody(
    @amendments.applied_to(@entries),
    @mentions,
    grown.amendments.applied_to(grown.entries),
    grown.mentions,
  )

  self = grown
  true
}

// Makes or changes an entry's correction, or with none removes it. Returns false, and changes
// nothing, if it isn't a correction of that entry or the answers couldn't all stand with it.
pub fn Registry.correct(edit self, at: Size, correction: Correction?) -> Bool {
  spec amended = (old @amendments).correcting(at, correction)
  claim if result { @amendments == amended } else { identical(self, old self) }
  claim result == (Registry.of(old @entries, old @answers, amended) is not none)

  // Every answer stands, and is still about the same two names.
  claim @entries == old @entries and @answers == old @answers
  claim are_same_names(old @mentions, @mentions)

  amendments = @amendments.correcting(at, correction)
  corrected = Registry.of(copy @entries, copy @answers, amendments) else return false
  proof corrections_move_nobody(
    @amendments.applied_to(@entries),
    @mentions,
    corrected.amendments.applied_to(corrected.entries),
    corrected.mentions,
  )

  self = corrected
  true
}

// The position of the first answer that couldn't stand with those before it, if an entry had this
// correction. Returns none if no answer is to blame.
pub fn Registry.answer_against(self, at: Size, correction: Correction?) -> Size? {
  spec named = mentions_of(@amendments.correcting(at, correction).applied_to(@entries))
  claim (result is none) == (could_all_stand(named, @answers) or not could_all_stand(named, []))
  claim if result is some(first) {
    first < @answers.size and every count in 0..=@answers.size {
      could_all_stand(named, @answers[..count]) == (count <= first)
    }
  }

  mentions = mentions_of(@amendments.correcting(at, correction).applied_to(@entries))
  if can_stand(mentions, @answers) or not can_stand(mentions, []) { return none }

  // Fewer answers never rule out more, so it's found by halves. One at a time could take minutes.
  var standing = 0, failing: Int = @answers.size
  while failing - standing > 1 {
    // The answer that's sought lies between the two.
    invariant 0 <= standing < failing <= @answers.size
    invariant could_all_stand(mentions, @answers[..standing])
      and not could_all_stand(mentions, @answers[..failing])

    middle = (standing + failing) / 2
    if can_stand(mentions, @answers[..middle]) { standing = middle } else { failing = middle }
  }

  prove every count in 0..=@answers.size {
    could_all_stand(mentions, @answers[..count]) == (count <= standing)
  } by {
    if count <= standing {
      fewer_answers_stand(mentions, @answers[..count], @answers[..standing])
    } else {
      // If this many could stand, so could the fewer that were found to fail.
      fewer_answers_stand(mentions, @answers[..failing], @answers[..count])
    }
  }

  standing
}

spec fn could_all_stand(mentions: [Mention], answers: [Answer]) -> Bool {
  any lives: Lives { could_stand(mentions, answers, lives) }
}

proof fn fewer_answers_stand(mentions: [Mention], fewer: [Answer], more: [Answer]) {
  require fewer.is_prefix_of(more)
  claim if could_all_stand(mentions, more) { could_all_stand(mentions, fewer) }
}

fn can_stand(mentions: [Mention], answers: [Answer]) -> Bool {
  proved require point_inside(mentions) and number_the_entries(mentions)
  claim result == could_all_stand(mentions, answers)

  work_out(mentions, answers) is not none
}

// The positions of the answers that are about one of this entry's own names.
pub fn Registry.answers_about(self, at: Size) -> List<Int> {
  claim every position: Int {
    result.has(position)
      == (@answers.get(position) is some(answer)
        and (@mentions[answer.a].entry == at or @mentions[answer.b].entry == at))
  }

  List.filled_by(@answers.size, i => Int(i)).filter(i => {
    @mentions[@answers[i].a].entry == at or @mentions[@answers[i].b].entry == at
  })
}

// Returns false, and changes nothing, if an answer is about one of the entry's names.
pub fn Registry.withdraw(edit self, at: Size, take reason: Reason) -> Bool {
  require at < @entries.size
  claim result == every answer in @answers {
    @mentions[answer.a].entry != at and @mentions[answer.b].entry != at
  }

  claim if result { @amendments.withdrawals.get(at) == reason } else { identical(self, old self) }
  claim differs_by_withdrawal(self, old self, at)

  if not @answers_about(at).is_empty() { return false }
  @amendments.withdrawals[at] = reason
  true
}

pub fn Registry.put_back(edit self, at: Size) {
  claim not @amendments.withdrawals.has(at) and differs_by_withdrawal(self, old self, at)

  _ = @amendments.withdrawals.swap_remove(at)
}

// Every answer, correction and range is the same in both, and so is every other withdrawal.
spec fn differs_by_withdrawal(a: Registry, b: Registry, at: Size) -> Bool {
  a.entries == b.entries
    and a.mentions == b.mentions
    and a.answers == b.answers
    and a.lives == b.lives
    and a.amendments.corrections == b.amendments.corrections
    and every other: Size {
      other == at or a.amendments.withdrawals.get(other) == b.amendments.withdrawals.get(other)
    }
}

pub fn Registry.is_withdrawn(self, mention: Int) -> Bool {
  @amendments.withdrawals.has(@mentions[mention].entry)
}

// Returns false, and changes nothing, if the answer would make a life impossible, contradict
// another answer or be about a withdrawn entry.
pub fn Registry.give(edit self, answer: Answer) -> Bool {
  claim if result { @answers == old @answers + [answer] } else { identical(self, old self) }
  claim @entries == old @entries and @amendments == old @amendments and @mentions == old @mentions

  // An answer is only refused if there's no way in which it could be true, or its entry is
  // withdrawn.
  claim every who: List<Int> {
    every days: List<Int> {
      if is_possible(@mentions, old @answers + [answer], who, days) {
        result or @is_withdrawn(answer.a) or @is_withdrawn(answer.b)
      }
    }
  }

  @add_answers([answer])
}

// Gives these answers as one press on the first one's pair. Returns false, and changes nothing,
// unless they can all be given.
pub fn Registry.give_together(edit self, given: [Answer]) -> Bool {
  require not given.is_empty()
  spec count = (old @answers).size
  claim if result {
    (old @answers).is_prefix_of(@answers) and say_the_same(@answers[count..], given)
  } else {
    identical(self, old self)
  }

  claim @entries == old @entries and @amendments == old @amendments and @mentions == old @mentions

  // They share a press, which no earlier answer has.
  claim if result {
    @answers[count].press is some(made)
      and (made.a, made.b) == (given[0].a, given[0].b)
      and every i, answer in @answers { (answer.press == made) == (i >= count) }
  }

  // They're only refused if they couldn't all be given one at a time.
  claim every other: Registry {
    if other.mentions == @mentions
        and other.amendments == @amendments
        and other.answers == old @answers + given {
      result
    }
  }

  press = press_on(given[0], @answers)
  @add_answers(given.map(answer => Answer { ..answer, press }))
}

fn Registry.add_answers(edit self, added: [Answer]) -> Bool {
  if not leave_out(added, @mentions, @amendments.withdrawals) { return false }
  answers = @answers + added
  @lives = work_out(@mentions, answers) else return false
  @answers = answers
  true
}

// Takes back one answer, however long ago it was given. The others all stand.
pub fn Registry.undo(edit self, position: Size) {
  require position < @answers.size
  claim @answers == old @answers[..position] + old @answers[position + 1..]
  claim @entries == old @entries and @amendments == old @amendments and @mentions == old @mentions

  @keep_only(@answers[..position] + @answers[position + 1..])
}

// Takes back the last answer, and all that still stands of any press that gave it.
pub fn Registry.undo_last(edit self) {
  require not @answers.is_empty()
  spec before = old @answers
  claim if before[before.size - 1].press is some(latest) {
    @answers == before.filter(it => it.press != latest)
  } else {
    @answers == before[..before.size - 1]
  }

  claim @entries == old @entries and @amendments == old @amendments and @mentions == old @mentions

  last = @answers.size - 1
  press = @answers[last].press else return @undo(last)
  @keep_only(@answers.filter(it => it.press != press))
}

fn Registry.keep_only(edit self, take answers: List<Answer>) {
  proved require every answer in answers { @answers.has(answer) }

  lives = work_out(@mentions, answers)

  // What was possible with more answers is possible with fewer.
  prove could_stand(@mentions, answers, @lives)

  // So an undo is never refused, and the panic below can't be reached.
  prove lives is not none

  @lives = lives else panic("fewer answers can't rule out more")
  @answers = answers
}

// The person whom a mention is of, who is known by the position of their first mention.
pub fn Registry.person_of(self, mention: Int) -> Int { @lives.person_of[mention] }

pub fn Registry.birth_days(self, mention: Int) -> Span {
  require mention < @mentions.size

  @lives.spans[birth_of(mention)]
}

pub fn Registry.death_days(self, mention: Int) -> Span {
  require mention < @mentions.size

  @lives.spans[death_of(mention)]
}

// The days on which a mention's entry could have happened.
pub fn Registry.entry_days(self, mention: Int) -> Span {
  @lives.spans[day_of(@mentions[mention].entry, @mentions.size)]
}

// The ranges that the page shows, which are in years.
pub fn Registry.born(self, mention: Int) -> Span { @birth_days(mention).to_years() }
pub fn Registry.died(self, mention: Int) -> Span { @death_days(mention).to_years() }

// A mention's entry as it's corrected, which is what everything but a quotation goes by.
pub fn Registry.entry_of(self, mention: Int) -> read Entry {
  at = @mentions[mention].entry
  if @amendments.corrections.get(at) is some(correction) { correction.entry } else { @entries[at] }
}

pub fn Registry.transcription_of(self, mention: Int) -> read Entry {
  @entries[@mentions[mention].entry]
}

// The mention that has this role in the same entry as another.
pub fn Registry.beside(self, mention: Int, role: Role) -> Int {
  entry = @mentions[mention].entry
  @mentions.find_where(it => it.entry == entry and it.role == role)
    else panic("nobody has that role")
}

// Only the entries and the clerk's own work are saved. They're checked again whenever they're read.
pub data Saved {
  entries: List<Entry>,
  answers: List<Answer>,
  amendments: Amendments = Amendments {},
}

pub Registry is StandIn {
  fn stand_in(self) -> Saved {
    Saved { entries: @entries, answers: @answers, amendments: @amendments }
  }

  rejection = "has answers that can't all be true"

  fn from_stand_in(take saved: Saved) -> Registry? {
    Registry.of(saved.entries, saved.answers, saved.amendments)
  }
}
