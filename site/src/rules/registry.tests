import ./answers { Press, Verdict }
import ./entries { Age }
import ./samples { birth, correction, death, link, marriage, named }

// Mentions 0, 1, 3 and 4 are each called Jan. Only the last was certainly born in another year.
fn four_jans() -> Registry {
  Registry.of([
    birth("1820", "Jan"),
    marriage("1845", named("Jan", age: 25), named("Anna")),
    death("1880", named("Jan", age: 58)),
    birth("1822", "Jan"),
  ]) else panic("these entries are possible")
}

test "entries that were judged different can't be joined through a third" {
  var registry = four_jans()
  expect registry.give(Answer { a: 0, b: 3, verdict: :different })
  expect registry.give(link(0, 1))
  expect not registry.give(link(1, 3))
  expect not registry.give(Answer { a: 1, b: 0, verdict: :different })
  expect registry.answers.size == 2
}

test "two births can't be joined through a marriage" {
  var registry = four_jans()
  expect registry.give(link(0, 1)) and not registry.give(link(4, 1))
}

test "an old link can be undone while later ones stand" {
  var registry = four_jans()
  expect registry.give(link(0, 1)) and registry.give(link(1, 3))
  expect registry.born(3).in_words() == "1820"
  registry.undo(0)
  expect registry.born(3).in_words() == "1819–1822" and registry.person_of(3) == 1
  registry.undo(0)
  expect registry == four_jans()
}

test "an answer about a mention that isn't there is refused" {
  var registry = four_jans()
  expect not registry.give(Answer { a: 0, b: 5, verdict: :unsure })
}

test "answers that are given together all stand, or none does" {
  var registry = four_jans()
  expect not registry.give_together([link(0, 1), link(4, 1)]) and registry == four_jans()
  expect registry.give_together([link(0, 1), link(1, 3)])
  expect registry.answers.map(it => (it.a, it.b)) == [(0, 1), (1, 3)]
  expect registry.born(3).in_words() == "1820"
  registry.undo_last()
  expect registry == four_jans()
}

test "answers that were given apart are undone apart" {
  var registry = four_jans()
  expect registry.give(link(0, 1)) and registry.give(link(1, 3))
  registry.undo_last()
  expect registry.answers == [link(0, 1)]
}

test "two presses on one pair are undone apart, even once that pair's own links are gone" {
  var registry = four_jans()
  expect registry.give_together([link(0, 1), link(1, 3)])
  registry.undo(0)
  before = copy registry
  expect registry.give_together([link(0, 1), Answer { a: 3, b: 4, verdict: :different }])
  registry.undo(1)
  registry.undo_last()
  expect registry == before and registry.answers[0].press is some(Press { a: 0, b: 1, .. })
}

test "more entries leave the earlier mentions and their links where they were" {
  var registry = four_jans()
  expect registry.give(link(0, 1))
  expect registry.add_entries([birth("1700", "Piet", father: named("Dirk"))])
  expect registry.mentions[..5] == four_jans().mentions and registry.person_of(1) == 0
  expect not registry.add_entries([marriage("1850", named("Jan", age: 3), named("Anna"))])
  expect registry.entries.size == 5
}

fn dying_at(age: Age) -> Correction { correction(death("1880", named("Jan", age: age))) }

test "ranges go by a correction until it's removed, and the transcription stays as it was" {
  var registry = four_jans()
  expect registry.correct(2, dying_at(70)) and registry.born(3).in_words() == "1807–1812"
  expect registry.entries == four_jans().entries and registry.entry_of(3).subject.age == 70
  expect not registry.give(link(0, 3))
  expect registry.correct(2, none) and registry == four_jans()
}

test "a correction gives way to the answers, and outlasts their undoing and more entries" {
  var registry = four_jans()
  expect registry.correct(2, dying_at(60)) and registry.give(link(0, 3))
  before = copy registry
  expect not registry.correct(2, dying_at(70)) and registry == before
  registry.undo(0)
  expect registry.add_entries([birth("1700", "Piet")])
  expect registry.born(3).in_words() == "1817–1822"
}

test "a correction has to change something, and only the date, the sex or a name that's there" {
  var registry = four_jans()
  wedding = copy registry.entries[1]
  changed = Entry { ..wedding, sex: none }
  for entry in [
    wedding,
    Entry { ..changed, kind: :death },
    Entry { ..changed, book: "Other" },
    Entry { ..changed, page: "0" },
    Entry { ..changed, place: "Elsewhere" },
    Entry { ..changed, note: "New" },
    Entry { ..changed, father: named("Piet") },
    Entry { ..changed, spouse: none },
    Entry { ..changed, are_ages_doubted: true },
  ] {
    expect not registry.correct(1, correction(entry))
  }

  expect not registry.correct(4, correction(changed)) and registry.correct(1, correction(changed))
}

test "the answer against a correction is the first that couldn't stand with those before it" {
  // Dying at 70 is at odds with the groom's age, and at 56 only with his birth.
  var registry = four_jans()
  doubt = Answer { a: 3, b: 4, verdict: :unsure }
  for answer in [doubt, link(1, 3), link(0, 1), doubt] { expect registry.give(answer) }
  expect registry.answer_against(2, dying_at(70)) == 1
  expect registry.answer_against(2, dying_at(56)) == 2
  expect registry.answer_against(2, dying_at(60)) is none
}

test "no answer is blamed for a correction that's impossible by itself" {
  var registry = four_jans()
  expect registry.give(link(0, 1))
  child_groom = correction(marriage("1845", named("Jan", age: 5), named("Anna")))
  expect not registry.correct(1, child_groom) and registry.answer_against(1, child_groom) is none
}

test "an entry is only withdrawn while no answer is about it, and then takes none" (
  verdict: Verdict,
) {
  var registry = four_jans()
  answer = Answer { a: 0, b: 1, verdict }
  expect registry.give(Answer { a: 0, b: 4, verdict: :different }) and registry.give(answer)
  expect registry.answers_about(0) == [0, 1] and registry.answers_about(1) == [1]
  expect not registry.withdraw(1, "Doubled")
  registry.undo(1)
  expect registry.withdraw(1, "Doubled") and not registry.give(answer)
  expect Registry.of(registry.entries, [answer], registry.amendments) is none
  registry.put_back(1)
  expect registry.give(answer)
}

test "an entry is put back with the correction that it had" {
  var registry = four_jans()
  expect registry.correct(2, dying_at(70))
  before = copy registry
  expect registry.withdraw(2, "Wrong page") and registry.is_withdrawn(3)
  registry.put_back(2)
  expect registry == before
}
