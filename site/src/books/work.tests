import ../rules/answers { Verdict }
import ../rules/dates { Date }
import ../rules/entries { Age, Entry, Kind, Named, Role }
import ../rules/samples { birth, correction, death, marriage, named }
import ./westerveen

test "work is read back as it was saved" {
  var work = Work.of(westerveen.books())
  expect work.registry.give(Answer { a: 6, b: 17, verdict: :same })
  work.taken_back.push(Answer { a: 20, b: 17, verdict: :same })
  expect Work.read(json.encode(work)) == work
}

test "work that was saved before there were presses has none, and is saved again as it was" {
  answers = `[{"a":6,"b":17,"verdict":"same"},{"a":20,"b":46,"verdict":"same"}]`
  text = json.encode(Work.of(westerveen.books())).replace(`"answers":[]`, `"answers":` + answers)
  var work = Work.read(text) else panic("the work was lost")
  expect json.encode(work).contains(answers)
  work.registry.undo_last()
  expect work.registry.answers == [Answer { a: 6, b: 17, verdict: :same }]
}

test "a press is still undone as one when it's read back, even if the rules have changed since" {
  var work = Work.of(westerveen.books())
  links = [(26, 58), (27, 59)].map(((a, b)) => Answer { a, b, verdict: :same })
  expect work.registry.give_together(links)
  text = each(json.encode(work), json.encode(Unchecked { registry: work.registry.stand_in() }))
  var opened = Work.read(text) else panic("the work was lost")
  expect opened.registry == work.registry
  opened.registry.undo_last()
  expect opened.registry.answers.is_empty()
}

// These mentions of the sample are all of Pieter Vissers, so links among them often conflict.
const pieters: List<Size> = [1, 6, 9, 17, 20, 23, 46, 61, 73, 87]
type Pieter = Int where 0 <= it <= 9

test "older work keeps the answers that giving them one at a time would" (
  steps: List<(Pieter, Pieter, Verdict)>,
) {
  answers = steps.map(((a, b, verdict)) => Answer { a: pieters[a], b: pieters[b], verdict })
  var registry = westerveen.registry(), refused = List<Answer>()
  for answer in answers {
    if not registry.give(answer) { refused.push(answer) }
  }

  saved = Unchecked { registry: Saved { entries: registry.entries, answers } }
  expect Work.read(json.encode(saved))
    == Work { registry, edition: current_edition, taken_back: refused }
}

test "older work isn't read if an answer is about a name that isn't there" {
  text = `{"registry":{"entries":[],"answers":[{"a":0,"b":1,"verdict":"same"}]}}`
  expect Work.read(text) is none
}

test "a link that only the first edition's years allowed is taken back, and stays so once saved" {
  entries = [birth("1820-01-05", "Jan"), death("1821-12-10", named("Jan", age: 0))]
  link = Answer { a: 0, b: 1, verdict: :same }
  saved = Unchecked { registry: Saved { entries, answers: [link] } }
  work = Work.read(json.encode(saved)) else panic("the work was lost")
  expect work.registry.entries == entries
    and work.registry.answers.is_empty()
    and work.taken_back == [link]
  expect Work.read(json.encode(work)) == work
  expect Work.read(json.encode(Unchecked { ..saved, edition: current_edition })) is none
}

test "older work keeps the answers that an earlier edition took back" {
  answers = `[{"a":6,"b":20,"verdict":"same"}]`
  text = json.encode(Work { registry: westerveen.registry() })
    .replace(`"answers":[]`, `"answers":` + answers)
    .replace(`"withdrawn":[]`, `"withdrawn":[{"a":20,"b":23,"verdict":"same"}]`)
  expect Work.read(text)?.taken_back == [samples.link(20, 23), samples.link(6, 20)]
}

test "a link that made a dead infant a husband in the second edition is taken back" {
  widow = Entry { ..death("1860", named("Anna", age: 60)), spouse: named("Jan") }
  entries = [widow, death("1821", named("Jan", age: 1))]
  link = Answer { a: 1, b: 2, verdict: :same }
  saved = Unchecked { registry: Saved { entries, answers: [link] }, edition: 2 }
  expect Work.read(json.encode(saved))?.taken_back == [link]
}

test "older work opens with its links, though one entry's own ages no longer fit" {
  wedding = marriage("1850-12-31", named("Jan", age: 10), named("Anna"))
  entries = [wedding, death("1880", named("Anna"))]
  link = Answer { a: 1, b: 2, verdict: :same }
  saved = Unchecked { registry: Saved { entries, answers: [link] } }
  work = Work.read(json.encode(saved)) else panic("the work was lost")
  expect work.registry.answers == [link] and work.registry.entries[0].subject == wedding.subject
}

// A name for each role. A sheet has never taken "late" for a subject or for one of a couple.
data Sketch { kind: Kind, date: Date, age: Age?, spouse: Named?, parents: [Named?; 4] }

fn entry_from(sketch: Sketch) -> Entry {
  spouse: Named? = match sketch.kind {
    :birth => none
    :marriage => named("Anna", age: sketch.spouse?.age)
    :death => sketch.spouse
  }

  Entry {
    kind: sketch.kind,
    book: "B",
    page: "1",
    date: sketch.date,
    subject: named("Jan", age: sketch.age),
    father: sketch.parents[0],
    mother: sketch.parents[1],
    spouse,
    spouse_father: if spouse is none { none } else { sketch.parents[2] },
    spouse_mother: if spouse is none { none } else { sketch.parents[3] },
  }
}

// Any ages are drawn, so this goes on holding however much stricter their rules become.
test "older work always opens, with every name and age as it was written" (sketches: [Sketch; 3]) {
  entries = sketches.map(entry_from)
  saved = Unchecked { registry: Saved { entries, answers: [] } }
  work = Work.read(json.encode(saved)) else panic("the work was lost")
  expect work.registry.mentions.map(it => it.named)
    == entries.flat_map(entry => Role.all.filter_map(role => entry.named(role)))
  expect Work.read(json.encode(work)) == work
}

test "a correction is read back with the link that needs it, even if the rules have changed since" {
  var work =
    Work.of(Books { entries: [birth("1800", "Jan"), death("1856", named("Jan", age: 60))] })
  expect work.registry.correct(1, correction(death("1856", named("Jan", age: 56))))
  expect work.registry.give(Answer { a: 0, b: 1, verdict: :same })
  expect Work.read(json.encode(work)) == work
  expect Work.read(json.encode(work).replace("Misread", " ")) is none

  refused = Answer { a: 0, b: 1, verdict: :different }
  saved = Saved { ..work.registry.stand_in(), answers: work.registry.answers + [refused] }
  expect Work.read(json.encode(Unchecked { registry: saved }))
    == Work { ..work, taken_back: [refused] }
}
