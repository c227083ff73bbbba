// A clerk answers, undoes, corrects and withdraws at random. After each step, everything is
// compared with books that are loaded afresh as she has corrected them, without those that she has
// withdrawn.
import json
import random { Rng }
import ../books/westerveen
import ../books/work { Work }
import ../matching/helpers { survey_of }
import ../words/history
import ../words/model
import ../words/reasons
import ./answers { Answer }
import ./dates { Date, Year }
import ./entries { Age, Named, Sex }
import ./registry { Registry }
import ./samples { correction }

// An entry, as the plain model keeps it. `names` are the positions of its mentions.
data Row { written: Entry, now: Entry, names: List<Int>, is_withdrawn: Bool = false }

fn rows_of(entries: [Entry]) -> List<Row> {
  var rows = List<Row>(), first = 0
  for written in entries {
    count = Role.all.count(role => written.named(role) is not none)
    rows.push(Row { written, now: written, names: List.filled_by(count, i => first + i) })
    first += count
  }

  rows
}

// Each name of the fresh books, by the position that it has in the amended ones.
fn kept_names(rows: [Row]) -> List<Int> {
  rows.filter(row => not row.is_withdrawn).flat_map(row => row.names)
}

fn loaded_afresh(rows: [Row], answers: [Answer]) -> Registry? {
  kept = kept_names(rows)
  var moved = List<Answer>()
  for it in answers {
    moved.push(Answer { ..it, a: try kept.find(it.a), b: try kept.find(it.b) })
  }

  Registry.of(rows.filter(row => not row.is_withdrawn).map(row => row.now), moved)
}

// The people, the queue and the refusals, in order. `number` gives each mention its number.
fn outline(registry: Registry, number: fn(Int) -> Int) -> List<Text> {
  survey = survey_of(registry)
  var lines: List<Text> = ["{survey.people.name_count()} names, {survey.open.size} waiting"]
  for person in survey.people.all() {
    records = person.mentions.map(it => "{number(it)}")
      + person.relatives.map(it => "{it.tie.name} {number(it.person)}")
    lines.push("{person.name}, {history.years_of(person)}: {records.join(" ")}")
  }

  for it in survey.open + survey.unsure {
    lines.push("{number(it.pair.a)} {number(it.pair.b)}: {it.score}")
  }

  for it in survey.ruled_out {
    lines.push(
      "{number(it.pair.a)} {number(it.pair.b)}: {reasons.explanation(registry, it.obstacle)}"
    )
  }

  lines
}

fn altered(edit rng: Rng, named: Named, may_be_late: Bool) -> Named {
  match rng.below(10) {
    0 => Named { ..named, name: ["unknown", "Jan Visser", "Anna Smit"][rng.below(3)] }
    1 => Named { ..named, age: none }
    2 => Named { ..named, age: Age.of((named.age else 40) + rng.between(-5, 5)) }
    3 => Named { ..named, is_late: may_be_late and not named.is_late }
    else => named
  }
}

fn miscopied(edit rng: Rng, entry: Entry) -> Entry {
  year = if rng.chance(0.3) { entry.date.year + rng.between(-9, 9) } else { entry.date.year }
  Entry {
    ..entry,
    date: Date { ..entry.date, year },
    sex: if rng.chance(0.2) { Sex.all.get(rng.below(3)) } else { entry.sex },
    subject: altered(edit rng, entry.subject, false),
    father: entry.father.map(it => altered(edit rng, it, true)),
    mother: entry.mother.map(it => altered(edit rng, it, true)),
    spouse: entry.spouse.map(it => altered(edit rng, it, entry.kind == :death)),
    spouse_father: entry.spouse_father.map(it => altered(edit rng, it, true)),
    spouse_mother: entry.spouse_mother.map(it => altered(edit rng, it, true)),
  }
}

// If `now` is the transcription, this removes any correction.
fn try_correcting(edit registry: Registry, edit rows: List<Row>, at: Size, now: Entry) {
  made: Correction? = if now == rows[at].written { none } else { correction(now) }
  var tried = copy rows
  tried[at].now = now

  // This is how many answers it takes to leave the books impossible, giving one at a time.
  counts = List.filled_by(registry.answers.size + 1, count => count)
  too_many = counts.find_where(count => loaded_afresh(tried, registry.answers[..count]) is none)
  expect registry.answer_against(at, made) == Size.of((too_many else 0) - 1)
  expect registry.correct(at, made) == (too_many is none)
  if too_many is none { rows = tried }
}

fn try_withdrawing(edit registry: Registry, edit rows: List<Row>, at: Size) {
  in_way = registry.answers.filter(it => rows[at].names.has(it.a) or rows[at].names.has(it.b))
  expect registry.answers_about(at).map(position => registry.answers[position]) == in_way
  expect registry.withdraw(at, "Doubled") == in_way.is_empty()
  rows[at].is_withdrawn = in_way.is_empty()
}

fn amend(edit rng: Rng, edit registry: Registry, edit rows: List<Row>) {
  at = rng.below(rows.size)
  row = copy rows[at]
  if row.is_withdrawn {
    registry.put_back(at)
    rows[at].is_withdrawn = false
  } else if rng.chance(0.25) {
    try_withdrawing(edit registry, edit rows, at)
  } else {
    is_removal = row.now != row.written and rng.chance(0.5)
    now = if is_removal { row.written } else { miscopied(edit rng, row.written) }
    try_correcting(edit registry, edit rows, at, now)
  }
}

test "amended books give just what they would if they had been loaded so" {
  set_time_limit(120s)
  var rng = random.new(each(0..12))
  books = westerveen.books()
  var registry = westerveen.registry(), rows = rows_of(books.entries), answers = List<Answer>()
  for _ in 0..120 {
    if rng.chance(0.5) {
      amend(edit rng, edit registry, edit rows)
    } else {
      match model.next_step(edit rng, registry, books.truth) {
        :give(answer) => {
          can_stand = loaded_afresh(rows, answers + [answer]) is not none
          expect registry.give(answer) == can_stand
          if can_stand { answers.push(answer) }
        }
        :undo(position) => {
          registry.undo(position)
          _ = answers.remove(position)
        }
      }
    }

    expect registry.entries == books.entries and registry.answers == answers
    fresh = loaded_afresh(rows, answers) else panic("a life was left impossible")
    kept = kept_names(rows)
    expect outline(registry, mention => mention) == outline(fresh, mention => kept[mention])
    model.check_export_of_all(registry, history.all_documents(registry, survey_of(registry)))
  }

  expect not registry.amendments.corrections.is_empty()
  work = Work { ..Work.of(books), registry }
  expect Work.read(json.encode(work)) == work
}
