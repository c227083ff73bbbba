// A clerk who acts at random, beside a plain model that gives each link by itself and remembers
// which keystroke gave it.
import random { Rng }
import ../rules/answers { Answer, Verdict }
import ../rules/dates { Date, Month }
import ../rules/entries { Age, Entry, Kind, Named }
import ../rules/registry { Registry }
import ./catalog { Pair }
import ./family { family_of, links_of }
import ./helpers { catalog_of }
import ./survey { Survey }

// Ages that are five years apart only just meet, and then limit their entries' days.
fn someone(edit rng: Rng, year: Int) -> Named {
  Named {
    name: if rng.chance(0.1) { "Kim" } else { ["Jan", "Johannes"][rng.below(2)] },
    age: if rng.chance(0.8) { Age.of(year - 1780 + 5 * rng.below(2)) } else { none },
    is_late: rng.chance(0.05),
  }
}

// The dates are vague and close, so that links which are each possible often aren't together.
fn some_entry(edit rng: Rng) -> Entry {
  kind = if rng.chance(0.3) { Kind.marriage } else { Kind.all[rng.below(3)] }
  year = 1820 + rng.below(2)
  month = if rng.chance(0.2) { Month.of(rng.between(1, 12)) } else { none }
  Entry {
    kind,
    book: "B",
    page: "1",
    date: Date { year, month },
    subject: Named { name: "Jan" },
    father: if rng.chance(0.9) { someone(edit rng, year) } else { none },
    mother: if rng.chance(0.9) { someone(edit rng, year) } else { none },
    spouse: if kind == :marriage { Named { name: "Jan" } } else { none },
  }
}

// What this mention's person is called, in all of their entries.
fn names_of(registry: Registry, mention: Int) -> List<Text> {
  List
    .filled_by(registry.mentions.size, i => i)
    .filter(i => registry.person_of(i) == registry.person_of(mention))
    .map(i => registry.mentions[i].named.name.replace("Johannes", "Jan"))
}

fn are_alike(registry: Registry, a: Int, b: Int) -> Bool {
  theirs = names_of(registry, b)
  names_of(registry, a).any(name => theirs.has(name))
}

// Their father, their mother and their spouse or co-parent, as this mention's entry names them.
fn relatives(registry: Registry, mention: Size) -> List<Int?> {
  [
    registry.mentions.find_where(it => it.child == mention and it.sex == :male),
    registry.mentions.find_where(it => it.child == mention and it.sex == :female),
    registry.mentions.find_where(it => it.partner == mention),
  ]
}

fn are_set_aside(registry: Registry, a: Int, b: Int) -> Bool {
  who = registry.lives.person_of
  registry.answers.any(it => {
    it.verdict == :unsure and [(who[a], who[b]), (who[b], who[a])].has((who[it.a], who[it.b]))
  })
}

fn link_anew(edit registry: Registry, a: Int, b: Int) -> Bool {
  registry.person_of(a) != registry.person_of(b) and registry.give(Answer { a, b, verdict: :same })
}

// What F should leave.
fn one_at_a_time(before: Registry, a: Size, b: Size) -> Registry {
  var registry = copy before
  if not link_anew(edit registry, a, b) { return before }
  for i, named in relatives(before, a) {
    (some(mine), some(theirs)) = (named, relatives(before, b)[i]) else continue
    if are_alike(before, mine, theirs) and not are_set_aside(registry, mine, theirs) {
      _ = link_anew(edit registry, mine, theirs)
    }
  }

  if registry.answers.size == before.answers.size + 1 { before } else { registry }
}

// Returns the most links that any press gave.
fn compare_session(seed: Int) -> Int {
  var rng = random.new(seed), most = 0
  var registry =
    Registry.of(List.filled_by(5, _ => some_entry(edit rng))) else panic("each is possible")
  var model = copy registry, keystrokes = List<Int>()
  catalog = catalog_of(registry)

  for keystroke in 0..60 {
    a = rng.below(registry.mentions.size)
    alike = List.filled_by(registry.mentions.size, i => i).filter(i => {
      (rng.chance(0.2) or are_alike(registry, a, i))
        and (rng.chance(0.1) or registry.mentions[i].role == registry.mentions[a].role)
    })

    b = alike[rng.below(alike.size)]
    choice = rng.below(10)
    if choice < 5 {
      pair = Pair { a, b }
      kin = family_of(pair, registry, catalog, Survey.of(registry, catalog))
      if not kin.is_empty() { expect registry.give_together(links_of(pair, kin)) }
      model = one_at_a_time(model, a, b)
      most = max(most, model.answers.size - keystrokes.size)
    } else if choice < 8 {
      answer = Answer { a, b, verdict: Verdict.all[rng.below(3)] }
      expect registry.give(answer) == model.give(answer)
    } else if keystrokes.last() is some(last) {
      if choice == 8 {
        registry.undo_last()
        kept = keystrokes.count(it => it != last)
        model = Registry.of(model.entries, model.answers[..kept]) else panic("fewer can stand")
        keystrokes.truncate(kept)
      } else {
        position = rng.below(keystrokes.size)
        registry.undo(position)
        model.undo(position)
        _ = keystrokes.remove(position)
      }
    }

    keystrokes.grow_by(model.answers.size - keystrokes.size, keystroke)
    expect registry.answers.map(it => Answer { ..it, press: none }) == model.answers
    (survey, plain) = (Survey.of(registry, catalog), Survey.of(model, catalog))
    expect registry.lives == model.lives and survey.people == plain.people
    expect survey.open == plain.open and survey.unsure == plain.unsure
    expect survey.ruled_out.map(it => it.pair) == plain.ruled_out.map(it => it.pair)
  }

  most
}

test "presses and their undoing give what the same links would, one at a time" (seed: u32) {
  set_time_limit(120s)
  _ = compare_session(seed)
}

test "those sessions do have a press that links all three relatives" {
  set_time_limit(120s)
  expect List.filled_by(20, seed => compare_session(seed)).has(4)
}
