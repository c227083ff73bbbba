import random { Rng }
import ../rules/answers { Verdict }
import ../rules/dates { Date, Day, Month }
import ../rules/entries { Age, Entry, Kind, Named, Sex }
import ../rules/samples { birth, death, late, link, marriage, named }
import ./helpers { catalog_of }

fn obstacle(entries: [Entry], answers: [Answer], a: Int, b: Int) -> Obstacle? {
  registry = Registry.of(entries, answers) else panic("these answers are possible")
  people = People.of(registry, catalog_of(registry))
  Obstacles.of(registry, people).between(registry, people, Pair { a, b })
}

test "an obstacle may lie in a record that was linked earlier" {
  entries = [
    birth("1820", "Jan"),
    marriage("1845", named("Jan"), named("Anna")),
    death("1840", named("Jan")),
  ]

  expect obstacle(entries, [], 0, 3) is none
  expect obstacle(entries, [link(0, 1)], 0, 3) == :clash(:after_death, 1, 3)
  apart = Answer { a: 3, b: 0, verdict: :different }
  expect obstacle(entries, [apart, link(0, 1)], 1, 3) == :judged_different(apart)
}

test "a grandson can't be his grandfather, though their years overlap" {
  son = Entry { ..death("1880", named("Jan")), father: named("Jan") }
  expect obstacle([son, son], [link(1, 2)], 0, 3) == :own_ancestor(3, 0)
}

test "years that don't meet are an obstacle" {
  expect obstacle([birth("1820", "Jan"), death("1880", named("Jan", age: 40))], [], 0, 1)
    == :birth_years(Span { from: 1820, to: 1820 }, Span { from: 1837, to: 1842 })
  daughter = Entry { ..death("1880", named("Maria", age: 50)), mother: late("Anna") }
  expect obstacle([daughter, death("1826", named("Anna"))], [], 1, 2) is :death_years(_, _)
}

test "a link can fail through relatives, though the two people's own years overlap" {
  // Mention 0 is five generations below the first mother, so was born at least 65 years after her.
  // Mention 15 is her own child, born at most 55 years after her.
  wedding = Entry {
    ..marriage("1900", named("Anna"), named("Jan")),
    sex: :female,
    mother: named("Anna"),
  }

  links = [link(1, 3), link(4, 6), link(7, 9), link(10, 12), link(13, 16)]
  expect obstacle(List.filled(6, wedding), links, 0, 15) == :relatives_years
}

type Step = Int where 0 <= it <= 9
data Someone { decades: Step?, is_late: Bool }
data Sketch { kind: Kind, decade: Step, sex: Sex?, people: [Someone?; 4] }

fn entry_from(sketch: Sketch) -> Entry {
  people = sketch.people.map(it => it.map(someone => {
    Named { name: "Kim", age: someone.decades.map(n => 7 * n), is_late: someone.is_late }
  }))

  Entry {
    kind: sketch.kind,
    book: "B",
    page: "1",
    date: Date { year: 1800 + 10 * sketch.decade },
    sex: sketch.sex,
    subject: people[0] else named("Kim"),
    father: people[1],
    mother: people[2],
    spouse: if sketch.kind == :birth { none } else { people[3] },
  }
}

test "there's an obstacle exactly when the registry refuses the link" (
  sketches: [Sketch; 5],
  steps: List<(u8, u8, Verdict)>,
) {
  set_time_limit(120s)
  var registry = Registry.of([birth("1800", "Kim")]) else panic("that's possible")
  for sketch in sketches { _ = registry.add_entries([entry_from(sketch)]) }
  count = registry.mentions.size
  for (a, b, verdict) in steps {
    _ = registry.give(Answer { a: a % count, b: b % count, verdict })
  }

  _ = compare_every_pair(registry)
}

// Checks the quick answer for each pair against the registry's, and returns the obstacles.
fn compare_every_pair(registry: Registry) -> List<Obstacle> {
  people = People.of(registry, catalog_of(registry))
  obstacles = Obstacles.of(registry, people)
  var found = List<Obstacle>()
  for b in 0..registry.mentions.size {
    for a in 0..b {
      var tried = copy registry
      quick = obstacles.between(registry, people, Pair { a, b })
      expect (quick is none) == tried.give(link(a, b))
      if quick is some(reason) { found.push(reason) }
    }
  }

  found
}

// A birth or a death in the same two years as all the rest, where days and months decide.
// `precision` is the chance that its date has a month, and then that it has a day.
fn crowded_entry(edit rng: Rng, precision: F64) -> Entry {
  month = if rng.chance(precision) { Month.of(rng.between(1, 12)) } else { none }
  day = if month is not none and rng.chance(precision) { Day.of(rng.between(1, 28)) } else { none }
  kind: Kind = if rng.chance(0.5) { :birth } else { :death }
  age = if kind == :death and rng.chance(0.4) { Age.of(rng.below(2)) } else { none }
  Entry {
    kind,
    book: "B",
    page: "1",
    date: Date { year: 1820 + rng.below(2), month, day },
    subject: named("Kim", age: age),
    father: if rng.chance(0.3) { Named { name: "Dirk", is_late: rng.chance(0.3) } } else { none },
    mother: if rng.chance(0.7) { Named { name: "Anna", is_late: rng.chance(0.1) } } else { none },
  }
}

// Compares every pair after each of a few links, and returns all the obstacles that were met.
fn compare_in_crowded_books(seed: Int, precision: F64 = 0.8) -> List<Obstacle> {
  var rng = random.new(seed), found = List<Obstacle>()
  var registry = Registry.of(List.filled_by(6, _ => crowded_entry(edit rng, precision)))
    else panic("each is possible")
  for _ in 0..12 {
    (a, b) = (rng.below(registry.mentions.size), rng.below(registry.mentions.size))
    if registry.person_of(a) != registry.person_of(b) and registry.give(link(a, b)) {
      found.append(compare_every_pair(registry))
    }
  }

  found
}

test "the two also agree where it's a matter of days" (seed: u32) {
  set_time_limit(120s)
  _ = compare_in_crowded_books(seed)
}

test "they agree where most dates are vague" (seed: u32) {
  set_time_limit(120s)
  _ = compare_in_crowded_books(seed, precision: 0.3)
}

test "those crowded books do meet each obstacle that goes by days" {
  set_time_limit(120s)
  found = List.filled_by(30, seed => compare_in_crowded_books(seed)).flat_map(it => it)
  expect found.any(it => it is :birth_days(_, _)) and found.any(it => it is :death_days(_, _))
  expect found.any(it => it is :close_births(_, _, _))
    and found.any(it => it is :clash(:after_death, _, _))
}

// Weddings with no ages, among whose couples and parents kinship decides more than dates do.
fn compare_among_kin(seed: Int) -> List<Obstacle> {
  var rng = random.new(seed)
  wedding = Entry {
    ..marriage("1850", named("Jan"), named("Anna")),
    father: named("Jan"),
    mother: named("Anna"),
    spouse_father: named("Jan"),
    spouse_mother: named("Anna"),
  }

  var registry =
    Registry.of([wedding, wedding, Entry { ..wedding, sex: none }]) else panic("each is possible")
  for _ in 0..10 {
    (a, b) = (rng.below(registry.mentions.size), rng.below(registry.mentions.size))
    _ = registry.give(link(a, b))
  }

  compare_every_pair(registry)
}

test "the two agree on who would be paired with their own parent" (seed: u32) {
  set_time_limit(120s)
  _ = compare_among_kin(seed)
}

test "those weddings do meet that obstacle" {
  expect [0, 1, 2].flat_map(seed => compare_among_kin(seed)).any(it => it is :own_parent(_, _))
}

test "a link between two names can bring a third person's births too close" {
  // Jan's mother may have borne him at any time in 1820, until his father turns out to have died
  // early in 1819. That leaves January, which is too near her daughter's birth in May.
  entries = [
    birth("1820", "Jan", father: named("Dirk"), mother: named("Anna")),
    birth("1820-05-01", "Maria", mother: named("Anna")),
    death("1819-03-20", named("Dirk")),
  ]

  expect obstacle(entries, [], 1, 5) is none
  expect obstacle(entries, [link(2, 4)], 1, 5) == :close_births(2, 0, 3)
}
