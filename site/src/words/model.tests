// A plain model of what the page should say of a registry, and a clerk who acts at random. It reads
// only the registry, and shares nothing with the code that gathers people or writes histories.
import random { Rng }
import unicode
import ../rules/answers { Answer, Verdict }
import ../rules/entries { Entry, Role }
import ../rules/mentions { Mention }
import ../rules/registry { Registry }
import ../rules/spans { Span }

pub type Step = give(Answer) | undo(position: Int)

// She mostly links names that are truly one person, so that lives grow long, but makes mistakes
// too.
pub fn next_step(edit rng: Rng, registry: Registry, truth: [Int]) -> Step {
  if not registry.answers.is_empty() and rng.chance(0.25) {
    return :undo(
      if rng.chance(0.4) { registry.answers.size - 1 } else { rng.below(registry.answers.size) }
    )
  }

  a = rng.below(truth.size)
  others =
    List.filled_by(truth.size, i => i).filter(i => registry.person_of(i) != registry.person_of(a))
  same = others.filter(i => truth[i] == truth[a])
  choices = if not same.is_empty() and rng.chance(0.8) { same } else { others }
  verdict = if rng.chance(0.8) { Verdict.same } else { Verdict.all[rng.below(3)] }
  :give(Answer { a, b: choices[rng.below(choices.size)], verdict })
}

// Works the registry out afresh, so that nothing is carried over from earlier steps.
pub fn after(registry: Registry, step: Step) -> Registry? {
  var answers = copy registry.answers
  match step {
    :give(answer) => answers.push(answer)
    :undo(position) => _ = answers.remove(position)
  }

  Registry.of(registry.entries, answers, registry.amendments)
}

fn range(years: Span) -> Text {
  if years.from < years.to { "{years.from}–{years.to}" } else { "{years.from}" }
}

pub fn born(registry: Registry, mention: Int) -> Text { range(registry.born(mention)) }
pub fn died(registry: Registry, mention: Int) -> Text { range(registry.died(mention)) }

// A mention of each person.
pub fn everyone(registry: Registry) -> List<Int> {
  List.filled_by(registry.mentions.size, i => i).filter(i => {
    registry.person_of(i) == i
      and not registry.amendments.withdrawals.has(registry.mentions[i].entry)
  })
}

fn as_corrected(registry: Registry, mention: Int) -> Entry {
  at = registry.mentions[mention].entry
  registry.amendments.corrections.get(at)?.entry else registry.entries[at]
}

// All the mentions of this one's person, in order of date.
pub fn records(registry: Registry, mention: Int) -> List<Int> {
  List
    .filled_by(registry.mentions.size, i => i)
    .filter(i => registry.person_of(i) == registry.person_of(mention))
    .sorted_by(i => {
      date = as_corrected(registry, i).date
      (date.year, date.month else 1, date.day else 1, turn_in_the_day(registry.mentions[i]))
    })
}

// That's all it takes where no vague date overlaps another, as in the sample and in invented books.
fn turn_in_the_day(mention: Mention) -> Int {
  match (mention.kind, mention.role) {
    (:birth, :subject) => 0
    (:death, :subject) => 2
    else => if mention.named.is_late { 3 } else { 1 }
  }
}

pub fn date(registry: Registry, mention: Int) -> Text {
  as_corrected(registry, mention).date.in_words()
}

pub fn source(registry: Registry, mention: Int) -> Text {
  entry = registry.entries[registry.mentions[mention].entry]
  "{entry.book}, p. {entry.page}"
}

// All that a correction can change.
fn correctable(entry: Entry) -> List<Text> {
  var found: List<Text> = [entry.date.in_words(), entry.sex?.name else "blank"]
  for named in Role.all.filter_map(role => entry.named(role)) {
    found.push("“{named.name}”")
    found.push(named.age.map(age => "{age}") else "blank")
    found.push(if named.is_late { "late" } else { "not late" })
  }

  found
}

// What has to follow a citation: every change as written and as corrected, and the reason.
fn disclosed(registry: Registry, mention: Int) -> List<Text> {
  at = registry.mentions[mention].entry
  correction = registry.amendments.corrections.get(at) else return []
  var found = List<Text>()
  for i, written in correctable(registry.entries[at]) {
    now = correctable(correction.entry)[i]
    if written != now { found.push("written as {written}, corrected to {now}.") }
  }

  found + [correction.reason]
}

fn is_real(written: Str) -> Bool {
  var plain = written.upper_ascii().replace(",", " ")
  for mark in "?()[]".chars { plain = plain.replace("{mark}", "") }

  rest = plain.words().list().filter(it => it is not "SR" | "SR." | "JR" | "JR.").join(" ")
  rest is not "UNKNOWN" | "N.N." | "NN" and rest.chars.any(it => unicode.is_letter(it))
}

// The spelling that's used most, or the earliest of those that tie. Any real name beats "unknown".
pub fn name(registry: Registry, mention: Int) -> Text {
  written = records(registry, mention).map(i => registry.mentions[i].named.name)
  real = written.filter(it => is_real(it))
  names = if real.is_empty() { written } else { real }
  var best = copy names[0]
  for other in names {
    if names.count(it => it == other) > names.count(it => it == best) { best = other }
  }

  best
}

// Each relative once, with what they are to this person.
pub fn family(registry: Registry, mention: Int) -> List<(Text, Int)> {
  var found = Set<(Text, Int)>()
  for i in records(registry, mention) {
    mine = registry.mentions[i]
    for j, other in registry.mentions {
      if j == i or other.entry != mine.entry { continue }
      id = registry.person_of(j)
      if other.child == i {
        found.add((if other.sex == :male { "Father" } else { "Mother" }, id))
      }

      if mine.child == j { found.add(("Child", id)) }
      if mine.spouse == j { found.add(("Spouse", id)) }
      if mine.child is not none and mine.child == other.child {
        found.add(("Had a child with", id))
      }
    }
  }

  found.keys().filter(((title, id)) => title != "Had a child with" or not found.has(("Spouse", id)))
}

// What a history has to get right: its years, its relatives in any order, and its events' sources,
// each with its correction.
pub data Facts { name: Text, years: List<Text>, relatives: List<Text>, events: List<Text> }
pub Facts is Ordered

pub fn facts(registry: Registry, mention: Int) -> Facts {
  Facts {
    name: name(registry, mention),
    years: ["Born: {born(registry, mention)}", "Died: {died(registry, mention)}"],
    relatives: family(registry, mention)
      .map(
        ((
          title,
          id,
        )) => "{title}: {name(registry, id)} (born {born(registry, id)}, died {died(registry, id)})"
      )
      .sorted(),
    events: records(registry, mention).map(
      i => "{date(registry, i)}: {([source(registry, i)] + disclosed(registry, i)).join(" | ")}"
    ),
  }
}

// Reads those facts back from an exported history.
pub fn facts_in(document: Str) -> Facts {
  paragraphs = document.trim().split_text("\n\n").list().map(it => it.lines())
  head = paragraphs[0]
  events = paragraphs[1..].filter(lines => not lines[0].starts_with("Caution: "))
  Facts {
    name: head[0],
    years: head[2..4].map(line => "{line}"),
    relatives: head[4..].map(line => "{line}").sorted(),
    events: events.map(lines => {
      cited =
        lines.find_where(line => line.starts_with("  Source: ")) else panic("it has no source")
      "{lines[0].cut(':').0}: {lines[cited..].map(line => line.cut_text(": ").1 else "").join(" | ")}"
    }),
  }
}

// The export of everyone has each person's history once, and nothing else.
pub fn check_export_of_all(registry: Registry, text: Str) {
  expect text.split_text("\n\n\n").list().map(it => facts_in(it)).sorted()
    == everyone(registry).map(id => facts(registry, id)).sorted()
}
