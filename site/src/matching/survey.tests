import random { Rng }
import ../books/invented
import ../rules/answers { Answer }
import ../rules/entries { Entry, Named, Role }
import ../rules/mentions { mentions_of }
import ../rules/samples { birth, death, marriage, named }
import ./effects { Effects }
import ./helpers { survey_of }

// Anna is mention 0 at her birth, 3 at her wedding and 7 at a death before that wedding.
fn three_annas(bride_mother: Str = "Maria Smit") -> Registry {
  Registry.of([
    birth("1818", "Anna Visser", father: named("Jan Visser", age: 34), mother: named("Maria Smit")),
    Entry {
      ..marriage("1841", named("Anna Visser", age: 22), named("Dirk Mulder")),
      sex: :female,
      father: named("Jan Visser"),
      mother: named(bride_mother),
    },
    death("1839", named("Anna Visser", age: 20)),
  ]) else panic("these entries are possible")
}

fn pairs(questions: [Question]) -> List<(Int, Int)> { questions.map(it => (it.pair.a, it.pair.b)) }
fn excluded(found: [RuledOut]) -> List<(Int, Int)> { found.map(it => (it.pair.a, it.pair.b)) }

fn answered(take registry: Registry, a: Size, b: Size, verdict: Verdict) -> Registry {
  if not registry.give(Answer { a, b, verdict }) { panic("that answer is possible") }
  registry
}

test "the likeliest pair is first, and one that can't be is ruled out from the start" {
  survey = survey_of(three_annas())
  expect pairs(survey.open) == [(0, 3), (1, 4), (2, 5), (0, 7)]
  expect survey.open.map(it => it.score) == [6, 4, 4, 2]
  expect excluded(survey.ruled_out) == [(7, 3)]
}

test "a link narrows ranges, suggests the parents, and rules out a rival" {
  registry = answered(three_annas(), 0, 3, :same)
  survey = survey_of(registry)
  effects = Effects.between(survey_of(three_annas()), survey)
  expect effects.shifts.map(it => "{it.mention}: {it.was.in_words()} to {it.now.in_words()}")
    == ["3: 1816–1821 to 1818", "5: 1761–1808 to 1763–1805", "4: 1736–1808 to 1738–1805"]
  expect pairs(effects.suggested) == [(1, 4), (2, 5)] and survey.open == effects.suggested
  expect excluded(effects.ruled_out) == [(0, 7)]
}

test "one person's two mothers are asked about, even if their names differ" {
  registry = three_annas(bride_mother: "Grietje Bakker")
  expect not pairs(survey_of(registry).open).has((2, 5))
  expect pairs(survey_of(answered(registry, 0, 3, :same)).open) == [(1, 4), (2, 5)]
}

test "a pair that's unsure waits apart, until it's answered or stops fitting" {
  registry = answered(three_annas(), 0, 7, :unsure)
  expect pairs(survey_of(registry).unsure) == [(0, 7)] and survey_of(registry).open.size == 3
  expect survey_of(answered(registry, 0, 7, :same)).unsure.is_empty()
  expect survey_of(answered(registry, 0, 7, :different)).unsure.is_empty()
  expect survey_of(answered(registry, 0, 3, :same)).unsure.is_empty()
}

test "fathers who were judged different count against their children" {
  survey = survey_of(answered(three_annas(), 1, 4, :different))
  expect survey.open.first_where(it => it.pair == Pair { a: 0, b: 3 })?.score == 0
}

const words_for_unknown: List<Text> = [
  "unknown", "Unknown", "UNKNOWN", "N.N.", "n.n.", "NN", "Nn", "?", "(?)", "—", "...", "[unknown]",
  "N.N. (?)", "Sr.",
]

// The same books twice: with a word for "unknown" in some relatives' cells, and with those blank.
fn unknown_and_blank(entries: [Entry], edit rng: Rng) -> (List<Entry>, List<Entry>) {
  var unknown: List<Entry> = entries, blank: List<Entry> = entries
  for mention in mentions_of(entries) {
    if mention.role == :subject or mention.is_marriage() or rng.chance(0.7) { continue }
    name = words_for_unknown[rng.below(words_for_unknown.size)]
    write(edit unknown[mention.entry], mention.role, Named { name })
    write(edit blank[mention.entry], mention.role, none)
  }

  (unknown, blank)
}

fn write(edit entry: Entry, role: Role, cell: Named?) {
  match role {
    :subject => panic("a subject isn't a relative")
    :father => entry.father = cell
    :mother => entry.mother = cell
    :spouse => entry.spouse = cell
    :spouse_father => entry.spouse_father = cell
    :spouse_mother => entry.spouse_mother = cell
  }
}

// The queue's pairs of named people, in order. Each is given by its entries, its roles and its
// score.
fn named_pairs(entries: [Entry]) -> List<Text> {
  registry = Registry.of(entries) else panic("those are possible")
  survey_of(registry).open.filter_map(question => {
    (a, b) = (registry.mentions[question.pair.a], registry.mentions[question.pair.b])
    if words_for_unknown.has(a.named.name) { return none }
    "{a.entry} {a.role.name}, {b.entry} {b.role.name}: {question.score}"
  })
}

test "other people's pairs are chosen, ordered and scored as if unknown relatives were blank" (
  seed: u32,
) {
  set_time_limit(120s)
  var rng = random.new(seed)
  (unknown, blank) = unknown_and_blank(invented.invent(seed, :hamlet).entries, edit rng)
  expect named_pairs(unknown) == named_pairs(blank)
}

test "an unknown relative who's linked counts just as if the real name were written" (seed: u32) {
  set_time_limit(120s)
  books = invented.invent(seed, :hamlet)
  mentions = mentions_of(books.entries)
  var rng = random.new(seed), links = List<Answer>()
  var unknown = copy books.entries, written = copy books.entries
  for b, mention in mentions {
    a = books.truth.find(books.truth[b]) else panic("it's in the list")
    if mention.role == :subject or a == b or rng.chance(0.7) { continue }
    name = words_for_unknown[rng.below(words_for_unknown.size)]
    write(edit unknown[mention.entry], mention.role, Named { name })
    write(edit written[mention.entry], mention.role, Named { name: mentions[a].named.name })
    links.push(Answer { a, b, verdict: :same })
  }

  queues = [unknown, written].map(entries => {
    registry = Registry.of(entries, links) else panic("those links are true")
    survey_of(registry).open.map(it => (it.pair, it.score))
  })

  expect queues[0] == queues[1]
}

// One of the ways in which a transcriber might write this name.
fn dressed(name: Str, edit rng: Rng) -> Text {
  var words: List<Text> = name.words().list().map(word => {
    forms: List<Text> = [word, word, "{word}?", "({word})", "[{word}]", "{word} (?)"]
    forms[rng.below(forms.size)]
  })

  suffixes: List<Text> = ["Sr.", "JR", "(sr)", "jr.?"]
  if rng.chance(0.3) {
    words.insert(rng.below(words.size + 1), suffixes[rng.below(4)])
  }

  turn = rng.below(words.size)
  (front, back) = (words[..turn].join(" "), words[turn..].join(" "))
  written = if turn == 0 { back } else { "{back},{" ".repeat(rng.below(2))}{front}" }
  if rng.chance(0.2) { "{written}, Jr." } else { written }
}

test "pairs are chosen, ordered and scored alike, however each name is written" (seed: u32) {
  set_time_limit(120s)
  plain = invented.invent(seed, :hamlet).entries
  var rng = random.new(seed), entries = copy plain
  for mention in mentions_of(plain) {
    cell = Named { ..mention.named, name: dressed(mention.named.name, edit rng) }
    edit entry = entries[mention.entry]
    if mention.role == :subject {
      entry.subject = cell
    } else {
      write(edit entry, mention.role, cell)
    }
  }

  expect named_pairs(entries) == named_pairs(plain)
}

test "an unknown father has all of his real names, though an earlier entry of the child gives one" {
  registry = Registry.of([
    birth("1820", "Jan Smit", father: named("Piet Bakker")),
    Entry { ..marriage("1845", named("Jan Smit"), named("Eva Kok")), father: named("unknown") },
    death("1850", named("Piet Smit")),
    Entry { ..death("1880", named("Jan Smit")), father: named("Piet Smit") },
  ]) else panic("these entries are possible")

  survey = survey_of(answered(answered(answered(registry, 0, 2, :same), 1, 3, :same), 3, 5, :same))
  expect pairs(survey.open) == [(2, 6), (3, 7)] and survey.open[0].score == 2
}

test "a withdrawn entry's names are in no pair and no person, and the others keep their places" {
  var registry = three_annas()
  expect registry.withdraw(1, "Wrong page")
  survey = survey_of(registry)
  expect pairs(survey.open) == [(0, 7)] and survey.ruled_out.is_empty()
  expect survey.people.all().map(it => it.id) == [0, 1, 2, 7] and survey.people.name_count() == 4
  expect survey.people.has(7) and not survey.people.has(3)
}
