import random
import ../books/invented
import ../matching/helpers { survey_of }
import ../rules/answers { Answer }
import ../rules/entries { Kind, Sex }
import ../rules/samples { birth, death, late, marriage, named }
import ./model

// Jan is mentions 0, 2, 6, 8 and 9. His father is 1 and 3.
fn registry_with(links: [(Size, Size)]) -> Registry {
  entries = [
    Entry {
      ..birth("1820-03-01", "Jan Smit", father: named("Dirk Smit")),
      place: "Veen",
      note: "A twin.",
    },
    Entry {
      ..marriage("1845-06", named("Johannes Smit", age: 25), named("Anna Bos")),
      father: late("Dirk Smit"),
    },
    Entry { ..death("1890", named("Piet Smit", age: 40)), father: late("Jan Smit") },
    Entry { ..death("1860", named("Anna Bos")), sex: :female, spouse: named("Jan Smit") },
    death("1880-01-09", named("Jan Smit", age: 59)),
  ]

  Registry.of(entries, links.map(((a, b)) => Answer { a, b, verdict: :same }))
    else panic("that's possible")
}

test "a history gives each event in order of date, with its book and page" {
  registry = registry_with([(0, 2), (0, 6), (0, 8), (0, 9), (1, 3), (4, 7)])
  survey = survey_of(registry)
  expect document(registry, survey, survey.people.at(0)) == """
    Jan Smit
    ========
    Born: 1820
    Died: 1880
    Father: Dirk Smit (born 1740–1807, died 1819–1845)
    Spouse: Anna Bos (born 1750–1833, died 1860)
    Child: Piet Smit (born 1847–1852, died 1890)

    1 March 1820: Born in Veen.
      Note in the entry: A twin.
      Source: Birth, p. 20

    June 1845: Married Anna Bos. Stated age 25. Written as “Johannes Smit”.
      Source: Marriage, p. 45

    1860: Named as the husband at the death of Anna Bos.
      Source: Death, p. 60

    9 January 1880: Died. Stated age 59.
      Source: Death, p. 80

    1890: Named as the late father at the death of Piet Smit.
      Source: Death, p. 90

    """
}

test "a history only names the birth, marriage or death that its entry records" (
  kind: Kind,
  sex: Sex?,
  is_named: [Bool; 5],
) {
  relative = List.filled_by(5, i => if is_named[i] { some(named("Relative {i}")) } else { none })
  entry = Entry {
    ..samples.entry(kind, "1850", named("Subject")),
    sex,
    father: relative[0],
    mother: relative[1],
    spouse: if kind == :marriage { named("Newlywed") } else { relative[2] },
    spouse_father: relative[3],
    spouse_mother: relative[4],
  }

  registry = Registry.of([entry]) else panic("that's possible")
  recorded: List<Text> = ["{kind.name} of Subject.", "marriage of Newlywed."]
  for person in survey_of(registry).people.all() {
    told = event(registry, person, person.id)
    occasion: Text = match told.cut(' ').0 {
      "Born." => "birth of {person.name}."
      "Married" => "marriage of {person.name}."
      "Died." => "death of {person.name}."
      else => told.cut_text(" at the ").1 else told
    }

    expect recorded.has(occasion)
  }
}

// The events of whoever is the subject of every one of these entries.
fn events_of(entries: [Entry]) -> List<Text> {
  var registry = Registry.of(entries) else panic("those are possible")
  for b, mention in copy registry.mentions {
    if mention.role == :subject { expect registry.give(Answer { a: 0, b, verdict: :same }) }
  }

  person = copy survey_of(registry).people.at(0)
  person.mentions.map(mention => event(registry, person, mention))
}

test "a death with a vague date, or on the same day, doesn't come before a wedding or a birth" {
  (jan, anna) = (named("Jan"), named("Anna"))
  expect events_of([marriage("1850-03-05", jan, anna), death("1850", jan)])
    == ["Married Anna.", "Died."]
  expect events_of([birth("1820-03-05", "Jan"), death("1820-03", jan)]) == ["Born.", "Died."]
  expect events_of([death("1820-03-05", jan), birth("1820-03-05", "Jan")]) == ["Born.", "Died."]
}

test "someone is only called late after their death, unless she died in that childbirth" {
  orphan = Entry { ..death("1850", named("Piet")), mother: late("Anna") }
  entries = [
    orphan,
    death("1850-03-05", named("Anna")),
    birth("1850-03-05", "Jan", mother: late("Anna")),
  ]
  links = [Answer { a: 1, b: 2, verdict: :same }, Answer { a: 2, b: 4, verdict: :same }]
  registry = Registry.of(entries, links) else panic("those are possible")
  expect survey_of(registry).people.at(1).mentions == [4, 2, 1]
}

test "a vague wedding comes after a birth, if the bride's late father was still alive at that" {
  entries = [
    Entry { ..marriage("1850", named("Jan"), named("Eva")), spouse_father: late("Piet") },
    birth("1850-06-01", "Kees", father: named("Jan")),
    death("1850-09-05", named("Piet")),
  ]
  links = [Answer { a: 0, b: 4, verdict: :same }, Answer { a: 2, b: 5, verdict: :same }]
  registry = Registry.of(entries, links) else panic("those are possible")
  expect survey_of(registry).people.at(0).mentions == [4, 0]
}

test "a history that's unfinished says so" {
  survey = survey_of(registry_with([(0, 2)]))
  jan = survey.people.at(0)
  expect doubts(survey, jan) == [
    "The entries name 2 fathers who aren't linked as one person.",
    "2 possible links are still undecided.",
  ]
}

test "the export of everyone cites each mention exactly once" {
  registry = registry_with([(0, 2), (4, 7)])
  lines = all_documents(registry, survey_of(registry)).lines()
  expect lines.count(line => line.starts_with("Born: ")) == 8
  expect lines.count(line => line.starts_with("  Source: ")) == 10
}

test "the export of everyone has each history as it is alone, with the pairs that were set aside" {
  var registry = registry_with([(0, 2)])
  expect registry.give(Answer { a: 3, b: 1, verdict: :unsure })
  survey = survey_of(registry)
  expect not survey.open.is_empty() and not survey.unsure.is_empty()
  exported = all_documents(registry, survey).trim().split_text("\n\n\n").list().map(it => "{it}\n")
  expect exported.sorted() == survey.people.all().map(it => document(registry, survey, it)).sorted()
  expect survey.people.all().all(it => survey.undecided[it.id] == survey.questions_about(it).size)
}

test "after any answers and undos, every history has the registry's years and its entries' sources" (
  seed: u32,
) {
  set_time_limit(120s)

  // Two entries to a page would hide a source that's off by one.
  books = invented.invent(seed, :hamlet)
  entries =
    List.filled_by(min(books.entries.size, 16), i => Entry { ..books.entries[i], page: "{i}" })
  var registry = Registry.of(entries) else panic("those are possible")
  var rng = random.new(seed)
  for count in 1..=60 {
    step = model.next_step(edit rng, registry, books.truth[..registry.mentions.size])
    expected = model.after(registry, step)
    match step {
      :give(answer) => expect registry.give(answer) == (expected is not none)
      :undo(position) => registry.undo(position)
    }

    if expected is some(afresh) and count % 10 == 0 {
      model.check_export_of_all(afresh, all_documents(registry, survey_of(registry)))
    }
  }
}
