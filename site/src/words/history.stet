// A person's life history, in which each event cites its book and page.
import ../matching/catalog { Relation }
import ../matching/people { Person, Tie }
import ../matching/survey { Survey }
import ../rules/entries { Entry, Role }
import ../rules/mentions { Mention }
import ../rules/registry { Registry }
import ./changes
import ./prose

pub fn years_of(person: Person) -> Text {
  "born {person.born.in_words()}, died {person.died.in_words()}"
}

// What one entry says of them.
pub fn event(registry: Registry, person: Person, at: Int) -> Text {
  mention = registry.mentions[at]
  var text = happening(registry.entry_of(at), mention)
  if mention.named.age is some(age) {
    text.add(" Stated age {age}.")
    if mention.is_age_doubted { text.add(" {prose.doubted_ages}") }
  }

  written =
    registry.transcription_of(at).named(mention.role) else panic("no correction adds a name")
  if written.name != person.name { text.add(" Written as “{written.name}”.") }
  text
}

fn happening(entry: Entry, mention: Mention) -> Text {
  place = if entry.place.is_empty() { "" } else { " in {entry.place}" }
  if mention.is_birth() { return "Born{place}." }
  if mention.is_death() { return "Died{place}." }

  // A parent is named for their child, and anyone else for their spouse.
  relative =
    entry.named(mention.role.child() else mention.role.partner())?.name else "someone unnamed"
  if mention.is_marriage() { return "Married {relative}{place}." }

  late = if mention.named.is_late { "late " } else { "" }
  tie = if mention.role == :spouse {
    prose.spouse_word(mention.sex)
  } else {
    prose.parent_word(mention.sex)
  }

  // A marriage is the spouse's too, but any other entry is only its subject's.
  is_in_law = mention.role is :spouse_father | :spouse_mother
  if is_in_law and entry.kind != :marriage {
    return "Named as the {late}{tie} of {relative} at the {entry.kind.name} of {entry.subject.name}{place}."
  }

  "Named as the {late}{tie} at the {entry.kind.name} of {relative}{place}."
}

// What a reader should know before relying on the history.
pub fn doubts(survey: Survey, person: Person) -> List<Text> {
  var found = List<Text>()
  for relation in [Relation.father, :mother] {
    count = person.related(relation).size
    if count > 1 {
      found.push("The entries name {count} {relation.name}s who aren't linked as one person.")
    }
  }

  undecided = survey.undecided[person.id]
  if undecided > 0 {
    found.push("{undecided.with_noun("possible link is", "possible links are")} still undecided.")
  }

  found
}

// The history as a document in plain text.
pub fn document(registry: Registry, survey: Survey, person: Person) -> Text {
  var lines: List<Text> = [
    person.name,
    "=".repeat(person.name.char_count()),
    "Born: {person.born.in_words()}",
    "Died: {person.died.in_words()}",
  ]

  for tie in Tie.all {
    for id in person.tied(tie) {
      relative = survey.people.at(id)
      lines.push("{tie.title}: {relative.name} ({years_of(relative)})")
    }
  }

  for mention in person.mentions {
    entry = registry.entry_of(mention)
    lines.extend(["", "{entry.date.in_words()}: {event(registry, person, mention)}"])
    if not entry.note.is_empty() { lines.push("  Note in the entry: {entry.note}") }
    lines.push("  Source: {entry.citation()}")
    for line in changes.lines(registry, registry.mentions[mention].entry) {
      lines.push("    {line}")
    }
  }

  for doubt in doubts(survey, person) { lines.extend(["", "Caution: {doubt}"]) }
  "{lines.join("\n")}\n"
}

// Everyone's history, in order of birth.
pub fn all_documents(registry: Registry, survey: Survey) -> Text {
  people = survey.people.all().sorted_by(person => person.born.from + person.born.to)
  people.map(person => document(registry, survey, person)).join("\n\n")
}
