// Reads an entry out as the sentence that a registrar might have written.
import ../rules/entries { Entry, Role, Sex }

// A part of the sentence. If it's someone's name, `role` says whose.
pub data Piece { text: Text, role: Role? = none }

pub const doubted_ages = "This entry's ages can't all be true, so they aren't used."

pub fn sentence(entry: Entry) -> List<Piece> {
  opening = if entry.date.day is none { "In" } else { "On" }
  place = if entry.place.is_empty() { "" } else { " at {entry.place}" }
  verb = match entry.kind {
    :birth => "was born"
    :marriage => "were married"
    :death => "died"
  }

  var pieces: List<Piece> = [Piece { text: "{opening} {entry.date.in_words()}{place} {verb} " }]
  add_family(edit pieces, entry, :subject)
  if entry.spouse is not none {
    joint = if entry.kind == :marriage { "; and " } else { "; {spouse_word(entry.sex)} of " }
    pieces.push(Piece { text: joint })
    add_family(edit pieces, entry, :spouse)
  }

  pieces + [Piece { text: "." }]
}

pub fn plain_sentence(entry: Entry) -> Text { sentence(entry).map(piece => piece.text).join("") }

fn add_family(edit pieces: List<Piece>, entry: Entry, child: Role) {
  add_name(edit pieces, entry, child)
  parents = Role.all.filter(role => role.child() == child and entry.named(role) is not none)
  for i, parent in parents {
    comma = if i > 0 and entry.named(parents[0])?.age is none { "" } else { "," }
    joint = if i == 0 { "{child_word(entry.sex_of(child))} of" } else { "and" }
    pieces.push(Piece { text: "{comma} {joint} " })
    add_name(edit pieces, entry, parent)
  }
}

fn add_name(edit pieces: List<Piece>, entry: Entry, role: Role) {
  named = entry.named(role) else return
  if named.is_late { pieces.push(Piece { text: "the late " }) }
  pieces.push(Piece { text: named.name, role })
  if named.age is some(age) { pieces.push(Piece { text: ", aged {age}" }) }
}

pub table child_word(sex: Sex?) -> Str {
  some(:male)   => "son"
  some(:female) => "daughter"
  none          => "child"
}

pub table spouse_word(sex: Sex?) -> Str {
  some(:male)   => "husband"
  some(:female) => "wife"
  none          => "spouse"
}

pub table parent_word(sex: Sex?) -> Str {
  some(:male)   => "father"
  some(:female) => "mother"
  none          => "parent"
}
