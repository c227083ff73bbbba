// Lays lives out along a line of years.
import ../matching/people { People, Person, Tie }
import ../rules/entries { Kind }
import ../rules/registry { Registry }
import ../rules/spans { Span }

// An entry that shows someone alive, or records their death.
pub data Mark { year: Int, kind: Kind }

// With a `person`, the label leads to their life. `detail` follows it in small letters.
pub data Line {
  label: Text,
  born: Span,
  died: Span,
  marks: List<Mark>,
  is_main: Bool = false,
  person: Int? = none,
  detail: Text = "",
}

pub fn Line.of(registry: Registry, person: Person, label: Str, is_main: Bool = false) -> Line {
  seen = person.mentions.map(i => registry.mentions[i]).filter(it => it.alive_on() is not none)
  marks = seen.map(mention => Mark { year: mention.date.year, kind: mention.kind })
  Line { label, born: person.born, died: person.died, marks, is_main }
}

pub fn Line.leading_to(registry: Registry, person: Person, detail: Str) -> Line {
  Line { ..Line.of(registry, person, person.name), person: person.id, detail }
}

// Someone's own line, below their parents' and above their partners' and children's.
pub fn family(registry: Registry, people: People, person: Person) -> List<Line> {
  var lines = List<Line>()
  for tie in Tie.all {
    if tie == :spouse {
      lines.push(Line.of(registry, person, person.name, is_main: true))
    }

    for id in person.tied(tie).sorted_by(it => people.at(it).born.to) {
      lines.push(Line.leading_to(registry, people.at(id), tie.title.lower_ascii()))
    }
  }

  lines
}

// The years in which they were certainly alive, between the latest birth and the earliest death.
pub fn Line.certain(self) -> Span { Span { from: @born.to + 1, to: @died.from - 1 } }

// The years that a chart covers, from the start of a decade to the end of one. A range that's
// barely known can span a century, so it may run off the edge and leave the room to the rest.
pub fn window(lines: [Line]) -> Span {
  from =
    lines.map(line => max(line.born.from, line.born.to - 30)).min() else panic("there's a line")
  ends = lines.flat_map(
    line => line.marks.map(mark => mark.year)
      + [line.born.to, min(line.died.to, line.died.from + 10)]
  )
  to = ends.max() else panic("there's a line")
  Span { from: (from - 2) / 10 * 10, to: (to + 2) / 10 * 10 + 9 }
}

// Where a year begins, as a percentage of the chart's width.
pub fn offset(window: Span, year: Int) -> F64 {
  F64(year - window.from) * 100.0 / F64(window.width())
}

// The years to label, of which there are few enough to fit a phone.
pub fn ticks(window: Span) -> List<Int> {
  step = if window.width() <= 60 { 10 } else if window.width() <= 120 { 20 } else { 50 }
  var years = List<Int>()
  for year in window.from..=window.to by 10 {
    if year % step == 0 { years.push(year) }
  }

  years
}
