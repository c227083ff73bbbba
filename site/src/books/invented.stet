// Writes an invented village into books, as a registrar would who spelled by ear and took people's
// word for their ages.
import random { Rng }
import ../rules/dates { Date }
import ../rules/entries { Entry, Kind, Named, Role }
import ./village { Village, books_close, month, year }

// `truth` has a number for each mention, which is equal for those of one person.
pub data Books { entries: List<Entry> = [], truth: List<Int> = [] }

pub table Extent | title: Str  | founders: Int {
  hamlet         | "A hamlet"  | 1
  village        | "A village" | 3
  town           | "A town"    | 9
}

const places: List<Text> = ["Noorderwold", "Zuiderbroek", "Oudemeer", "Hoogland", "Rietvoorde"]

const spellings: List<(Text, Text)> = [
  ("Jan", "Johannes"), ("Pieter", "Petrus"), ("Cornelis", "Kornelis"), ("Jacob", "Jakob"),
  ("Maria", "Marie"), ("Anna", "Antje"), ("Catharina", "Trijntje"), ("Elisabeth", "Elizabeth"),
  ("Visser", "Visscher"), ("Smit", "Smid"), ("van Dijk", "van Dyk"), ("Kok", "Cock"),
]

const entries_to_a_page = 2
const years_to_a_book = 20

// `cast` says which soul has each role, in the order of the roles.
data Event { day: Int, kind: Kind, cast: List<(Role, Int)> }

pub fn invent(seed: Int, extent: Extent) -> Books {
  var rng = random.new(seed)
  place = places[rng.below(places.size)]
  families = Village.invent(edit rng, extent.founders)
  var books = Books {}
  for event in events_in(families, edit rng).sorted_by(event => event.day) {
    book = book_for(event)
    earlier = books.entries.count(entry => entry.book == book)
    page = "{earlier / entries_to_a_page + 1}"
    books.entries.push(Entry { ..write(families, event, edit rng), book, page, place })
    books.truth.extend(event.cast.map(part => part.1))
  }

  books
}

fn events_in(families: Village, edit rng: Rng) -> List<Event> {
  var events = List<Event>()
  for wedding in families.weddings {
    cast = with_parents(families, wedding.groom, [:subject, :father, :mother])
      + with_parents(families, wedding.bride, [:spouse, :spouse_father, :spouse_mother])
    events.push(Event { day: wedding.day, kind: :marriage, cast })
  }

  for id, soul in families.souls {
    if not soul.born_here and not soul.stays { continue }
    family = with_parents(families, id, [:subject, :father, :mother])
    if soul.born_here {
      events.push(Event { day: soul.born, kind: :birth, cast: family })
    }

    if not soul.stays or soul.died >= books_close { continue }

    // The neighbors who declared an old person's death often didn't know the parents.
    var cast: List<(Role, Int)> = family
    if soul.died - soul.born > 18 * year and rng.chance(0.35) { cast.truncate(1) }
    if families.weddings.last_where(it => it.groom == id or it.bride == id) is some(wedding) {
      cast.push((:spouse, if wedding.groom == id { wedding.bride } else { wedding.groom }))
    }

    events.push(Event { day: soul.died, kind: :death, cast })
  }

  events
}

fn with_parents(families: Village, id: Int, roles: [Role; 3]) -> List<(Role, Int)> {
  (father, mother) = families.souls[id].parents else panic("everyone in the village has parents")
  [(roles[0], id), (roles[1], father), (roles[2], mother)]
}

fn book_for(event: Event) -> Text {
  first = 1811 + (event.day / year - 1811) / years_to_a_book * years_to_a_book
  "{event.kind.title}s {first}–{first + years_to_a_book - 1}"
}

// The entry for an event, which has yet to be given its place in a book.
fn write(families: Village, event: Event, edit rng: Rng) -> Entry {
  var names = Map<Role, Named>()
  for (role, id) in event.cast {
    soul = families.souls[id]
    names[role] = Named {
      name: "{spell(soul.given, edit rng)} {spell(soul.surname, edit rng)}",
      age: if has_age(event.kind, role) {
        stated_age((event.day - soul.born) / year, edit rng)
      } else {
        none
      },
      is_late: soul.died < event.day,
    }
  }

  Entry {
    kind: event.kind,
    book: "",
    page: "",
    date: Date {
      year: event.day / year,
      month: event.day % year / month + 1,
      day: event.day % month + 1,
    },
    subject: names[:subject],
    sex: families.souls[event.cast[0].1].sex,
    father: names.get(:father),
    mother: names.get(:mother),
    spouse: names.get(:spouse),
    spouse_father: names.get(:spouse_father),
    spouse_mother: names.get(:spouse_mother),
  }
}

table has_age(kind: Kind, role: Role) -> Bool {
  :birth    | :father             => true
  :marriage | :subject or :spouse => true
  :death    | :subject            => true
  _         | _                   => false
}

fn stated_age(age: Int, edit rng: Rng) -> Int {
  if age < 23 or rng.chance(0.6) { age } else { age + rng.between(-2, 2) }
}

fn spell(name: Str, edit rng: Rng) -> Text {
  other = spellings.first_where(pair => pair.0 == name) else return name
  if rng.chance(0.15) { other.1 } else { name }
}
