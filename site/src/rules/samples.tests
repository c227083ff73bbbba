// Short ways to write entries and answers, for tests.
import ./amendments { Correction }
import ./answers { Answer }
import ./dates { Date }
import ./entries { Age, Entry, Kind, Named }

pub fn named(name: Str, age: Age? = none) -> Named { Named { name, age } }
pub fn late(name: Str) -> Named { Named { name, is_late: true } }

pub fn entry(kind: Kind, date: Str, subject: Named) -> Entry {
  day = Date.parse(date) else panic("that isn't a date")
  Entry { kind, book: kind.title, page: "{day.year % 100}", date: day, subject }
}

pub fn birth(date: Str, child: Str, father: Named? = none, mother: Named? = none) -> Entry {
  Entry { ..entry(:birth, date, named(child)), father, mother }
}

pub fn marriage(date: Str, groom: Named, bride: Named) -> Entry {
  Entry { ..entry(:marriage, date, groom), sex: :male, spouse: bride }
}

pub fn death(date: Str, deceased: Named) -> Entry { entry(:death, date, deceased) }

pub fn correction(entry: Entry) -> Correction { Correction { entry, reason: "Misread" } }

pub fn link(a: Size, b: Size) -> Answer { Answer { a, b, verdict: :same } }
