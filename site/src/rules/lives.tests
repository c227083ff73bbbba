import ./entries { Age, Entry }
import ./mentions { mentions_of }
import ./samples { birth, death, late, link, marriage, named }

// Each mention's years, as in "1800–1802 to 1850".
fn lifetimes(entries: [Entry], answers: [Answer]) -> List<Text>? {
  spans = (try work_out(mentions_of(entries), answers)).spans.map(days => days.to_years())
  List.filled_by(
    mentions_of(entries).size,
    i => "{spans[2 * i].in_words()} to {spans[2 * i + 1].in_words()}",
  )
}

test "a child's birth bounds the lives of both parents" {
  expect lifetimes([birth("1850", "Jan", father: named("Dirk"), mother: named("Anna"))], [])
    == ["1850 to 1850–1960", "1770–1837 to 1849–1947", "1795–1837 to 1850–1947"]
}

test "a link tightens the years of the person and of their relatives" {
  entries = [
    birth("1820", "Jan"),
    Entry { ..death("1880", named("Jan", age: 60)), mother: named("Anna") },
  ]
  expect lifetimes(entries, [])
    == ["1820 to 1820–1930", "1817–1822 to 1880", "1762–1809 to 1817–1919"]
  expect lifetimes(entries, [link(0, 1)])
    == ["1820 to 1880", "1820 to 1880", "1765–1807 to 1820–1917"]
}

test "a mother can't have died before her child was born" {
  daughter = Entry { ..death("1880", named("Maria", age: 50)), mother: late("Anna") }
  expect lifetimes([daughter, death("1826", named("Anna"))], [link(1, 2)]) is none
  expect lifetimes([daughter, death("1827", named("Anna"))], [link(1, 2)])?.first()
    == "1827 to 1880"
}

test "a wife can't have died before her husband was old enough to marry" {
  widower = Entry { ..death("1880", named("Jan", age: 50)), spouse: late("Anna") }
  expect lifetimes([widower, death("1838", named("Anna"))], [link(1, 2)]) is none
  expect lifetimes([widower, death("1839", named("Anna"))], [link(1, 2)]) is not none
}

test "a boy who died at a year old can't be the husband in a widow's death entry" {
  widow = Entry { ..death("1860", named("Anna", age: 60)), sex: :female, spouse: named("Jan") }
  expect lifetimes([widow, death("1821", named("Jan", age: 1))], [link(1, 2)]) is none

  for (died, is_possible) in [("1831-12-31", false), ("1832-01-01", true)] {
    entries = [widow, birth("1820-06-01", "Jan"), death(died, named("Jan"))]
    expect is_accepted(entries, [link(2, 3), link(1, 2)]) == is_possible
  }
}

test "two men with no stated ages can't each be the other's father" {
  son = Entry { ..death("1880", named("Jan")), father: named("Jan") }
  expect lifetimes([son, son], [link(1, 2)]) is not none
  expect lifetimes([son, son], [link(1, 2), link(3, 0)]) is none
}

test "an entry may be impossible all by itself" {
  expect lifetimes([marriage("1850", named("Jan", age: 9), named("Anna"))], []) is none
  expect lifetimes([birth("1850", "Jan", mother: named("Anna", age: 58))], []) is none
  expect lifetimes([birth("1850", "Jan", mother: named("Anna", age: 57))], []) is not none
}

fn is_accepted(entries: [Entry], answers: [Answer]) -> Bool {
  work_out(mentions_of(entries), answers) is not none
}

// Jan's birth names no parents, and his wedding names both. Mention 0 is the child, 1 the groom, 2
// his father, 3 his mother, and 5 someone who died on this date.
fn could_parent_die(parent: Size, date: Str) -> Bool {
  wedding = Entry {
    ..marriage("1845", named("Jan"), named("Maria")),
    father: named("Dirk"),
    mother: named("Anna"),
  }

  is_accepted(
    [birth("1820-11-20", "Jan"), wedding, death(date, named("Kim"))],
    [link(0, 1), link(parent, 5)],
  )
}

test "a mother lives to the day of a birth, whichever entry names her" {
  expect not could_parent_die(3, "1820-01-10")
  expect not could_parent_die(3, "1820-11-19") and could_parent_die(3, "1820-11-20")
  expect not could_parent_die(3, "1820-10") and could_parent_die(3, "1820-11")
}

test "a father lives to ten months before a birth, whichever entry names him" {
  expect not could_parent_die(2, "1819-01-10")
  expect not could_parent_die(2, "1820-01-19") and could_parent_die(2, "1820-01-20")
  expect not could_parent_die(2, "1819") and could_parent_die(2, "1820")
}

fn could_die_aged(born: Str, died: Str, age: Age) -> Bool {
  is_accepted([birth(born, "Jan"), death(died, named("Jan", age: age))], [link(0, 1)])
}

test "an age under 5 changes on the birthday" {
  expect not could_die_aged("1820-01-05", "1821-12-10", 0)
  expect could_die_aged("1820-01-05", "1821-01-04", 0)
    and not could_die_aged("1820-01-05", "1821-01-05", 0)
  expect could_die_aged("1820-01-05", "1824-01-05", 4)
    and not could_die_aged("1820-01-05", "1824-01-04", 4)
  expect could_die_aged("1820", "1821-12-10", 0) and could_die_aged("1820-01-05", "1821", 0)
  expect not could_die_aged("1820", "1821-12-31", 0)
}

test "an older age is out by no more than is allowed, to the day" {
  (age, first, before, last, after) = each(
    (Age(5), "1824-06-10", "1824-06-09", "1827-06-09", "1827-06-10"),
    (Age(19), "1838-06-10", "1838-06-09", "1841-06-09", "1841-06-10"),
    (Age(20), "1838-06-10", "1838-06-09", "1843-06-09", "1843-06-10"),
  )

  expect [before, first, last, after].map(date => could_die_aged("1820-06-10", date, age))
    == [false, true, true, false]
}

test "an infant's age at death says when the mother was alive, with no birth entry at all" {
  infant = Entry { ..death("1821-12-10", named("Jan", age: 0)), mother: late("Anna") }
  expect not is_accepted([infant, death("1820-12-10", named("Anna"))], [link(1, 2)])
  expect is_accepted([infant, death("1820-12-11", named("Anna"))], [link(1, 2)])
}

test "a parent's age in a birth entry is their age on the child's day of birth" {
  entries = [birth("1850", "Jan", father: named("Dirk", age: 30)), birth("1817-06-01", "Dirk")]
  links = [link(1, 2), link(0, 3)]
  expect is_accepted(entries + [death("1851-05-30", named("Jan", age: 0))], links)
  expect not is_accepted(entries + [death("1851-05-31", named("Jan", age: 0))], links)
}

test "a brother and sister who marry are left to the clerk" {
  entries = [
    birth("1820", "Jan", mother: named("Anna")),
    birth("1822", "Eva", mother: named("Anna")),
    marriage("1845", named("Jan"), named("Eva")),
  ]

  expect is_accepted(entries, [link(1, 3), link(0, 4), link(2, 5)])
}

test "so is a child whose mother is named in one entry, and her father as his in another" {
  entries = [
    birth("1800", "Eva", father: named("Piet")),
    birth("1820", "Kees", mother: named("Eva")),
    Entry { ..death("1880", named("Kees")), father: named("Piet") },
  ]

  expect is_accepted(entries, [link(0, 3), link(1, 5), link(2, 4)])
}
