import ./entries { Entry }
import ./mentions { mentions_of }
import ./samples { birth, death, late, marriage, named }

fn link(a: Size, b: Size) -> Answer { Answer { a, b, verdict: :same } }

// Each mention's years, as in "1800–1802 to 1850".
fn lifetimes(entries: [Entry], answers: [Answer]) -> List<Text>? {
  spans = (try work_out(mentions_of(entries), answers)).spans
  List.filled_by(spans.size / 2, i => "{spans[2 * i].in_words()} to {spans[2 * i + 1].in_words()}")
}

test "a child's birth bounds the lives of both parents" {
  expect lifetimes([birth("1850", "Jan", father: named("Dirk"), mother: named("Anna"))], [])
    == ["1850 to 1850–1960", "1770–1837 to 1849–1947", "1795–1837 to 1850–1947"]
}

test "a link tightens the years of the person and of their relatives" {
  entries = [
    birth("1820", "Jan"),
    Entry { ..death("1880", named("Jan", age: 60)), mother: named("Anna") },
  ]
  expect lifetimes(entries, [])
    == ["1820 to 1820–1930", "1817–1822 to 1880", "1762–1809 to 1817–1919"]
  expect lifetimes(entries, [link(0, 1)])
    == ["1820 to 1880", "1820 to 1880", "1765–1807 to 1820–1917"]
}

test "a mother can't have died before her child was born" {
  daughter = Entry { ..death("1880", named("Maria", age: 50)), mother: late("Anna") }
  expect lifetimes([daughter, death("1826", named("Anna"))], [link(1, 2)]) is none
  expect lifetimes([daughter, death("1827", named("Anna"))], [link(1, 2)])?.first()
    == "1827 to 1880"
}

test "a wife can't have died before her husband was old enough to marry" {
  widower = Entry { ..death("1880", named("Jan", age: 50)), spouse: late("Anna") }
  expect lifetimes([widower, death("1838", named("Anna"))], [link(1, 2)]) is none
  expect lifetimes([widower, death("1839", named("Anna"))], [link(1, 2)]) is not none
}

test "two men with no stated ages can't each be the other's father" {
  son = Entry { ..death("1880", named("Jan")), father: named("Jan") }
  expect lifetimes([son, son], [link(1, 2)]) is not none
  expect lifetimes([son, son], [link(1, 2), link(3, 0)]) is none
}

test "an entry may be impossible all by itself" {
  expect lifetimes([marriage("1850", named("Jan", age: 9), named("Anna"))], []) is none
  expect lifetimes([birth("1850", "Jan", mother: named("Anna", age: 58))], []) is none
  expect lifetimes([birth("1850", "Jan", mother: named("Anna", age: 57))], []) is not none
}
