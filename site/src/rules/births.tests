import ./answers { Answer }
import ./entries { Entry }
import ./registry { Registry }
import ./samples { birth, death, named }

fn is_accepted(entries: [Entry], links: [(Size, Size)]) -> Bool {
  Registry.of(entries, links.map(((a, b)) => Answer { a, b, verdict: :same })) is not none
}

fn could_bear(one: Str, other: Str) -> Bool {
  is_accepted([one, other].map(date => birth(date, "Kim", mother: named("Anna"))), [(1, 3)])
}

test "a mother may have twins, but not two children a few months apart" {
  expect could_bear("1850-01-10", "1850-02-10")
  expect not could_bear("1850-01-10", "1850-02-11")
  expect not could_bear("1850-07-09", "1850-01-10")
  expect could_bear("1850-07-10", "1850-01-10")
  expect not could_bear("1849-11", "1850-02")
  expect could_bear("1850", "1850-04-01")
}

test "a father may have two children a few months apart" {
  births = ["1850-01-10", "1850-04-10"].map(date => birth(date, "Kim", father: named("Dirk")))
  expect is_accepted(births, [(1, 3)])
}

test "births are spaced even if only a son's death names his mother" {
  entries = [
    birth("1820-03-01", "Jan", mother: named("Anna")),
    birth("1820-06-01", "Piet"),
    Entry { ..death("1880", named("Piet")), mother: named("Anna") },
  ]

  expect is_accepted(entries, [(1, 4)]) and is_accepted(entries, [(2, 3)])
  expect not is_accepted(entries, [(1, 4), (2, 3)])
}

test "a vague birth loses the benefit of the doubt once a death narrows it" {
  entries = [
    birth("1820", "Jan", mother: named("Anna")),
    birth("1820-05-01", "Piet", mother: named("Anna")),
    death("1820-02-01", named("Jan")),
  ]

  expect is_accepted(entries, [(1, 3)]) and not is_accepted(entries, [(1, 3), (0, 4)])
}
