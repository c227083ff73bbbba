import ../rules/answers { Verdict }
import ../rules/entries { Entry, Named }
import ../rules/samples { birth, correction, death, late, link, marriage, named }
import ./helpers { catalog_of }

fn family_in(registry: Registry, a: Int, b: Int) -> List<(Int, Int)> {
  catalog = catalog_of(registry)
  family_of(Pair { a, b }, registry, catalog, Survey.of(registry, catalog))
    .map(it => (it.pair.a, it.pair.b))
}

fn books(entries: [Entry], answers: [Answer] = []) -> Registry {
  Registry.of(entries, answers) else panic("these answers are possible")
}

// Each of these names Jan, his father, his mother and his wife, in that order.
fn wedding(father: Named = named("Piet"), mother: Named = named("Anna")) -> Entry {
  Entry { ..marriage("1825", named("Jan"), named("Eva")), father, mother }
}

fn burial(father: Named = named("Piet"), mother: Named = named("Anna")) -> Entry {
  Entry { ..death("1856", named("Jan")), father, mother, spouse: named("Eva") }
}

test "the father, mother and spouse come in that order, and no child or in-law with them" {
  registry = books([wedding(), burial(father: named("Petrus"))])
  expect family_in(registry, 0, 4) == [(1, 5), (2, 6), (3, 7)]
  expect family_in(registry, 3, 7) == [(0, 4)]
  expect family_in(registry, 5, 1) == [(6, 2)]
}

test "a spouse in one entry and a co-parent in the other are linked" {
  registry = books([wedding(), birth("1826", "Kees", father: named("Jan"), mother: named("Eva"))])
  expect family_in(registry, 0, 5) == [(3, 6)]
}

test "relatives whom only their other entries name are left" {
  registry = books([wedding(), burial(), birth("1800", "Jan", mother: named("Anna"))], [link(0, 8)])
  expect family_in(registry, 8, 4) == [(9, 6)]
}

test "relatives who are one, judged different or set aside are left, through other links too" (
  verdict: Verdict,
) {
  answers = [link(5, 8), Answer { a: 8, b: 1, verdict }]
  registry = books([wedding(), burial(), death("1840", named("Piet"))], answers)
  expect family_in(registry, 0, 4) == [(2, 6), (3, 7)]
}

test "a pair that's set aside has a family, and one that's linked or judged different has none" (
  verdict: Verdict,
) {
  registry = books([wedding(), burial()], [Answer { a: 0, b: 4, verdict }])
  expect family_in(registry, 0, 4).size == if verdict == :unsure { 3 } else { 0 }
}

test "names go by a correction, and an unknown relative by the real name that a link gave them" {
  unknown = named("N.N.")
  entries = [wedding(father: unknown), burial(father: unknown), death("1840", named("Piet"))]
  var registry = books(entries)
  expect registry.correct(0, correction(wedding(father: unknown, mother: named("Maria"))))
  expect family_in(registry, 0, 4) == [(3, 7)]
  expect registry.correct(1, correction(burial(mother: named("Marie"))))
    and registry.give(link(1, 8))
  expect family_in(registry, 0, 4) == [(1, 5), (2, 6), (3, 7)]
}

test "a relative with two spellings agrees by either, as in the comparison" {
  entries = [
    wedding(father: named("Pietje")),
    burial(father: named(each("Piet", "Pietje"))),
    birth("1800", "Jan", father: named("Piet")),
  ]

  registry = books(entries, [link(0, 8), link(1, 9)])
  expect family_in(registry, 0, 4).has((1, 5))
}

test "a relative who's ruled out is left, and the rest are still linked" {
  registry = books([wedding(father: late("Piet")), burial(father: named("Piet", age: 80))])
  expect family_in(registry, 0, 4) == [(2, 6), (3, 7)]
}

test "a relative whom only the pair's own link would rule out is left" {
  // Piet is under 33 at the birth, and at least 34 less than a year later.
  registry = books([
    birth("1820", "Jan", father: named("Piet", age: 30), mother: named("Anna")),
    Entry {
      ..death("1821", named("Jan", age: 0)),
      father: named("Piet", age: 36),
      mother: named("Anna"),
    },
  ])

  expect family_in(registry, 0, 3) == [(2, 5)]
  expect family_in(registry, 2, 5) == [(1, 4)]
}

test "if only one parent can be linked, it's the father" {
  // His ages need the death to be later in its year than the wedding, and hers need it earlier.
  married = wedding(father: named("Piet", age: 50), mother: named("Anna", age: 50))
  (father, mother) = (named("Piet", age: 86), named("Anna", age: 76))
  expect family_in(books([married, burial(father: father, mother: mother)]), 0, 4)
    == [(1, 5), (3, 7)]
  expect family_in(books([married, burial(mother: mother)]), 0, 4) == [(1, 5), (2, 6), (3, 7)]
}

test "a mother is left if the father's link would bring her births too close" {
  // With the fathers linked, Kees was born in January.
  entries = [
    wedding(),
    burial(),
    death("1819-03-20", named("Piet")),
    birth("1820", "Kees", father: named("Piet"), mother: named("Anna")),
    birth("1820-05-01", "Maria", mother: named("Anna")),
  ]

  links = [link(5, 10), link(6, 11), link(2, 13)]
  expect family_in(books(entries, links), 0, 4) == [(1, 5), (2, 6), (3, 7)]
  expect family_in(books(entries, links + [link(1, 8)]), 0, 4) == [(1, 5), (3, 7)]
}
