import ../rules/entries { Entry }
import ../rules/registry { Registry }
import ../rules/samples { birth, death, marriage, named }
import ./helpers { catalog_of }

fn catalog_for(entries: [Entry]) -> Catalog {
  catalog_of(Registry.of(entries) else panic("those are possible"))
}

fn leads_of(entries: [Entry]) -> List<(Int, Int)> {
  catalog_for(entries).leads.map(pair => (pair.a, pair.b))
}

test "a card lists the relatives in its entry" {
  wedding = Entry {
    ..marriage("1850", named("Jan"), named("Anna")),
    father: named("Dirk"),
    mother: named("Maria"),
    spouse_mother: named("Grietje"),
  }

  cards = catalog_for([wedding]).cards
  expect cards.map(card => card.kin.map(kin => "{kin.relation.name} {kin.mention}").join(", ")) == [
    "partner 3, father 1, mother 2",
    "child 0, partner 2",
    "child 0, partner 1",
    "partner 0, mother 4",
    "child 3",
  ]
}

test "a name alone is no lead, but a name and an age are" {
  expect leads_of([birth("1820", "Jan Smit"), death("1880", named("Jan Smit"))]).is_empty()
  expect leads_of([birth("1820", "Jan Smit"), death("1880", named("Jan Smit", age: 40))]).is_empty()
  expect leads_of([birth("1820", "Jan Smit"), death("1880", named("Jan Smid", age: 61))])
    == [(0, 1)]
}

test "the parents of two children are leads, and another mother outweighs an age" {
  (dirk, anna) = (named("Dirk"), named("Anna"))
  first = birth("1820", "Jan", father: dirk, mother: anna)
  expect leads_of([first, birth("1822", "Piet", father: dirk, mother: anna)]) == [(1, 4), (2, 5)]
  expect leads_of([first, Entry { ..death("1880", named("Jan", age: 60)), mother: named("Maria") }])
    .is_empty()
}

test "either of a couple may be unknown, but a child who's called N.N. still counts by that" {
  for (groom, bride) in [("N.N.", "Anna"), ("Jan", "N.N.")] {
    wedding = marriage("1850", named(groom), named(bride))

    // Only the unknown spouses' own pair is left.
    expect leads_of([wedding, wedding]) == [if groom == "N.N." { (0, 2) } else { (1, 3) }]
  }

  stillborn = birth("1850", "N.N.", father: named("Dirk"))
  expect leads_of([stillborn, stillborn]).has((1, 3))
}
