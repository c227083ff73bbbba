import ./samples { birth, death, late, marriage, named }

fn subject_of(entry: Entry) -> Mention { mentions_of([entry])[0] }

fn clash_of(a: Entry, b: Entry) -> Clash? {
  clash(subject_of(a), Mention { ..subject_of(b), entry: 1 })
}

test "each mention points to the child and the spouse in its own entry" {
  wedding = Entry {
    ..marriage("1850", named("Jan"), named("Anna")),
    mother: named("Maria"),
    spouse_father: named("Piet"),
  }

  mentions = mentions_of([birth("1825", "Jan", father: named("Dirk")), wedding])
  expect mentions.map(it => it.named.name) == ["Jan", "Dirk", "Jan", "Maria", "Anna", "Piet"]
  expect mentions.map(it => it.child) == [none, 0, none, 2, none, 4]
  expect mentions.map(it => it.spouse) == [none, none, 4, none, 2, none]
  expect mentions.map(it => it.sex) == [none, :male, :male, :female, :female, :male]
}

test "a stated age is trusted less as it grows" {
  expect subject_of(death("1850", named("Jan", age: 4))).birth_days().to_years().in_words()
    == "1845–1846"
  expect subject_of(death("1850", named("Jan", age: 5))).birth_days().to_years().in_words()
    == "1843–1846"
  expect subject_of(death("1850", named("Jan", age: 19))).birth_days().to_years().in_words()
    == "1829–1832"
  expect subject_of(death("1850", named("Jan", age: 20))).birth_days().to_years().in_words()
    == "1827–1832"
  expect subject_of(birth("1850", "Jan")).birth_days().to_years().in_words() == "1850"
}

test "nobody is born twice or dies twice" {
  expect clash_of(birth("1825", "Jan"), birth("1825", "Jan")) == :two_births
  expect clash_of(death("1825", named("Jan")), death("1825", named("Jan"))) == :two_deaths
}

test "a wedding may be on the day of a death, but not after it" {
  wedding = marriage("1850-06-10", named("Jan"), named("Anna"))
  expect clash_of(wedding, death("1850-06-09", named("Jan"))) == :after_death
  expect clash_of(death("1850-05", named("Jan")), wedding) == :after_death
  expect clash_of(wedding, death("1850-06-10", named("Jan"))) is none
  expect clash_of(wedding, death("1850", named("Jan"))) is none
}

test "a father may die before his child is born, but a mother can't" {
  mentions = mentions_of([
    birth("1850-11-01", "Jan", father: named("Dirk"), mother: named("Anna")),
    death("1850-01-01", named("Kim")),
    death("1849-12-31", named("Kim")),
  ])

  expect clash(mentions[1], mentions[3]) is none
  expect clash(mentions[1], mentions[4]) == :after_death
  expect clash(mentions[2], mentions[3]) == :after_death
}

test "someone who's called late can't turn up afterward, but may still be named as a parent" {
  mentions = mentions_of([
    Entry { ..death("1850", named("Jan")), father: late("Dirk") },
    marriage("1851", named("Dirk"), named("Anna")),
    Entry { ..death("1860", named("Piet")), father: named("Dirk") },
  ])

  expect clash(mentions[1], mentions[2]) == :after_death
  expect clash(mentions[1], mentions[5]) is none
  expect clash(mentions[1], mentions[3]) == :sexes
  expect clash(mentions[4], mentions[5]) == :same_entry
}
