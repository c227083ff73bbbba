import ../rules/entries { Kind, Sex }
import ../rules/samples { birth, late, marriage, named }

test "each change is given as written and as corrected, and nothing else is" {
  written = Entry {
    ..marriage("1845-05", named("Jan Kok", age: 25), named("Eva Kok")),
    father: late("Jan Kok"),
    mother: named("Anna Bos"),
    spouse_mother: named("Anna Bos"),
  }

  corrected = Entry {
    ..marriage("1846-05-01", named("Jan Smit"), named("Eva Kok", age: 22)),
    father: named("Jan Kok"),
    mother: named("Anna Bos"),
    spouse_mother: late("Anna Bos"),
  }

  expect between(written, corrected) == [
    "Date: written as May 1845, corrected to 1 May 1846.",
    "Groom's name: written as “Jan Kok”, corrected to “Jan Smit”.",
    "Groom's age: written as 25, corrected to blank.",
    "Groom's father: written as late, corrected to not late.",
    "Bride's age: written as blank, corrected to 22.",
    "Bride's mother: written as not late, corrected to late.",
  ]

  child = birth("1800", "Kim")
  expect between(child, Entry { ..child, sex: :female })
    == ["Child's sex: written as blank, corrected to female."]
}

test "no two people in an entry have one title" (kind: Kind, sex: Sex?) {
  entry = Entry { ..birth("1800", "Kim"), kind, sex }
  expect Set.of(Role.all.map(role => whose(entry, role))).size == Role.all.size
}
