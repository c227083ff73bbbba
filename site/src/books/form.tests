import ../rules/samples { birth, late, marriage, named }
import ./westerveen

// The groom's name is first, then his father's, and then the bride's.
fn wedding() -> Entry {
  Entry {
    ..marriage("1845-05-01", named("Jan Smit", age: 25), named("Eva Kok")),
    father: late("Piet"),
  }
}

fn typed(change: fn(edit Form), written: Entry = wedding()) -> Correction fails Mistake {
  var form = Form { ..Form.of(written, none), reason: " Misread " }
  change(edit form)
  form.read(written)
}

fn refusal(change: fn(edit Form), written: Entry = wedding()) -> Text {
  _ = typed(change, written: written) catch mistake { return mistake.message }
  "It was accepted."
}

test "each field lands in the entry, and comes back when the correction is opened again" {
  correction = typed(form => {
    (form.date, form.sex) = (" 1846 ", none)
    (form.names[0].name, form.names[0].age) = (" Jan Smid ", "")
    form.names[1].is_late = false
    form.names[2].age = "22"
  })

  mended = marriage("1846", named("Jan Smid"), named("Eva Kok", age: 22))
  expect correction == Correction {
    entry: Entry { ..mended, page: "45", sex: none, father: named("Piet") },
    reason: "Misread",
  }

  expect Form.of(wedding(), correction).read(wedding()) == correction
}

test "“late” that's typed before a name is read as in a sheet, ticked or not" (is_late: Bool) {
  correction =
    typed(form => (form.names[1].name, form.names[1].is_late) = ("The late Kees", is_late))
  expect correction.entry.father == late("Kees")
}

test "a correction is held to a sheet's checks" {
  expect refusal(form => form.date = "").contains("isn't a date")
  expect refusal(form => form.names[0].age = "-1").contains("“-1” isn't a whole number")
  expect refusal(form => form.names[0].name = "late Jan").contains("can be “late”")
  expect refusal(form => form.names[0].age = "4", written: birth("1800", "Kim"))
    == "A newborn has no age."
}

test "no name can be blanked, even one that a sheet could leave out" {
  expect refusal(form => form.names[1].name = "\u{a0}")
    == "Groom's father's name is blank. No name can be removed."
}

test "a form that's left as it was opened changes nothing" {
  for written in westerveen.books().entries {
    expect refusal(form => form.date += " ", written: written).contains("has to differ")
  }
}

test "an older entry's ages are checked and used once it's corrected" {
  doubted = Entry { ..wedding(), subject: named("Jan", age: 5), are_ages_doubted: true }
  expect refusal(_ => {}, written: doubted).contains("has to differ")
  expect refusal(form => form.date = "1846", written: doubted).contains("at these ages")
  expect not typed(form => form.names[0].age = "25", written: doubted).entry.are_ages_doubted
}
