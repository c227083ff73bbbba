fn entry_of(kind: Kind, sex: Sex?) -> Entry {
  subject = Named { name: "Kim Smit" }
  Entry { kind, book: "Book 3", page: "12v", date: Date { year: 1850 }, subject, sex }
}

test "a marriage calls its couple by their sex, whichever comes first" {
  wedding = entry_of(:marriage, :female)
  expect Role.all.map(role => wedding.title_of(role))
    == ["bride", "bride's father", "bride's mother", "groom", "groom's father", "groom's mother"]
  expect entry_of(:marriage, none).title_of(:spouse_mother) == "spouse's mother"
}

test "births and deaths have their own words" {
  expect entry_of(:birth, :male).title_of(:subject) == "child"
  expect entry_of(:birth, :male).title_of(:mother) == "mother"
  expect entry_of(:death, :male).title_of(:spouse) == "wife"
  expect entry_of(:death, :male).citation() == "Book 3, p. 12v"
}
