test "spellings of one name are alike" {
  for (a, b) in [
    ("Jan Visser", "Johannes Visscher"),
    ("Kornelis Smit", "Cornelis Smidt"),
    ("Anna Smid", "ANNE SMITH"),
    ("Petrus van Dijk", "Pieter Dyck"),
    ("Élisabeth Roy", "Elizabeth  Anna Roy"),
    ("Boer, Piet de", "Piet de Boer"),
    ("Piet Sm[i]t Sr.", "Piet Smit"),
    ("Smit, Sr., Piet", "Piet Smit JR"),
  ] {
    expect key(a) == key(b)
  }
}

test "other names are not" {
  for (a, b) in [
    ("Jan Visser", "Jan Smit"),
    ("Anna Bakker", "Anna Dekker"),
    ("Cornelis Smit", "Cornelia Smit"),
    ("Johannes Smit", "Johanna Smit"),
    ("Иван Петров", "Пётр Петров"),
    ("Piet Smit senior", "Piet Smit"),
    ("Piet Srb", "Piet B"),
  ] {
    expect key(a) != key(b)
  }
}

test "of all words, only three whole ones stand for an unknown name" {
  expect ["unknown", "UnKnown", "N.N.", "n.n.", "NN", "nn"].all(name => is_unknown(name))
  expect not ["N.", "Ann", "N.N. Smit", "Unknown soldier"].any(name => is_unknown(name))
}

test "a name with no letter of any alphabet is unknown, once what's ignored is left out" {
  expect ["?", "[...]", "—", "12", "Jr.", "[Unknown]", "N.N. (?)"].all(name => is_unknown(name))
  expect not ["Иван", "李", "É?", "? Kok", "Nn Sr. Kok"].any(name => is_unknown(name))
}
