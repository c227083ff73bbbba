test "spellings of one name are alike" {
  for (a, b) in [
    ("Jan Visser", "Johannes Visscher"),
    ("Kornelis Smit", "Cornelis Smidt"),
    ("Anna Smid", "ANNE SMITH"),
    ("Petrus van Dijk", "Pieter Dyck"),
    ("Élisabeth Roy", "Elizabeth  Anna Roy"),
  ] {
    expect key(a) == key(b)
  }
}

test "other names are not" {
  for (a, b) in [
    ("Jan Visser", "Jan Smit"),
    ("Anna Bakker", "Anna Dekker"),
    ("Cornelis Smit", "Cornelia Smit"),
    ("Johannes Smit", "Johanna Smit"),
    ("Иван Петров", "Пётр Петров"),
  ] {
    expect key(a) != key(b)
  }
}

test "only three whole words stand for an unknown name" {
  expect ["unknown", "UnKnown", "N.N.", "n.n.", "NN", "nn"].all(name => is_unknown(name))
  expect not ["N.", "Ann", "N.N. Smit", "Unknown soldier"].any(name => is_unknown(name))
}
