import ../books/westerveen
import ../rules/answers { Answer }
import ./helpers { catalog_of }

test "a person has their usual spelling, and each relative once" {
  // These are the skipper at his wedding, at two births and at his death.
  var registry = westerveen.registry()
  skipper = [0, 7, 21, 74]
  expect skipper.map(i => registry.mentions[i].named.name)
    == ["Jan Visser", "Jan Visser", "Johannes Visser", "Johannes Visser"]
  for b in skipper[1..] { expect registry.give(Answer { a: 0, b, verdict: :same }) }
  expect registry.give(Answer { a: 3, b: 8, verdict: :same })

  people = People.of(registry, catalog_of(registry))
  person = people.at(74)
  expect people.count() == registry.mentions.size - 4
  expect person.name == "Jan Visser" and person.mentions == skipper
  expect person.born.in_words() == "1782–1786" and person.died.in_words() == "1851"
  expect person.related(:partner) == [3, 22, 77] and person.related(:child) == [6, 20]
  expect person.tied(:spouse) == [3, 77] and person.tied(:co_parent) == [22]
  expect people.is_ancestor(1, 20) and not people.is_ancestor(20, 1)
}
