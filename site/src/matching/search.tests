import random
import ../rules/answers { Answer }
import ../rules/registry { Registry }
import ../rules/samples { birth, death, named }
import ./helpers { catalog_of }

const spellings: List<Text> = ["Jan Smit", "Jan Smits", "Ján Smit", "Hans Smit"]

// A hundred entries with these few names, of which some are linked.
fn crowd(seed: Int) -> Registry {
  var rng = random.new(seed)
  entries = List.filled_by(100, i => {
    (year, name) = ("{1800 + rng.below(60)}", spellings[rng.below(spellings.size)])
    if i % 2 == 0 { birth(year, name) } else { death(year, named(name)) }
  })

  var registry = Registry.of(entries) else panic("those are possible")
  for _ in 0..30 {
    _ = registry.give(Answer { a: rng.below(100), b: rng.below(100), verdict: :same })
  }

  registry
}

test "everyone else is found by the whole of any name that an entry gives them" (seed: u32) {
  registry = crowd(seed)
  people = People.of(registry, catalog_of(registry))
  for name in spellings {
    offered = others_named(name, people.at(0), registry, people)
    for i, mention in registry.mentions {
      id = registry.person_of(i)
      if mention.named.name == name { expect offered.has(id) == (id != 0) }
    }
  }
}

test "part of a name offers thirty people, with the nearest in age first" {
  registry = Registry.of(List.filled_by(40, i => birth("{1839 - i}", "Jan Smit")))
    else panic("those are possible")
  people = People.of(registry, catalog_of(registry))
  expect others_named("smi", people.at(39), registry, people) == List.filled_by(30, i => 38 - i)
}
