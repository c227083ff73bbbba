import random { Rng }
import ../rules/answers { Answer }
import ../rules/entries { Entry, Named }
import ../rules/registry { Registry }
import ../rules/samples { birth, correction, death, marriage, named }
import ./helpers { survey_of }

fn someone(edit rng: Rng) -> Named {
  names: List<Text> = ["Piet", "Petrus", "Klaas", "Peer", "Kim", "Lou", "N.N.", "?"]
  named(names[rng.below(names.size)])
}

fn some_wedding(edit rng: Rng) -> Entry {
  wedding = marriage("{1820 + rng.below(10)}", someone(edit rng), someone(edit rng))
  Entry { ..wedding, father: someone(edit rng), mother: someone(edit rng) }
}

fn real_names(registry: Registry, person: Int) -> List<Text> {
  var found = List<Text>()
  for i, mention in registry.mentions {
    if registry.person_of(i) == person and mention.named.name is not "N.N." | "?" {
      found.push(mention.named.name.replace("Petrus", "Piet"))
    }
  }

  found
}

// This looks only at who is who, so the order of the entries and the links can't matter to it.
fn expected(registry: Registry, one: Int, other: Int) -> Agreement {
  if one == other { return :linked }
  (mine, theirs) = (real_names(registry, one), real_names(registry, other))
  if mine.is_empty() or theirs.is_empty() { return :unknown }
  if mine.any(name => theirs.has(name)) { :alike } else { :unlike }
}

test "two relatives agree just if they share a real name, after any links and corrections" (
  seed: u32,
) {
  set_time_limit(120s)
  var rng = random.new(seed)
  var registry =
    Registry.of(List.filled_by(6, _ => some_wedding(edit rng))) else panic("each is possible")
  count = registry.mentions.size
  for _ in 0..rng.below(24) {
    _ = registry.give(Answer { a: rng.below(count), b: rng.below(count), verdict: :same })
    if rng.chance(0.1) {
      _ = registry.correct(rng.below(6), correction(some_wedding(edit rng)))
    }
  }

  survey = survey_of(registry)
  relatives = survey.people.all().flat_map(person => person.relatives)
  for mine in relatives {
    for theirs in relatives {
      expect compare(survey.obstacles, mine, theirs)
        == expected(registry, mine.person, theirs.person)
    }
  }
}

test "a child who's called N.N. counts by that only until a link gives a real name" {
  // The children are mentions 0 and 2, and their fathers are 1 and 3.
  unnamed = birth("1820", "N.N.", father: named("Dirk"))
  entries = [unnamed, unnamed, death("1821", named("Jan")), death("1821", named("Piet"))]
  links = [Answer { a: 0, b: 4, verdict: :same }, Answer { a: 2, b: 5, verdict: :same }]
  for (given, found) in [(0, Agreement.alike), (2, :unlike)] {
    survey = survey_of(Registry.of(entries, links[..given]) else panic("those are possible"))
    expect agreement(survey.obstacles, survey.people.at(1), survey.people.at(3), :child) == found
  }
}
