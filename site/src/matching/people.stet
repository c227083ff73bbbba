// Gathers the linked mentions into people, each with a name, dates and relatives.
import ../rules/entries { Sex }
import ../rules/lives { allows }
import ../rules/possible { earliest }
import ../rules/registry { Registry }
import ../rules/spans { Span }
import ./catalog { Catalog, Pair, Relation }
import ./chronology { are_one_person, in_order_of_life, reads_as_a_life }
import ./naming { Naming }

// What a history calls a relative. A co-parent is a partner whom no entry names as their spouse.
pub table Tie | title: Str {
  father      | "Father"
  mother      | "Mother"
  spouse      | "Spouse"
  co_parent   | "Had a child with"
  child       | "Child"
}

// `mention` is where they're first named as this relative.
pub data Relative {
  relation: Relation,
  tie: Tie,
  person: Int,
  mention: Int,
  compared_by: Frozen<Naming>,
}

// `name` is the spelling that they're shown by, and `mentions` are in the order of their life.
pub data Person {
  key id: Int,
  name: Text,
  sex: Sex?,
  born: Span,
  died: Span,
  mentions: List<Int>,
  relatives: List<Relative>,
}

pub type People { by_id: Map<Int, Person>, person_of: List<Int> }

pub fn People.of(registry: Registry, catalog: Catalog) -> People {
  claim result.person_of == registry.lives.person_of
  claim every id, person in result.by_id { person.id == id and is_as_registered(person, registry) }
  claim every _, person in result.by_id { reads_as_a_life(person.mentions, registry.mentions) }
  claim every _, person in result.by_id { has_only_recorded_spouses(person, registry) }

  // Each name leads to a person who lists it, and who has the years that the registry gives it.
  claim every mention, id in registry.lives.person_of {
    if not registry.is_withdrawn(mention) {
      result.by_id.get(id) is some(person)
        and person.mentions.has(mention)
        and person.born == registry.born(mention)
        and person.died == registry.died(mention)
    }
  }

  // A withdrawn entry's names are in nobody.
  claim every _, person in result.by_id {
    every mention in person.mentions { not registry.is_withdrawn(mention) }
  }

  groups = groups_of(registry)
  compared = compared_names_of(groups, catalog)
  var by_id = Map<Int, Person>()
  for id, group in groups {
    invariant every done, mentions in groups {
      _rest.has(done)
        or (by_id.get(done) is some(person) and is_permutation(person.mentions, mentions))
    }

    by_id[id] = Person.of(id, group, registry, catalog, compared)
  }

  prove every mention, id in registry.lives.person_of {
    0 <= id <= mention
      and registry.born(id) == registry.born(mention)
      and registry.died(id) == registry.died(mention)
  } by {
    has_persons_years(registry, mention)
  }

  People { by_id, person_of: registry.lives.person_of }
}

// A person's first mention stands for the rest.
proof fn has_persons_years(registry: Registry, mention: Int) {
  require 0 <= mention < registry.lives.person_of.size

  spec id = registry.lives.person_of[mention]
  claim 0 <= id <= mention and registry.lives.spans[2 * id] == registry.lives.spans[2 * mention]
  claim registry.lives.spans[2 * id + 1] == registry.lives.spans[2 * mention + 1]

  prove allows(registry.lives, registry.lives.person_of, earliest(registry.lives.spans))
}

// They have the registry's years, and nobody else's mentions.
spec fn is_as_registered(person: Person, registry: Registry) -> Bool {
  who = registry.lives.person_of
  0 <= person.id < who.size
    and person.born == registry.born(person.id)
    and person.died == registry.died(person.id)
    and every mention in person.mentions { 0 <= mention < who.size and who[mention] == person.id }
}

// Nobody is called their spouse unless one of their entries names the two as a couple.
spec fn has_only_recorded_spouses(person: Person, registry: Registry) -> Bool {
  who = registry.lives.person_of
  every relative in person.relatives {
    if relative.tie == :spouse {
      any i in person.mentions {
        registry.mentions.get(i)?.spouse is some(spouse) and who.get(spouse) == relative.person
      }
    }
  }
}

fn groups_of(registry: Registry) -> Map<Int, List<Int>> {
  spec who = registry.lives.person_of
  claim every mention, id in who {
    registry.is_withdrawn(mention) or (result.get(id) is some(group) and group.has(mention))
  }

  claim every id, group in result {
    every mention in group {
      0 <= mention < who.size and who[mention] == id and not registry.is_withdrawn(mention)
    }
  }

  var groups = Map<Int, List<Int>>()
  for mention, id in registry.lives.person_of {
    if not registry.is_withdrawn(mention) { groups.get_or_insert(id, []).push(mention) }
  }

  groups
}

// The names that each person is compared by, under their id.
type ComparedNames = Map<Int, Frozen<Naming>>

fn compared_names_of(groups: Map<Int, List<Int>>, catalog: Catalog) -> ComparedNames {
  var compared = ComparedNames()
  for id, group in groups { compared[id] = catalog.namings.for_comparing(group) }

  compared
}

fn Person.of(
  id: Int,
  group: [Int],
  registry: Registry,
  catalog: Catalog,
  compared: ComparedNames,
) -> Person {
  proved require are_one_person(group, registry.lives.person_of)
  claim result.id == id and is_permutation(result.mentions, group)
  claim reads_as_a_life(result.mentions, registry.mentions)
  claim has_only_recorded_spouses(result, registry)
  claim 0 <= id < registry.mentions.size
    and result.born == registry.born(id)
    and result.died == registry.died(id)

  mentions = in_order_of_life(group, registry)
  Person {
    id,
    name: naming.for_showing(mentions.map(i => registry.mentions[i].named.name)),
    sex: mentions.filter_map(i => registry.mentions[i].sex).first(),
    born: registry.born(id),
    died: registry.died(id),
    relatives: relatives_of(mentions, registry, catalog, compared),
    mentions,
  }
}

// The person whom a mention is of. A person's id is one of their mentions, so that finds them too.
pub fn People.at(self, mention: Int) -> read Person { @by_id[@person_of[mention]] }

// The ids of a pair's people, in an order that doesn't depend on the pair's.
pub fn People.ids(self, pair: Pair) -> (Int, Int) {
  (one, other) = (@person_of[pair.a], @person_of[pair.b])
  (min(one, other), max(one, other))
}

pub fn People.are_one(self, pair: Pair) -> Bool { @person_of[pair.a] == @person_of[pair.b] }
pub fn People.count(self) -> Int { @by_id.size }
pub fn People.name_count(self) -> Int { @person_of.count(id => @by_id.has(id)) }
pub fn People.all(self) -> List<Person> { @by_id.values() }

// Whether there's such a mention, in an entry that isn't withdrawn.
pub fn People.has(self, mention: Int) -> Bool {
  @by_id.has(@person_of.get(mention) else return false)
}

// Relatives who haven't been linked yet often share a name, which is then given once.
pub fn People.names(self, ids: [Int]) -> Text {
  var names = List<Text>()
  for id in ids {
    if not names.has(@at(id).name) { names.push(@at(id).name) }
  }

  names.join(", ")
}

fn relatives_of(
  mentions: [Int],
  registry: Registry,
  catalog: Catalog,
  compared: ComparedNames,
) -> List<Relative> {
  var relatives = List<Relative>()
  for mention in mentions {
    for kin in catalog.cards[mention].kin {
      person = registry.person_of(kin.mention)
      if relatives.any(it => it.relation == kin.relation and it.person == person) { continue }
      compared_by = compared[person]
      tie = tie_for(kin.relation, is_married(mentions, person, registry))
      relatives.push(Relative {
        relation: kin.relation,
        tie,
        person,
        mention: kin.mention,
        compared_by,
      })
    }
  }

  relatives
}

fn is_married(mentions: [Int], person: Int, registry: Registry) -> Bool {
  mentions.any(
    i => registry.mentions[i].spouse is some(spouse) and registry.person_of(spouse) == person
  )
}

table tie_for(relation: Relation, are_married: Bool) -> Tie {
  :father  | _     => :father
  :mother  | _     => :mother
  :partner | true  => :spouse
  :partner | false => :co_parent
  :child   | _     => :child
}

// The ids of their fathers, mothers, partners or children. Until the parents in all of someone's
// entries have been linked, they have several of each.
pub fn Person.related(self, relation: Relation) -> List<Int> {
  @relatives.filter(it => it.relation == relation).map(it => it.person)
}

pub fn Person.tied(self, tie: Tie) -> List<Int> {
  @relatives.filter(it => it.tie == tie).map(it => it.person)
}

pub fn People.is_ancestor(self, elder: Int, descendant: Int) -> Bool {
  var due: List<Int> = [descendant], seen = Set<Int>()
  while due.pop() is some(id) {
    for relative in @at(id).relatives {
      if not relative.relation.is_parent() or seen.has(relative.person) { continue }
      if relative.person == elder { return true }
      seen.add(relative.person)
      due.push(relative.person)
    }
  }

  false
}
