// A card index of the mentions, with the pairs that look like one person. It only has to be made
// again when the entries or their amendments change, or the real names of an unknown relative do.
import ../rules/amendments { Reason }
import ../rules/answers { Answer }
import ../rules/mentions { Mention }
import ../rules/registry { Registry }
import ../rules/spans { Span }
import ./names

// How relatives are sorted to be compared. A partner is a spouse, or the other parent of a child.
pub table Relation | title: Str {
  father           | "Father"
  mother           | "Mother"
  partner          | "Spouse or co-parent"
  child            | "Child"
}

pub fn Relation.is_parent(self) -> Bool { self is :father | :mother }

// A relative who's named in the same entry.
pub data Kin { relation: Relation, mention: Int }

// What a mention counts as being called. `keys` has a number for each name, which is equal for
// names that are alike. One that `is_blank` says nothing of anyone else's pairs.
pub data Naming { keys: List<Int>, is_blank: Bool }

pub fn Naming.is_like(self, other: Naming) -> Bool { @keys.any(key => other.keys.has(key)) }

// `is_named` means that the mention itself gives a real name, and `born` has the years that it
// allows by itself.
pub data Card { name: Frozen<Naming>, is_named: Bool, born: Span, kin: List<Kin> = [] }

// A father, a mother or a spouse whom the entry can't name.
fn is_unknown_relative(mention: Mention) -> Bool {
  (mention.role != :subject or mention.spouse is not none) and names.is_unknown(mention.named.name)
}

// The names that links have given to unknown relatives, by their mentions.
pub type RealNames = Map<Int, List<Text>>

pub fn real_names_in(registry: Registry) -> RealNames {
  var unknown = Map<Int, List<Int>>(), found = RealNames()
  for i, mention in registry.mentions {
    if is_unknown_relative(mention) { unknown.get_or_insert(registry.person_of(i), []).push(i) }
  }

  for i, mention in registry.mentions {
    linked = unknown.get(registry.person_of(i)) else continue
    if names.is_unknown(mention.named.name) { continue }
    for at in linked {
      edit real = found.get_or_insert(at, [])
      if not real.has(mention.named.name) { real.push(mention.named.name) }
    }
  }

  found
}

// Two mentions.
pub data Pair { a: Int, b: Int }

pub fn Pair.of(answer: Answer) -> Pair { Pair { a: answer.a, b: answer.b } }

// `leads` are the pairs that are worth a question, with the best first.
pub data Catalog { cards: List<Card>, leads: List<Pair> }

pub fn Catalog.of(
  mentions: [Mention],
  real_names: RealNames,
  withdrawals: Map<Size, Reason>,
) -> Catalog {
  cards = cards_of(mentions, real_names)
  var namesakes = Map<Int, List<Int>>(), leads = List<(Int, Pair)>()
  for b, card in cards {
    if withdrawals.has(mentions[b].entry) { continue }
    for key in card.name.keys {
      edit earlier = namesakes.get_or_insert(key, [])
      for a in earlier {
        weight = promise(mentions, cards, a, b)
        if weight > 0 { leads.push((-weight, Pair { a, b })) }
      }

      earlier.push(b)
    }
  }

  leads.sort_by(lead => lead.0)
  Catalog { cards, leads: leads.map(lead => lead.1) }
}

// What the person with these mentions counts as being called: every real name that they have, or
// failing that, what was written for want of one.
pub fn Catalog.naming_of(self, mentions: [Int]) -> Frozen<Naming> {
  if mentions is [only] { return @cards[only].name }
  named = mentions.filter(i => @cards[i].is_named)
  counted: [Int] = if named.is_empty() { mentions } else { named }
  keys = Set.of(counted.flat_map(i => @cards[i].name.keys)).keys()
  Frozen.of(Naming { keys, is_blank: counted.any(i => @cards[i].name.is_blank) })
}

fn cards_of(mentions: [Mention], real_names: RealNames) -> List<Card> {
  var numbers = Map<Text, Int>(), cards = List<Card>()
  for i, mention in mentions {
    var keys = List<Int>()
    for name in real_names.get(i) else [mention.named.name] {
      next = numbers.size
      keys.push(numbers.get_or_insert(names.key(name), next))
    }

    is_blank = is_unknown_relative(mention) and not real_names.has(i)
    is_named = not names.is_unknown(mention.named.name)
    born = mention.birth_days().to_years()
    cards.push(Card { name: Frozen.of(Naming { keys, is_blank }), is_named, born })
  }

  for i, mention in mentions {
    if mention.spouse is some(spouse) {
      cards[i].kin.push(Kin { relation: :partner, mention: spouse })
    }

    child = mention.child else continue
    relation: Relation = if mention.sex == :female { :mother } else { :father }
    cards[i].kin.push(Kin { relation: :child, mention: child })
    cards[child].kin.push(Kin { relation, mention: i })
    if mention.partner is some(partner) {
      cards[i].kin.push(Kin { relation: :partner, mention: partner })
    }
  }

  cards
}

// A range that comes from a birth or a stated age, and so says something.
pub fn is_narrow(span: Span) -> Bool { span.width() <= 6 }

// How much two namesakes have in common besides their name, less what they don't. With so few
// names to go round, the name alone is no reason to ask.
fn promise(mentions: [Mention], cards: [Card], a: Int, b: Int) -> Int {
  if mentions[a].entry == mentions[b].entry { return 0 }
  (born_a, born_b) = (cards[a].born, cards[b].born)
  are_of_an_age = is_narrow(born_a) and is_narrow(born_b) and not born_a.overlap(born_b).is_empty()

  var weight = if are_of_an_age { 2 } else { 0 }
  for mine in cards[a].kin {
    for theirs in cards[b].kin {
      if mine.relation != theirs.relation { continue }
      one = cards[mine.mention].name
      other = cards[theirs.mention].name
      if one.is_blank or other.is_blank { continue }
      weight += worth(mine.relation, one.is_like(other))
    }
  }

  weight
}

// People have one father and one mother, but may marry again and have many children.
table worth(relation: Relation, are_alike: Bool) -> Int {
  :father or :mother | true  => 2
  :father or :mother | false => -3
  :partner           | true  => 3
  :partner           | false => -1
  :child             | true  => 1
  :child             | false => 0
}
