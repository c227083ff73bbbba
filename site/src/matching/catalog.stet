// A card index of the mentions, with the pairs that look like one person. It only has to be made
// again when the entries or their amendments change, or the real names of an unknown relative do.
import ../rules/amendments { Reason }
import ../rules/answers { Answer }
import ../rules/mentions { Mention }
import ../rules/spans { Span }
import ./naming { Naming, Namings }

// How relatives are sorted to be compared. A partner is a spouse, or the other parent of a child.
pub table Relation | title: Str {
  father           | "Father"
  mother           | "Mother"
  partner          | "Spouse or co-parent"
  child            | "Child"
}

pub fn Relation.is_parent(self) -> Bool { self is :father | :mother }

// A relative who's named in the same entry.
pub data Kin { relation: Relation, mention: Int }

// `born` has the years that the mention allows by itself.
pub data Card { born: Span, kin: List<Kin> = [] }

// Two mentions.
pub data Pair { a: Int, b: Int }

pub fn Pair.of(answer: Answer) -> Pair { Pair { a: answer.a, b: answer.b } }

// `leads` are the pairs that are worth a question, with the best first.
pub data Catalog { cards: List<Card>, namings: Namings, leads: List<Pair> }

pub fn Catalog.of(
  mentions: [Mention],
  namings: Namings,
  withdrawals: Map<Size, Reason>,
) -> Catalog {
  cards = cards_of(mentions)
  var namesakes = Map<Int, List<Int>>(), leads = List<(Int, Pair)>()
  for b, naming in namings.for_choosing {
    if withdrawals.has(mentions[b].entry) { continue }
    for key in naming.keys {
      edit earlier = namesakes.get_or_insert(key, [])
      for a in earlier {
        weight = promise(mentions, cards, namings.for_choosing, a, b)
        if weight > 0 { leads.push((-weight, Pair { a, b })) }
      }

      earlier.push(b)
    }
  }

  leads.sort_by(lead => lead.0)
  Catalog { cards, namings, leads: leads.map(lead => lead.1) }
}

fn cards_of(mentions: [Mention]) -> List<Card> {
  var cards = mentions.map(mention => Card { born: mention.birth_days().to_years() })
  for i, mention in mentions {
    if mention.spouse is some(spouse) {
      cards[i].kin.push(Kin { relation: :partner, mention: spouse })
    }

    child = mention.child else continue
    relation: Relation = if mention.sex == :female { :mother } else { :father }
    cards[i].kin.push(Kin { relation: :child, mention: child })
    cards[child].kin.push(Kin { relation, mention: i })
    if mention.partner is some(partner) {
      cards[i].kin.push(Kin { relation: :partner, mention: partner })
    }
  }

  cards
}

// A range that comes from a birth or a stated age, and so says something.
pub fn is_narrow(span: Span) -> Bool { span.width() <= 6 }

// How much two namesakes have in common besides their name, less what they don't. With so few
// names to go round, the name alone is no reason to ask.
fn promise(mentions: [Mention], cards: [Card], called: [Frozen<Naming>], a: Int, b: Int) -> Int {
  if mentions[a].entry == mentions[b].entry { return 0 }
  (born_a, born_b) = (cards[a].born, cards[b].born)
  are_of_an_age = is_narrow(born_a) and is_narrow(born_b) and not born_a.overlap(born_b).is_empty()

  var weight = if are_of_an_age { 2 } else { 0 }
  for mine in cards[a].kin {
    for theirs in cards[b].kin {
      if mine.relation != theirs.relation { continue }
      one = called[mine.mention]
      other = called[theirs.mention]
      if one.is_blank() or other.is_blank() { continue }
      weight += worth(mine.relation, one.is_like(other))
    }
  }

  weight
}

// People have one father and one mother, but may marry again and have many children.
table worth(relation: Relation, are_alike: Bool) -> Int {
  :father or :mother | true  => 2
  :father or :mother | false => -3
  :partner           | true  => 3
  :partner           | false => -1
  :child             | true  => 1
  :child             | false => 0
}
