// Finds the relatives whom "Same, with family" links along with a pair.
import ../rules/answers { Answer }
import ../rules/registry { Registry }
import ./catalog { Catalog, Pair, Relation }
import ./evidence
import ./people { Relative }
import ./survey { Survey }

// The father, mother or partner whom each of a pair's two entries names for them.
pub data Namesakes { key relation: Relation, pair: Pair }

const linking_order: List<Relation> = [:father, :mother, :partner]

// Those whose names agree and who can be linked after the pair, in the order of their links.
pub fn family_of(
  pair: Pair,
  registry: Registry,
  catalog: Catalog,
  survey: Survey,
) -> List<Namesakes> {
  if not survey.can_answer(registry, pair, :same) { return [] }
  named = linking_order
    .filter_map(relation => namesakes(pair, relation, catalog, survey))
    .filter(it => survey.can_answer(registry, it.pair, :same) and not survey.is_unsure(it.pair))

  // Links that are each possible may not be together, but they nearly always are.
  if named.is_empty() or can_link(pair, named, registry, survey) { return named }
  var family = List<Namesakes>()
  for next in named {
    family.push(next)
    if not can_link(pair, family, registry, survey) { _ = family.pop() }
  }

  family
}

// The answers that link a pair and then this family.
pub fn links_of(pair: Pair, family: [Namesakes]) -> List<Answer> {
  ([pair] + family.map(it => it.pair)).map(it => Answer { a: it.a, b: it.b, verdict: :same })
}

fn namesakes(pair: Pair, relation: Relation, catalog: Catalog, survey: Survey) -> Namesakes? {
  (a, mine) = try named_for(pair.a, relation, catalog, survey)
  (b, theirs) = try named_for(pair.b, relation, catalog, survey)
  if evidence.compare(survey.obstacles, mine, theirs) != :alike { return none }
  Namesakes { relation, pair: Pair { a, b } }
}

// Where a mention's own entry names this relative, and the relative as the comparison has them.
fn named_for(
  mention: Int,
  relation: Relation,
  catalog: Catalog,
  survey: Survey,
) -> (Int, Relative)? {
  kin = try catalog.cards[mention].kin.first_where(it => it.relation == relation)
  id = survey.people.at(kin.mention).id
  relatives = survey.people.at(mention).relatives
  relative = relatives.first_where(it => it.relation == relation and it.person == id)
    else panic("a person has all the relatives that their entries name")
  (kin.mention, relative)
}

// The registry is the judge, but it can take seconds to refuse links that miss by a day. The quick
// check spares it those.
fn can_link(pair: Pair, family: [Namesakes], registry: Registry, survey: Survey) -> Bool {
  links = links_of(pair, family)
  if not survey.obstacles.leave_days_for(registry, links.map(Pair.of)) { return false }
  var tried = copy registry
  tried.give_together(links)
}
