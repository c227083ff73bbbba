// Weighs what two people have in common.
import ./catalog { Catalog, Relation, is_narrow }
import ./obstacles { Obstacles }
import ./people { Person, Relative }

// How two people's fathers, mothers, partners or children compare. The strongest comes first.
pub type Agreement =
  | linked   // They share one who's known to be the same person.
  | alike    // They have one of the same name.
  | apart    // Those of the same name have been judged different.
  | unlike   // Both have some, but none of the same name.
  | unknown  // One of them has none whose name is on record.

pub fn agreement(
  obstacles: Obstacles,
  one: Person,
  other: Person,
  relation: Relation,
) -> Agreement {
  var best = Agreement.unknown
  for mine in one.relatives {
    if mine.relation != relation { continue }
    for theirs in other.relatives {
      if theirs.relation != relation { continue }
      found = compare(obstacles, mine, theirs)
      if Int(found) < Int(best) { best = found }
    }
  }

  best
}

pub fn compare(obstacles: Obstacles, mine: Relative, theirs: Relative) -> Agreement {
  if mine.person == theirs.person { return :linked }
  if mine.compared_by.is_blank() or theirs.compared_by.is_blank() { return :unknown }
  if not mine.compared_by.is_like(theirs.compared_by) { return :unlike }
  if obstacles.are_judged_different(mine.person, theirs.person) { :apart } else { :alike }
}

// Nobody has two fathers or two mothers, so a shared child says the most, and so do parents who
// disagree.
table points(relation: Relation, agreement: Agreement) -> Int {
  _                  | :unknown          => 0
  :child             | :linked           => 8
  :child             | :alike            => 1
  :child             | :apart or :unlike => 0
  :partner           | :linked           => 6
  :partner           | :alike            => 3
  :partner           | :apart or :unlike => -1
  :father or :mother | :linked           => 4
  :father or :mother | :alike            => 2
  :father or :mother | :apart or :unlike => -4
}

// Higher means likelier to be one person. It only orders the queue, and never decides anything.
pub fn score(catalog: Catalog, obstacles: Obstacles, one: Person, other: Person) -> Int {
  family =
    Relation.all.sum(relation => points(relation, agreement(obstacles, one, other, relation)))
  age = if is_narrow(one.born) and is_narrow(other.born) { 2 } else { 0 }
  name = if catalog.namings.are_namesakes(one.mentions, other.mentions) { 0 } else { -4 }
  family + age + name
}

pub table Strength | title: Str {
  strong           | "Strong likeness"
  fair             | "Fair likeness"
  weak             | "Weak likeness"
}

pub fn Strength.of(score: Int) -> Strength {
  if score >= 6 { :strong } else if score >= 3 { :fair } else { :weak }
}
