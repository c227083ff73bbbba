// How things stand: who the people are, which pairs are still to be asked about, and which have
// been ruled out.
import ../rules/answers { Verdict }
import ../rules/registry { Registry }
import ./catalog { Catalog, Pair }
import ./evidence
import ./obstacles { Obstacle, Obstacles }
import ./people { People, Person, Relative }

// Whether two people are one. `pair` has a mention of each, with the earlier first.
// `shared` is a relative whom they're known to have in common, which is why it's suggested.
pub data Question { pair: Pair, score: Int, shared: Relative? }

pub data RuledOut { pair: Pair, obstacle: Obstacle }

// A pair of people is in one of the three lists at most. `open` has the likeliest first.
// `undecided` counts the questions that are open or unsure, under the id of each of their people.
pub data Survey {
  people: People,
  obstacles: Obstacles,
  undecided: List<Int>,
  open: List<Question> = [],
  unsure: List<Question> = [],
  ruled_out: List<RuledOut> = [],
}

pub fn Survey.of(registry: Registry, catalog: Catalog) -> Survey {
  people = People.of(registry, catalog)
  undecided = List.filled(registry.mentions.size, 0)
  var survey = Survey { obstacles: Obstacles.of(registry, people), people, undecided }
  answered = registry.answers.map(Pair.of)
  doubts = registry.answers.filter(answer => answer.verdict == :unsure)
  doubted = Set.of(doubts.map(answer => survey.people.ids(Pair.of(answer))))

  var seen = Set<(Int, Int)>()
  for lead in answered + suggestions(survey.people) + catalog.leads {
    ids = survey.people.ids(lead)
    if ids.0 == ids.1 or seen.has(ids) { continue }
    seen.add(ids)
    pair = in_order(registry, lead)
    if survey.obstacle(registry, pair) is some(obstacle) {
      survey.ruled_out.push(RuledOut { pair, obstacle })
    } else {
      question = survey.question(catalog, pair)
      if doubted.has(ids) { survey.unsure.push(question) } else { survey.open.push(question) }
      survey.undecided[ids.0] += 1
      survey.undecided[ids.1] += 1
    }
  }

  survey.open.sort_by(question => -question.score)
  survey
}

pub fn Survey.obstacle(self, registry: Registry, pair: Pair) -> Obstacle? {
  @obstacles.between(registry, @people, pair)
}

pub fn Survey.is_unsure(self, pair: Pair) -> Bool {
  @unsure.any(question => @people.ids(question.pair) == @people.ids(pair))
}

// The questions about this person that are still waiting, or were set aside. This goes through the
// whole queue, so take their number from `undecided`.
pub fn Survey.questions_about(self, person: Person) -> List<Question> {
  (@unsure + @open).filter(question => {
    (one, other) = @people.ids(question.pair)
    one == person.id or other == person.id
  })
}

// Whether this answer is possible, and would say something new.
pub fn Survey.can_answer(self, registry: Registry, pair: Pair, verdict: Verdict) -> Bool {
  if @people.are_one(pair) { return false }
  obstacle = @obstacle(registry, pair)
  match verdict {
    :same => obstacle is none
    :different => obstacle is not some(:judged_different(_))
    :unsure => obstacle is none and not @is_unsure(pair)
  }
}

pub fn Survey.question(self, catalog: Catalog, pair: Pair) -> Question {
  one = @people.at(pair.a)
  other = @people.at(pair.b)
  score = evidence.score(catalog, @obstacles, one, other)
  Question { pair, score, shared: shared_relative(one, other) }
}

// The pairs that links have brought to light. Once someone's records are joined, the fathers that
// they name should be one man, whatever he's called. Two partners or children of one name may be
// too.
fn suggestions(people: People) -> List<Pair> {
  var pairs = List<Pair>()
  for person in people.all() {
    for at, later in person.relatives {
      for earlier in person.relatives[..at] {
        if earlier.relation != later.relation { continue }
        if earlier.relation.is_parent() or earlier.compared_by.is_like(later.compared_by) {
          pairs.push(Pair { a: earlier.mention, b: later.mention })
        }
      }
    }
  }

  pairs
}

// The relative in common who says the most: a child, or else a partner, or else a parent.
fn shared_relative(one: Person, other: Person) -> Relative? {
  one.relatives
    .filter(mine => other.related(mine.relation).has(mine.person))
    .max_by(relative => Int(relative.relation))
}

pub fn in_order(registry: Registry, pair: Pair) -> Pair {
  (a, b) = (registry.mentions[pair.a].date, registry.mentions[pair.b].date)
  if a.first_day() <= b.first_day() { pair } else { Pair { a: pair.b, b: pair.a } }
}
