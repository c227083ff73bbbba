// Says why two people can't be linked. The registry is the judge of that, but it starts from
// nothing each time and gives no reasons. This follows only what a link would change, so it's quick
// enough to try on every pair after every answer. The tests check that the two agree.
import ../rules/answers { Answer }
import ../rules/births { are_too_close }
import ../rules/lives { birth_of, day_of, death_of, entry_gaps, family_gaps }
import ../rules/mentions { Clash, clash }
import ../rules/registry { Registry }
import ../rules/spans { Gap, Span }
import ./catalog { Pair }
import ./people { People, Person }

pub type Obstacle =
  | judged_different(Answer)
  | clash(Clash, Int, Int)  // These are the two mentions that clash.
  | own_ancestor(elder: Int, descendant: Int)
  | birth_years(Span, Span)
  | death_years(Span, Span)
  | birth_days(by: Int, not_before: Int)  // The years meet, but the days in them don't.
  | death_days(by: Int, not_before: Int)
  | close_births(mother: Int, first: Int, second: Int)  // Each is a mention.
  | relatives_years
  | no_day(mention: Int)                // No day would suit everyone in this mention's entry.
  | own_parent(partner: Int, kin: Int)  // Their partner is also their parent or child.

// `gaps_at` lists the gaps that touch each day, and `judged` has the answers of "different" by the
// ids of their two people.
pub type Obstacles { gaps_at: List<List<Gap>>, judged: Map<(Int, Int), Answer> }

pub fn Obstacles.of(registry: Registry, people: People) -> Obstacles {
  var gaps_at = List.filled(registry.lives.spans.size, List<Gap>())
  gaps = entry_gaps(registry.mentions) + family_gaps(registry.mentions, registry.lives.person_of)
  for found in gaps {
    // A person's mentions all have the same days, so their first mention stands for them all.
    (earlier, later) = (own_day(registry, found.earlier), own_day(registry, found.later))
    if earlier == later { continue }
    gap = Gap { ..found, earlier, later }
    if gaps_at[earlier].has(gap) { continue }
    gaps_at[earlier].push(gap)
    gaps_at[later].push(gap)
  }

  var judged = Map<(Int, Int), Answer>()
  for answer in registry.answers {
    if answer.verdict == :different { judged[people.ids(Pair.of(answer))] = answer }
  }

  Obstacles { gaps_at, judged }
}

fn own_day(registry: Registry, day: Int) -> Int {
  if entry_at(registry, day) is none { 2 * registry.person_of(day / 2) + day % 2 } else { day }
}

// The entry whose day this is, or none if it's a day of birth or death.
fn entry_at(registry: Registry, day: Int) -> Size? {
  Size.of(day - day_of(0, registry.mentions.size))
}

pub fn Obstacles.are_judged_different(self, a: Int, b: Int) -> Bool {
  @judged.has((min(a, b), max(a, b)))
}

// Returns none if the people whom two mentions are of could be one, or already are.
pub fn Obstacles.between(self, registry: Registry, people: People, pair: Pair) -> Obstacle? {
  one = people.at(pair.a)
  other = people.at(pair.b)
  if one.id == other.id { return none }
  if @judged.get(people.ids(pair)) is some(answer) { return :judged_different(answer) }
  obstacle = clash_between(registry, one, other)
    else @in_dates(registry, people, one, other)
    else try own_parent(one, other)

  // The years alone keep people from being their own ancestors, but this is the plainer reason.
  if people.is_ancestor(one.id, other.id) { return :own_ancestor(one.id, other.id) }
  if people.is_ancestor(other.id, one.id) { return :own_ancestor(other.id, one.id) }
  obstacle
}

fn clash_between(registry: Registry, one: Person, other: Person) -> Obstacle? {
  var found = List<(Clash, Int, Int)>()
  for a in one.mentions {
    for b in other.mentions {
      if clash(registry.mentions[a], registry.mentions[b]) is some(kind) {
        found.push((kind, a, b))
      }
    }
  }

  // Clashes are declared with the plainest first.
  (kind, a, b) = try found.min_by(it => Int(it.0))
  :clash(kind, a, b)
}

// A link would bring that about if one's partner is the other's parent or child.
fn own_parent(one: Person, other: Person) -> Obstacle? {
  for mine in one.relatives {
    for theirs in other.relatives {
      if mine.person != theirs.person or mine.relation == theirs.relation { continue }
      if mine.relation == :partner { return :own_parent(mine.mention, theirs.mention) }
      if theirs.relation == :partner { return :own_parent(theirs.mention, mine.mention) }
    }
  }

  none
}

fn Obstacles.in_dates(
  self,
  registry: Registry,
  people: People,
  one: Person,
  other: Person,
) -> Obstacle? {
  if one.born.overlap(other.born).is_empty() { return :birth_years(one.born, other.born) }
  if one.died.overlap(other.died).is_empty() { return :death_years(one.died, other.died) }
  born = registry.birth_days(one.id).overlap(registry.birth_days(other.id))
  died = registry.death_days(one.id).overlap(registry.death_days(other.id))
  if born.is_empty() { return :birth_days(born.to, born.from) }
  if died.is_empty() { return :death_days(died.to, died.from) }

  link = same_days(one.id, other.id)
  trimmed = @trim_for(registry.lives.spans, link) else return @misfit(registry, link)
  close_births(registry, people, one, other, trimmed)
}

// What a link asks of two people's days.
fn same_days(one: Int, other: Int) -> [Gap; 2] {
  [
    Gap { earlier: birth_of(one), later: birth_of(other), least: 0, most: 0 },
    Gap { earlier: death_of(one), later: death_of(other), least: 0, most: 0 },
  ]
}

// Whether every birth, death and entry would still have a day, if all of these were linked.
pub fn Obstacles.leave_days_for(self, registry: Registry, pairs: [Pair]) -> Bool {
  gaps = pairs.flat_map(pair => same_days(registry.person_of(pair.a), registry.person_of(pair.b)))
  @trim_for(registry.lives.spans, gaps) is not none
}

// Why a link leaves a span empty. Unless the births and deaths do that by themselves, it's the
// first entry whose day can't be fitted in with them and with the entries before it.
fn Obstacles.misfit(self, registry: Registry, link: [Gap]) -> Obstacle {
  spans = registry.lives.spans
  count = registry.mentions.size
  if @trim_for(spans[..day_of(0, count)], link) is none { return :relatives_years }
  :no_day(registry.mentions.partition_point(mention => {
    @trim_for(spans[..day_of(mention.entry + 1, count)], link) is not none
  }))
}

// The spans that would change if these gaps were added, or none if one would be left empty. Days
// that come after these spans are left out of account.
fn Obstacles.trim_for(self, spans: [Span], added: [Gap]) -> Map<Int, Span>? {
  var trimmed = Map<Int, Span>(), due: List<Gap> = added
  while due.pop() is some(gap) {
    if max(gap.earlier, gap.later) >= spans.size { continue }
    earlier = trimmed.get(gap.earlier) else spans[gap.earlier]
    later = trimmed.get(gap.later) else spans[gap.later]
    now = gap.trim(earlier, later)
    for (day, was, span) in [(gap.earlier, earlier, now.0), (gap.later, later, now.1)] {
      if span == was { continue }
      if span.is_empty() { return none }
      trimmed[day] = span
      for touching in added {
        if day == touching.earlier or day == touching.later { due.push(touching) }
      }

      due.extend(@gaps_at[day])
    }
  }

  trimmed
}

// A link can only bring births too close for the two people themselves, or for the mother of
// someone whose birth it narrows.
fn close_births(
  registry: Registry,
  people: People,
  one: Person,
  other: Person,
  trimmed: Map<Int, Span>,
) -> Obstacle? {
  var families = List<(Int, List<Int>)>()
  if one.sex == :female or other.sex == :female {
    families.push((one.id, one.related(:child) + other.related(:child)))
  }

  for day, _ in trimmed {
    if entry_at(registry, day) is not none or day != birth_of(day / 2) { continue }
    for mother in people.at(day / 2).related(:mother) {
      families.push((mother, people.at(mother).related(:child)))
    }
  }

  for (mother, children) in families {
    born = children.map(child => trimmed.get(birth_of(child)) else registry.birth_days(child))
    for j in 0..children.size {
      for i in 0..j {
        if not are_too_close(born[i], born[j]) { continue }
        (first, second) = if born[i].from < born[j].from { (i, j) } else { (j, i) }
        joined = one.mentions + other.mentions
        return :close_births(
          mother,
          birth_mention(registry, people, children[first], joined),
          birth_mention(registry, people, children[second], joined),
        )
      }
    }
  }

  none
}

// The child's birth entry if they'd have one once `joined` are linked, or else their first mention.
fn birth_mention(registry: Registry, people: People, child: Int, joined: [Int]) -> Int {
  mentions: [Int] = if joined.has(child) { joined } else { people.at(child).mentions }
  mentions.first_where(it => registry.mentions[it].is_birth()) else child
}
