// Tells the clerk why a pair is suggested or ruled out, citing the entries that it rests on.
import ../matching/catalog { Pair }
import ../matching/obstacles { Obstacle }
import ../matching/people { People, Relative }
import ../rules/dates { day_in_words }
import ../rules/mentions { Clash, outlives }
import ../rules/registry { Registry }

// Which appearance of a name this is, as in "groom's father, 1840".
pub fn part(registry: Registry, mention: Int) -> Text {
  entry = registry.entry_of(mention)
  role = registry.mentions[mention].role
  if registry.mentions[mention].is_birth() { return "born {entry.date.year}" }
  if registry.mentions[mention].is_death() { return "died {entry.date.year}" }
  "{entry.title_of(role)}, {entry.date.year}"
}

pub fn name_at(registry: Registry, mention: Int) -> Text { registry.mentions[mention].named.name }

pub fn suggestion(people: People, pair: Pair, shared: Relative) -> Text {
  name = people.at(shared.person).name
  match shared.relation {
    :child => "Both are named as a parent of the same {name}."
    :partner => match [pair.a, pair.b].count(it => people.at(it).tied(:spouse).has(shared.person)) {
      0 => "Both had a child with the same {name}."
      1 => "One was married to, and the other had a child with, the same {name}."
      else => "Both are named as the spouse of the same {name}."
    }
    :father | :mother => "Both are named as a child of the same {name}."
  }
}

pub fn heading(obstacle: Obstacle) -> Str {
  match obstacle {
    :judged_different(_) => "Judged different"
    :clash(kind, _, _) => clash_heading(kind)
    :own_ancestor(_, _) => "Their own ancestor"
    :birth_years(_, _) => "Birth years don't meet"
    :death_years(_, _) => "Death years don't meet"
    :birth_days(_, _) => "Birth dates don't meet"
    :death_days(_, _) => "Death dates don't meet"
    :close_births(_, _, _) => "Births too close"
    :relatives_years => "Relatives' years don't fit"
    :no_day(_) => "No day for an entry"
    :own_parent(_, _) => "Paired with their own parent"
  }
}

table clash_heading(clash: Clash) -> Str {
  :same_entry  => "Named side by side"
  :sexes       => "A man and a woman"
  :two_births  => "Two births"
  :two_deaths  => "Two deaths"
  :after_death => "Alive after death"
}

pub fn explanation(registry: Registry, obstacle: Obstacle) -> Text {
  match obstacle {
    :judged_different(answer) => "You judged {cited(registry, answer.a)} and {cited(registry, answer.b)} to be different people."
    :clash(kind, a, b) => clash_explanation(registry, kind, a, b)
    :own_ancestor(elder, descendant) =>
      "{cited(registry, elder)} is an ancestor of {cited(registry, descendant)}."
    :birth_years(one, other) =>
      "One was born in {one.in_words()}, and the other in {other.in_words()}."
    :death_years(one, other) => "One died in {one.in_words()}, and the other in {other.in_words()}."
    :birth_days(by, not_before) => "One was born {by_and_not_before(by, not_before)}."
    :death_days(by, not_before) => "One died {by_and_not_before(by, not_before)}."
    :close_births(mother, first, second) =>
      "{name_at(registry, mother)} would give birth {twice(registry, first, second)}."
    :relatives_years =>
      "No date of birth or death would suit all of their parents, spouses and children."
    :no_day(mention) => "No day {dated(registry, mention)} would suit everyone in that entry."
    :own_parent(partner, kin) => "{partnership(registry, partner)}, though one is the other's parent ({registry.entry_of(kin).citation()})."
  }
}

fn partnership(registry: Registry, one: Int) -> Text {
  other = registry.mentions[one].partner else panic("partners are named together")
  names = "{name_at(registry, min(one, other))} and {name_at(registry, max(one, other))}"
  bond = if registry.mentions[one].spouse is none { "have a child together" } else { "be married" }
  "{names} would {bond} ({registry.entry_of(one).citation()})"
}

fn by_and_not_before(by: Int, not_before: Int) -> Text {
  "by {day_in_words(by, -1)}, and the other not before {day_in_words(not_before, 1)}"
}

// Two birth entries speak for themselves, unless one has no month.
fn twice(registry: Registry, first: Int, second: Int) -> Text {
  births = [first, second].map(it => registry.mentions[it])
  if births.all(it => it.is_birth() and it.date.month is not none) {
    return "{dated(registry, first)} and again {dated(registry, second)}"
  }

  "to {cited(registry, first)} and {cited(registry, second)} more than a month apart, but less than six"
}

fn clash_explanation(registry: Registry, clash: Clash, a: Int, b: Int) -> Text {
  match clash {
    :same_entry => "{registry.entry_of(a).citation()} names them as two people."
    :sexes => "{cited(registry, a)} and {cited(registry, b)} aren't of the same sex."
    :two_births => "They would be born {dated(registry, a)} and again {dated(registry, b)}."
    :two_deaths => "They would die {dated(registry, a)} and again {dated(registry, b)}."
    :after_death => {
      (living, dead) = if outlives(registry.mentions[a], registry.mentions[b]) {
        (a, b)
      } else {
        (b, a)
      }

      ending = if registry.mentions[dead].is_death() { "dying" } else { "being called “late”" }
      "They would {deed(registry, living)} {dated(registry, living)}, after {ending} {dated(registry, dead)}."
    }
  }
}

fn deed(registry: Registry, at: Int) -> Str {
  mention = registry.mentions[at]
  if mention.is_birth() { return "be born" }
  if mention.is_marriage() { return "marry" }
  if mention.is_death() { return "die" }
  if mention.kind == :birth { "have a child" } else { "be alive" }
}

fn dated(registry: Registry, mention: Int) -> Text {
  entry = registry.entry_of(mention)
  "{entry.date.as_phrase()} ({entry.citation()})"
}

fn cited(registry: Registry, mention: Int) -> Text {
  "{name_at(registry, mention)} ({registry.entry_of(mention).citation()})"
}
