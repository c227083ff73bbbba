// What the page promises, in a clerk's terms. Each is proved of every Registry that can exist.
import ./answers { Answer, say_the_same }
import ./entries { Entry, Kind, Role }
import ./faithful { child_in, name_in, sex_in, spouse_in }
import ./lives { allows }
import ./possible {
  closes, could_be_spaced, earliest, follows_links, holds_together, latest, months, mothered, opens,
  year, years,
}
import ./registry { Registry }
import ./spans { is_within }

spec fn is_mention(registry: Registry, i: Int) -> Bool { 0 <= i < registry.mentions.size }

// The promises are about the entries as they're corrected.
spec fn entry_at(registry: Registry, i: Int) -> Entry {
  require is_mention(registry, i)

  registry.amendments.applied_to(registry.entries)[registry.mentions[i].entry]
}

spec fn are_one_person(registry: Registry, a: Int, b: Int) -> Bool {
  who = registry.lives.person_of
  0 <= a < who.size and 0 <= b < who.size and who[a] == who[b]
}

// Whether this is the child of a birth entry, the deceased of a death entry, or one of a couple.
spec fn is_principal(registry: Registry, i: Int, kind: Kind) -> Bool {
  if not is_mention(registry, i) { return false }
  mention = registry.mentions[i]
  entry_at(registry, i).kind == kind
    and (mention.role == :subject or (mention.role == :spouse and kind == :marriage))
}

pub proof fn nobody_is_born_or_dies_twice(registry: Registry, a: Int, b: Int, kind: Kind) {
  require kind != :marriage and are_one_person(registry, a, b)
  require is_principal(registry, a, kind) and is_principal(registry, b, kind)
  claim a == b
}

pub proof fn nobody_marries_after_dying(registry: Registry, wedding: Int, death: Int) {
  require are_one_person(registry, wedding, death)
  require is_principal(registry, wedding, :marriage) and is_principal(registry, death, :death)
  claim opens(entry_at(registry, wedding).date) <= closes(entry_at(registry, death).date)
}

// If a wedding calls someone late, the couple outlived them, however vague its date.
pub proof fn a_couple_outlive_the_late(
  registry: Registry,
  wedding: Int,
  death: Int,
  late: Int,
  earlier_death: Int,
) {
  require is_principal(registry, wedding, :marriage) and is_mention(registry, late)
  require registry.mentions[late].entry == registry.mentions[wedding].entry
  require registry.mentions[late].named.is_late
  require are_one_person(registry, wedding, death) and is_principal(registry, death, :death)
  require are_one_person(registry, late, earlier_death)
    and is_principal(registry, earlier_death, :death)
  claim opens(entry_at(registry, earlier_death).date) <= closes(entry_at(registry, death).date)
}

// Whether all that an entry says of mention `i` is true on this day, if everyone's birth and death
// are the first that their ranges allow.
spec fn is_true_on(registry: Registry, i: Int, day: Int) -> Bool {
  if not is_mention(registry, i) { return false }
  (born, died) = (registry.birth_days(i).from, registry.death_days(i).from)
  named = registry.mentions[i].named
  is_newborn = is_principal(registry, i, :birth)
  (if is_newborn { born == day } else { born <= day })
    and (if is_principal(registry, i, :marriage) { day <= died })
    and (if is_principal(registry, i, :death) { died == day })
    and (if named.is_late { died <= day })
    and if named.age is some(age) and not named.is_late and not is_newborn {
      day <= died
        and (entry_at(registry, i).are_ages_doubted
          or years(age - 2) <= day - born < years(age + 3))
    }
}

pub proof fn one_day_suits_everyone_in_an_entry(registry: Registry, named: Int) {
  require is_mention(registry, named)

  spec date = entry_at(registry, named).date
  claim any day in opens(date)..=closes(date) {
    every i, mention in registry.mentions {
      if mention.entry == registry.mentions[named].entry { is_true_on(registry, i, day) }
    }
  }

  // The first day that the registry leaves to the entry is one.
  spec first = registry.entry_days(named).from
  prove opens(date) <= first <= closes(date) and every i, mention in registry.mentions {
    if mention.entry == registry.mentions[named].entry { is_true_on(registry, i, first) }
  }
}

// Whether mention `i` is of someone whom this entry names as one of a couple.
spec fn is_of_couple(registry: Registry, i: Int, entry: Int) -> Bool {
  any j, named in registry.mentions {
    named.entry == entry
      and spouse_in(entry_at(registry, j), named.role) is not none
      and are_one_person(registry, i, j)
  }
}

// A couple who are named in any kind of entry had a year in which both were alive and of an age to
// marry. The birth and the death may be those of one spouse, or one of each.
pub proof fn every_couple_lived_to_marry(registry: Registry, entry: Int, birth: Int, death: Int) {
  require is_of_couple(registry, birth, entry) and is_principal(registry, birth, :birth)
  require is_of_couple(registry, death, entry) and is_principal(registry, death, :death)
  claim entry_at(registry, birth).date.year + 12 <= entry_at(registry, death).date.year

  spec days = earliest(registry.lives.spans)
  prove every one, a in registry.mentions {
    every other, b in registry.mentions {
      if a.entry == b.entry and a.spouse is not none and b.spouse is not none {
        year(days[2 * one]) + 12 <= year(days[2 * other + 1])
      }
    }
  } by {
    lived_to_marry(registry, one, other)
  }

  prove year(days[2 * birth]) + 12 <= year(days[2 * death + 1])
  prove entry_at(registry, birth).date.year <= year(days[2 * birth])
  prove year(days[2 * death + 1]) <= entry_at(registry, death).date.year
}

// An entry has one couple at most, so these are the same name or each other's spouse.
proof fn lived_to_marry(registry: Registry, one: Int, other: Int) {
  require is_mention(registry, one) and is_mention(registry, other)

  spec a = registry.mentions[one]
  spec b = registry.mentions[other]
  spec days = earliest(registry.lives.spans)
  claim if a.entry == b.entry and a.spouse is not none and b.spouse is not none {
    year(days[2 * one]) + 12 <= year(days[2 * other + 1])
  }
}

// Whether mention `parent` names a parent of the person whom mention `child` is of, in any entry.
spec fn is_parent(registry: Registry, parent: Int, child: Int) -> Bool {
  is_mention(registry, parent) and any i, named in registry.mentions {
    named.entry == registry.mentions[parent].entry
      and named.role == child_in(entry_at(registry, parent), registry.mentions[parent].role)
      and are_one_person(registry, i, child)
  }
}

// A parent's mention points to that child, and to no other.
proof fn points_to_child(registry: Registry, parent: Int, child: Int) {
  require is_parent(registry, parent, child)
  claim registry.mentions[parent].child is some(named) and are_one_person(registry, named, child)
}

// `line` goes from a person to a parent, a grandparent and so on, for any number of generations.
pub proof fn nobody_is_their_own_ancestor(registry: Registry, line: [Int]) {
  require line.size >= 2
  require every i in 1..line.size { is_parent(registry, line[i], line[i - 1]) }
  claim not are_one_person(registry, line[0], line[line.size - 1])

  // Each generation was born before the last, so the line can never come back round.
  spec days = earliest(registry.lives.spans)
  prove every i in 1..line.size {
    registry.mentions[line[i]].child is some(named) and are_one_person(registry, named, line[i - 1])
  } by {
    points_to_child(registry, line[i], line[i - 1])
  }

  prove every i in 1..line.size { days[2 * line[i]] < days[2 * line[i - 1]] }

  // So each was born before the first of the line.
  prove every i in 1..line.size { days[2 * line[i]] < days[2 * line[0]] }
}

// Whether one entry names these two as a couple, or as the two parents of someone in it.
spec fn are_named_together(registry: Registry, a: Int, b: Int) -> Bool {
  if not is_mention(registry, a) or not is_mention(registry, b) { return false }
  (one, other) = (registry.mentions[a], registry.mentions[b])
  entry = entry_at(registry, a)
  child = child_in(entry, one.role)
  one.entry == other.entry
    and one.role != other.role
    and (spouse_in(entry, one.role) == other.role
      or (child is not none and child == child_in(entry, other.role)))
}

// It doesn't matter which of their entries names the parent, or which links lead there.
pub proof fn nobody_marries_or_has_a_child_with_their_parent(
  registry: Registry,
  child: Int,
  partner: Int,
  parent: Int,
) {
  require are_named_together(registry, child, partner) and is_parent(registry, parent, child)
  claim not are_one_person(registry, partner, parent)
}

spec fn is_mother(registry: Registry, parent: Int, child: Int) -> Bool {
  is_parent(registry, parent, child) and registry.mentions[parent].role is :mother | :spouse_mother
}

// It doesn't matter which of the child's entries names the parent.
pub proof fn no_child_is_born_to_a_dead_parent(
  registry: Registry,
  parent: Int,
  birth: Int,
  death: Int,
) {
  require is_parent(registry, parent, birth) and is_principal(registry, birth, :birth)
  require are_one_person(registry, parent, death) and is_principal(registry, death, :death)

  spec born = opens(entry_at(registry, birth).date)
  spec died = closes(entry_at(registry, death).date)
  claim born <= died + if is_mother(registry, parent, birth) { 0 } else { months(10) }

  points_to_child(registry, parent, birth)
}

// `first` and `second` are two births, and `one` and `other` name their mother.
pub proof fn no_mother_gives_birth_again_too_soon(
  registry: Registry,
  one: Int,
  first: Int,
  other: Int,
  second: Int,
) {
  require is_mother(registry, one, first) and is_principal(registry, first, :birth)
  require is_mother(registry, other, second) and is_principal(registry, second, :birth)
  require are_one_person(registry, one, other)

  spec earlier = entry_at(registry, first).date
  spec later = entry_at(registry, second).date
  claim opens(later) - closes(earlier) <= months(1) or closes(later) - opens(earlier) >= months(6)

  points_to_child(registry, one, first)
  points_to_child(registry, other, second)
  spec spans = registry.lives.spans
  spec a = registry.mentions[one].child else 0
  spec b = registry.mentions[other].child else 0

  // The first child's range lies inside their birth entry's date.
  born_as_entered(registry, a, first)

  // So does the second's, and the registry leaves the two ranges room to be spaced.
  born_as_entered(registry, b, second)
  prove mothered(registry.mentions[one]) == a and mothered(registry.mentions[other]) == b
  prove one == other
    or could_be_spaced(spans[2 * a], spans[2 * b])
    or could_be_spaced(spans[2 * b], spans[2 * a])
}

proof fn born_as_entered(registry: Registry, i: Int, birth: Int) {
  require are_one_person(registry, i, birth) and is_principal(registry, birth, :birth)

  spec date = entry_at(registry, birth).date
  spec born = registry.lives.spans[2 * i]
  claim opens(date) <= born.from <= born.to <= closes(date)
}

// The entry that states the age falls between that birthday and the next.
pub proof fn a_young_childs_age_is_exact(registry: Registry, birth: Int, stated: Int, age: Int) {
  require are_one_person(registry, birth, stated) and is_principal(registry, birth, :birth)
  require birth != stated and is_mention(registry, stated) and age < 5
  require name_in(entry_at(registry, stated), registry.mentions[stated].role) is some(named)
    and named.age is some(written)
    and written == age
    and not named.is_late
  require not entry_at(registry, stated).are_ages_doubted

  spec born = entry_at(registry, birth).date
  spec seen = entry_at(registry, stated).date
  claim opens(born) + years(age) <= closes(seen) and opens(seen) < closes(born) + years(age + 1)
}

pub proof fn nobody_is_both_male_and_female(registry: Registry, a: Int, b: Int) {
  require are_one_person(registry, a, b) and is_mention(registry, a) and is_mention(registry, b)
  require sex_in(entry_at(registry, a), registry.mentions[a].role) == :male
  claim sex_in(entry_at(registry, b), registry.mentions[b].role) != :female
}

pub proof fn answers_are_honored(registry: Registry, answer: Answer) {
  require registry.answers.has(answer)
  claim if answer.verdict == :same { are_one_person(registry, answer.a, answer.b) }
  claim if answer.verdict == :different { not are_one_person(registry, answer.a, answer.b) }
}

// Only links join names. Those that any other grouping can keep apart are two people here too.
pub proof fn nobody_is_joined_unasked(registry: Registry, a: Int, b: Int, labels: List<Int>) {
  require labels.size == registry.mentions.size and follows_links(labels, registry.answers)
  require are_one_person(registry, a, b)
  claim labels[a] == labels[b]
}

// A withdrawn entry's names are in no answer, and are joined to nobody.
pub proof fn the_withdrawn_stand_alone(registry: Registry, withdrawn: Int, other: Int) {
  require is_mention(registry, withdrawn) and is_mention(registry, other) and other != withdrawn
  require registry.amendments.withdrawals.has(registry.mentions[withdrawn].entry)
  claim every answer in registry.answers { answer.a != withdrawn and answer.b != withdrawn }
  claim not are_one_person(registry, withdrawn, other)

  spec labels = List.filled_by(registry.mentions.size, i => if i == withdrawn { 1 } else { 0 })
  if are_one_person(registry, withdrawn, other) {
    nobody_is_joined_unasked(registry, withdrawn, other, labels)
  }
}

// Whatever is corrected, an entry is of the same kind, in the same place in the same book, and
// names someone in just the same roles.
pub proof fn a_correction_keeps_the_source(registry: Registry, i: Int, role: Role) {
  require is_mention(registry, i)

  spec written = registry.entries[registry.mentions[i].entry]
  spec now = entry_at(registry, i)
  claim registry.entry_of(i) == now and registry.transcription_of(i) == written
  claim now.kind == written.kind and now.book == written.book and now.page == written.page
  claim now.place == written.place and now.note == written.note
  claim (name_in(now, role) is none) == (name_in(written, role) is none)
  claim if registry.amendments.corrections.get(registry.mentions[i].entry) is some(correction) {
    now == correction.entry and now != written and not now.are_ages_doubted
  } else {
    now == written
  }
}

// No range leaves out a day on which someone could have been born, or could have died.
pub proof fn no_possible_day_is_lost(registry: Registry, who: List<Int>, days: List<Int>) {
  require holds_together(registry.mentions, registry.answers, who, days)
  claim is_within(days, registry.lives.spans)
}

// The years that the page is given hold every possible year, and begin and end with one.
pub proof fn the_years_are_exact(registry: Registry, i: Int, who: List<Int>, days: List<Int>) {
  require is_mention(registry, i) and holds_together(registry.mentions, registry.answers, who, days)
  claim registry.born(i).from <= year(days[2 * i]) <= registry.born(i).to
  claim registry.died(i).from <= year(days[2 * i + 1]) <= registry.died(i).to

  // The registry's own claim says that both of these hold together.
  spec first = earliest(registry.lives.spans)
  spec last = latest(registry.lives.spans)
  claim registry.born(i).from == year(first[2 * i]) and registry.born(i).to == year(last[2 * i])
  claim registry.died(i).from == year(first[2 * i + 1])
    and registry.died(i).to == year(last[2 * i + 1])

  no_possible_day_is_lost(registry, who, days)
}

// More answers can only tighten a range.
pub proof fn answers_only_tighten(before: Registry, after: Registry, at: Int) {
  require before.mentions == after.mentions and before.answers.is_prefix_of(after.answers)
  require 0 <= at < before.lives.spans.size
  claim before.lives.spans[at].from <= after.lives.spans[at].from
  claim after.lives.spans[at].to <= before.lives.spans[at].to

  no_possible_day_is_lost(before, after.lives.person_of, earliest(after.lives.spans))
  no_possible_day_is_lost(before, after.lives.person_of, latest(after.lives.spans))
}

// Giving an answer and then undoing it leaves everything, with every range, as it was.
pub fn undo_restores_everything(before: Registry, answer: Answer) -> Bool {
  claim result

  var registry = copy before
  if registry.give(answer) { registry.undo(registry.answers.size - 1) }
  registry == before
}

// So does undoing the last answer, straight after several were given in one press.
pub fn undo_restores_all_of_a_press(before: Registry, given: [Answer]) -> Bool {
  require not given.is_empty()
  claim result

  var registry = copy before
  if registry.give_together(given) { registry.undo_last() }
  registry == before
}

// Who is who, and every range, are the same whether answers came together or one at a time.
pub proof fn presses_change_no_life(together: Registry, apart: Registry) {
  require together.mentions == apart.mentions and say_the_same(together.answers, apart.answers)
  claim together.lives == apart.lives

  // Each allows all that the other does, so they can't differ.
  allows_as_much(together, apart)
  allows_as_much(apart, together)
}

proof fn allows_as_much(one: Registry, other: Registry) {
  require one.mentions == other.mentions and say_the_same(one.answers, other.answers)

  spec who = other.lives.person_of
  claim allows(one.lives, who, earliest(other.lives.spans))
  claim allows(one.lives, who, latest(other.lives.spans))

  // No rule looks at an answer's press, so the other's lives suit these answers too.
  prove holds_together(one.mentions, one.answers, who, earliest(other.lives.spans))
    and holds_together(one.mentions, one.answers, who, latest(other.lives.spans))
}
