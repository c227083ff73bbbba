// What the page promises, in a clerk's terms. Each is proved of every Registry that can exist.
import ./answers { Answer }
import ./entries { Entry, Kind }
import ./possible { closes, earliest, holds_together, latest, opens }
import ./registry { Registry }
import ./spans { is_within }

spec fn is_mention(registry: Registry, i: Int) -> Bool { 0 <= i < registry.mentions.size }

spec fn entry_at(registry: Registry, i: Int) -> Entry {
  require is_mention(registry, i)

  registry.entries[registry.mentions[i].entry]
}

spec fn are_one_person(registry: Registry, a: Int, b: Int) -> Bool {
  who = registry.lives.person_of
  0 <= a < who.size and 0 <= b < who.size and who[a] == who[b]
}

// Whether this is the child of a birth entry, the deceased of a death entry, or one of a couple.
spec fn is_principal(registry: Registry, i: Int, kind: Kind) -> Bool {
  if not is_mention(registry, i) { return false }
  mention = registry.mentions[i]
  registry.entries[mention.entry].kind == kind
    and (mention.role == :subject or (mention.role == :spouse and kind == :marriage))
}

pub proof fn nobody_is_born_or_dies_twice(registry: Registry, a: Int, b: Int, kind: Kind) {
  require kind != :marriage and are_one_person(registry, a, b)
  require is_principal(registry, a, kind) and is_principal(registry, b, kind)
  claim a == b
}

pub proof fn nobody_marries_after_dying(registry: Registry, wedding: Int, death: Int) {
  require are_one_person(registry, wedding, death)
  require is_principal(registry, wedding, :marriage) and is_principal(registry, death, :death)
  claim opens(entry_at(registry, wedding).date) <= closes(entry_at(registry, death).date)
}

// Whether mention `parent` names a parent of the person whom mention `child` is of.
spec fn is_parent(registry: Registry, parent: Int, child: Int) -> Bool {
  is_mention(registry, parent)
    and registry.mentions[parent].child is some(named_child)
    and are_one_person(registry, named_child, child)
}

// `line` goes from a person to a parent, a grandparent and so on, for any number of generations.
pub proof fn nobody_is_their_own_ancestor(registry: Registry, line: [Int]) {
  require line.size >= 2
  require every i in 1..line.size { is_parent(registry, line[i], line[i - 1]) }
  claim not are_one_person(registry, line[0], line[line.size - 1])

  // Each generation was born before the last, so the line can never come back round.
  spec days = earliest(registry.lives.days)
  prove every i in 1..line.size { days[2 * line[i]] < days[2 * line[i - 1]] }
  prove every i in 1..line.size { days[2 * line[i]] < days[2 * line[0]] }
}

pub proof fn answers_are_honored(registry: Registry, answer: Answer) {
  require registry.answers.has(answer)
  claim if answer.verdict == :same { are_one_person(registry, answer.a, answer.b) }
  claim if answer.verdict == :different { not are_one_person(registry, answer.a, answer.b) }
}

// No range leaves out a day on which someone could have been born, or could have died.
pub proof fn no_possible_day_is_lost(registry: Registry, who: List<Int>, days: List<Int>) {
  require holds_together(registry.mentions, registry.answers, who, days)
  claim is_within(days, registry.lives.days)
}

// More answers can only tighten a range.
pub proof fn answers_only_tighten(before: Registry, after: Registry, at: Int) {
  require before.mentions == after.mentions and before.answers.is_prefix_of(after.answers)
  require 0 <= at < before.lives.days.size
  claim before.lives.days[at].from <= after.lives.days[at].from
  claim after.lives.days[at].to <= before.lives.days[at].to

  no_possible_day_is_lost(before, after.lives.person_of, earliest(after.lives.days))
  no_possible_day_is_lost(before, after.lives.person_of, latest(after.lives.days))
}

// Giving an answer and then undoing it leaves everything, with every range, as it was.
pub fn undo_restores_everything(before: Registry, answer: Answer) -> Bool {
  claim result

  var registry = copy before
  if registry.give(answer) { registry.undo(registry.answers.size - 1) }
  registry == before
}
