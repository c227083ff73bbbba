// The order in which one person's entries tell their life.
import ../rules/mentions { Mention }
import ../rules/possible { closes, is_own, living_age, opens }
import ../rules/registry { Registry }

pub fn in_order_of_life(group: [Int], registry: Registry) -> List<Int> {
  proved require are_one_person(group, registry.lives.person_of)
  claim is_permutation(result, group) and reads_as_a_life(result, registry.mentions)

  // A vague date counts as the first day that's left to it. The stage orders one day's entries.
  group.sorted_by(i => (registry.entry_days(i).from, Int(stage(registry.mentions[i]))))
}

type Stage = birth | life | death | afterward

fn stage(mention: Mention) -> Stage {
  if mention.is_birth() { return :birth }
  if mention.is_death() { return :death }

  // A mother who died in childbirth is called late in that very entry.
  is_there = mention.is_marriage() or (mention.kind == :birth and mention.role == :mother)
  if mention.named.is_late and not is_there { :afterward } else { :life }
}

pub spec fn are_one_person(group: [Int], who: [Int]) -> Bool {
  every i in group {
    0 <= i < who.size and every j in group { 0 <= j < who.size and who[i] == who[j] }
  }
}

// `order` has positions among the mentions.
pub spec fn reads_as_a_life(order: [Int], mentions: [Mention]) -> Bool {
  every j in 0..order.size {
    every i in 0..j {
      0 <= order[i] < mentions.size
        and 0 <= order[j] < mentions.size
        and may_precede(mentions[order[i]], mentions[order[j]])
    }
  }
}

// The dates don't run backward, nothing comes before a birth, and after their death nobody marries,
// gives birth or has an age.
spec fn may_precede(earlier: Mention, later: Mention) -> Bool {
  is_alive = is_own(later, :marriage)
    or (later.kind == :birth and later.role == :mother)
    or living_age(later) is not none

  opens(earlier.date) <= closes(later.date)
    and (if is_own(later, :birth) { is_own(earlier, :birth) })
    and if is_own(earlier, :death) and is_alive { is_own(later, :death) }
}
