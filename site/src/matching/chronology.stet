// The order in which one person's entries tell their life.
import ../rules/mentions { Mention }
import ../rules/possible { closes, is_own, living_age, opens }

// `order` has positions among the mentions.
pub spec fn reads_as_a_life(order: [Int], mentions: [Mention]) -> Bool {
  every j in 0..order.size {
    every i in 0..j {
      0 <= order[i] < mentions.size
        and 0 <= order[j] < mentions.size
        and may_precede(mentions[order[i]], mentions[order[j]])
    }
  }
}

// The dates don't run backward, nothing comes before a birth, and after their death nobody marries,
// gives birth or has an age.
spec fn may_precede(earlier: Mention, later: Mention) -> Bool {
  is_alive = is_own(later, :marriage)
    or (later.kind == :birth and later.role == :mother)
    or living_age(later) is not none

  opens(earlier.date) <= closes(later.date)
    and (if is_own(later, :birth) { is_own(earlier, :birth) })
    and if is_own(earlier, :death) and is_alive { is_own(later, :death) }
}
