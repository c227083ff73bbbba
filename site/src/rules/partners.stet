// No entry names someone and their own parent as a couple, or as the two parents of a child.
import ./mentions { Mention, point_inside }
import ./possible { pairs_nobody_with_a_parent }

pub fn has_parent_as_partner(mentions: [Mention], person_of: [Int]) -> Bool {
  proved require point_inside(mentions) and person_of.size == mentions.size
  claim result == not pairs_nobody_with_a_parent(mentions, person_of)

  var parenthoods = Set<(Int, Int)>()
  for i, mention in mentions {
    invariant every done in 0..i {
      if mentions[done].child is some(child) {
        parenthoods.has((person_of[done], person_of[child]))
      }
    }

    invariant every pair in parenthoods {
      any done in 0..i {
        mentions[done].child is some(child) and pair == (person_of[done], person_of[child])
      }
    }

    if mention.child is some(child) { parenthoods.add((person_of[i], person_of[child])) }
  }

  for i, mention in mentions {
    partner = mention.partner else continue
    if parenthoods.has((person_of[i], person_of[partner])) { return true }
  }

  false
}
