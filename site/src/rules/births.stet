// A mother's children are twins, or a pregnancy apart. That's a choice of two gaps, so it can't
// narrow a span as the other rules do, and is checked on the spans that they leave.
import ./dates { days_in_month }
import ./lives { birth_of }
import ./mentions { Mention, point_inside }
import ./possible { could_be_spaced, leave_room_for_births, are_spaced }
import ./spans { Span }

const shortest_pregnancy = 6 * days_in_month

// Whether two births are certainly too far apart for twins, and too near for two pregnancies.
pub fn are_too_close(a: Span, b: Span) -> Bool {
  claim if not a.is_empty() and not b.is_empty() { result == not could_be_spaced(a, b) }

  least = max(a.from - b.to, b.from - a.to)
  most = max(a.to - b.from, b.to - a.from)

  // If any two of their days are spaced, then so are two at the ends, or one that they share.
  spec shared = max(a.from, b.from)
  prove if not a.is_empty() and not b.is_empty() {
    (if are_spaced(a.from, b.to) { could_be_spaced(a, b) })
      and (if are_spaced(a.to, b.from) { could_be_spaced(a, b) })
      and if a.has(shared) and b.has(shared) and are_spaced(shared, shared) {
        could_be_spaced(a, b)
      }
  }

  least > days_in_month and most < shortest_pregnancy
}

pub fn has_close_births(mentions: [Mention], person_of: [Int], spans: [Span]) -> Bool {
  proved require point_inside(mentions)
    and person_of.size == mentions.size
    and spans.size >= 2 * mentions.size
  proved require (every span in spans { span.from <= span.to })
    and every i in 0..person_of.size { 0 <= person_of[i] <= i }
  claim result == not leave_room_for_births(mentions, person_of, spans)

  for j, person in person_of {
    second = child_borne(mentions[j]) else continue
    for i in person..j {
      if person_of[i] != person { continue }
      first = child_borne(mentions[i]) else continue
      if are_too_close(spans[birth_of(first)], spans[birth_of(second)]) { return true }
    }
  }

  false
}

fn child_borne(mention: Mention) -> Size? {
  if mention.sex == :female { mention.child } else { none }
}
