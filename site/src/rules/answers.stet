// The clerk's answers, and who is who as a result of them.
import ./possible { follows_links }

pub table Verdict | title: Str {
  same            | "Same person"
  different       | "Different"
  unsure          | "Unsure"
}

// A press that gave several answers at once. `a` and `b` are the pair that it was asked about,
// whose own answer may since have been undone. `number` tells it from other presses on that pair.
pub data Press { number: Int, a: Size, b: Size }

// `a` and `b` are positions among the mentions. An answer of :same is called a link.
pub data Answer { a: Size, b: Size, verdict: Verdict, press: Press? = none }

pub fn Answer.fits(self, mention_count: Size) -> Bool { @a < mention_count and @b < mention_count }

// Whether these say the same of the same names, in the same order, whichever presses gave them.
pub spec fn say_the_same(these: [Answer], those: [Answer]) -> Bool {
  these.size == those.size and every i, answer in these {
    answer.a == those[i].a and answer.b == those[i].b and answer.verdict == those[i].verdict
  }
}

// A new press on this answer's pair.
pub fn press_on(asked: Answer, standing: [Answer]) -> Press {
  claim result.a == asked.a and result.b == asked.b
  claim every answer in standing { answer.press != result }

  var press = Press { number: 1, a: asked.a, b: asked.b }
  while standing.any(answer => answer.press == press) { press.number += 1 }

  press
}

// The last answer, or all that stands of the press that gave it.
pub fn last_given(answers: [Answer]) -> List<Answer> {
  last = answers.last() else return []
  if last.press is none { [last] } else { answers.filter(it => it.press == last.press) }
}

// Says who each mention is. A person is known by the position of their first mention.
pub fn join(mention_count: Size, answers: [Answer]) -> List<Int> {
  require every answer in answers { answer.fits(mention_count) }
  claim result.size == mention_count and follows_links(result, answers)
  claim every i in 0..mention_count { 0 <= result[i] <= i }

  // Only links join mentions: those that any other grouping can keep apart are kept apart here.
  claim every labels: List<Int> {
    if labels.size == mention_count and follows_links(labels, answers) {
      every i in 0..mention_count { labels[result[i]] == labels[i] }
    }
  }

  var person_of = List.filled_by(mention_count, i => Int(i))
  for answer in answers {
    if answer.verdict != :same { continue }
    kept = min(person_of[answer.a], person_of[answer.b])
    dropped = max(person_of[answer.a], person_of[answer.b])
    for edit person in person_of {
      if person == dropped { person = kept }
    }
  }

  person_of
}
