// What an answer, or the undoing of one, has changed.
import ../rules/registry { Registry }
import ../rules/years { Span }
import ./obstacles { people_in }
import ./survey { Question, RuledOut, Survey }

// A change to the years in which the person of this mention could have been born.
pub data Shift { mention: Int, was: Span, now: Span }

// `ruled_out` has the pairs that were waiting and no longer fit, and `suggested` those that have
// come to share a relative.
pub data Effects { shifts: List<Shift>, suggested: List<Question>, ruled_out: List<RuledOut> }

// `registry` is the one that `after` surveys.
pub fn Effects.between(before: Survey, after: Survey, registry: Registry) -> Effects {
  Effects {
    shifts: shifts(before, after),
    suggested: newly_suggested(before, after, registry),
    ruled_out: newly_ruled_out(before, after, registry),
  }
}

fn shifts(before: Survey, after: Survey) -> List<Shift> {
  // A link makes one person of two, and undoing it makes two of one. Either way, both are compared.
  most = if before.people.count() > after.people.count() {
    before.people.all()
  } else {
    after.people.all()
  }

  var found = List<Shift>()
  for person in most {
    (was, now) = (before.people.at(person.id).born, after.people.at(person.id).born)
    if was != now { found.push(Shift { mention: person.id, was, now }) }
  }

  // A range that ends up narrow is the most use.
  found.sorted_by(shift => min(shift.was.width(), shift.now.width()))
}

fn newly_suggested(before: Survey, after: Survey, registry: Registry) -> List<Question> {
  earlier = before.open.filter(question => question.shared is not none)
  known = Set.of(earlier.map(it => people_in(registry, it.pair.a, it.pair.b)))
  after.open.filter(
    it => it.shared is not none and not known.has(people_in(registry, it.pair.a, it.pair.b))
  )
}

fn newly_ruled_out(before: Survey, after: Survey, registry: Registry) -> List<RuledOut> {
  waiting =
    Set.of((before.open + before.unsure).map(it => people_in(registry, it.pair.a, it.pair.b)))
  after.ruled_out.filter(it => waiting.has(people_in(registry, it.pair.a, it.pair.b)))
}
