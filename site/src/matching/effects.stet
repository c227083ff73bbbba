// What an answer, or the undoing of one, has changed.
import ../rules/spans { Span }
import ./survey { Question, RuledOut, Survey }

// A change to the years in which the person of this mention could have been born.
pub data Shift { mention: Int, was: Span, now: Span }

pub data Effects {
  shifts: List<Shift>,
  suggested: List<Question>,  // These have come to share a relative.
  ruled_out: List<RuledOut>,  // These were waiting, and no longer fit.
  reopened: List<Question>,   // These were ruled out, and fit again.
}

// The two surveys have to be of the same entries.
pub fn Effects.between(before: Survey, after: Survey) -> Effects {
  // A link makes one person of two, and undoing it makes two of one. Ranges are compared for both
  // of the two, and pairs are told apart as they are with the link.
  is_undo = after.people.count() > before.people.count()
  apart = if is_undo { after.people } else { before.people }
  joined = if is_undo { before.people } else { after.people }

  shifts = apart.all().map(person => {
    Shift {
      mention: person.id,
      was: before.people.at(person.id).born,
      now: after.people.at(person.id).born,
    }
  })

  known = Set.of(before.open.filter(it => it.shared is not none).map(it => joined.ids(it.pair)))
  waiting = Map.of(before.open + before.unsure, it => (joined.ids(it.pair), it.pair))
  excluded = Set.of(before.ruled_out.map(it => joined.ids(it.pair)))
  Effects {
    // The narrowest ranges are the most use, so they come first.
    shifts: shifts
      .filter(it => it.was != it.now)
      .sorted_by(it => min(it.was.width(), it.now.width())),
    suggested: after.open.filter(
      it => it.shared is not none and not known.has(joined.ids(it.pair))
    ),
    ruled_out: after.ruled_out.filter_map(it => RuledOut {
      ..it,
      pair: try waiting.get(joined.ids(it.pair)),
    }),
    reopened: (after.open + after.unsure).filter(it => excluded.has(joined.ids(it.pair))),
  }
}
