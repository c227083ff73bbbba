// Works out whether a set of answers leaves every life possible, and on which days each person
// could then have been born and died.
import ./answers { Answer, join }
import ./births { has_close_births }
import ./dates { days_in_year }
import ./entries { longest_life }
import ./mentions { Mention, clash, longest_pregnancy, point_inside, youngest_spouse }
import ./possible {
  are_possible_days, could_stand, earliest, fits_entries, fits_family, has_no_clash, have_same_days,
  holds_together, is_possible, latest,
}
import ./spans { Gap, Span, is_within, keeps_all, narrow }

pub const youngest_parent = 13
pub const oldest_mother = 55
pub const oldest_father = 80

// Each mention has two unknown days. These are their positions in a list of days or of spans.
pub fn birth_of(mention: Int) -> Int { 2 * mention }
pub fn death_of(mention: Int) -> Int { 2 * mention + 1 }

// `person_of` says who each mention is, and `days` has the possible days of its birth and death.
pub data Lives { person_of: List<Int>, days: List<Span> }

// Returns none if the answers can't all be true.
pub fn work_out(mentions: [Mention], answers: [Answer]) -> Lives? {
  proved require point_inside(mentions)

  claim if result is some(lives) { could_stand(mentions, answers, lives) }

  // Nothing is refused that could have happened, or that could stand with wider or narrower ranges.
  claim every who: List<Int> {
    every days: List<Int> {
      if is_possible(mentions, answers, who, days) { result is not none }
    }
  }

  claim every other: Lives {
    if could_stand(mentions, answers, other) { result is not none }
  }

  claim every who: List<Int> {
    every days: List<Int> {
      if result is some(lives) and holds_together(mentions, answers, who, days) {
        allows(lives, who, days)
      }
    }
  }

  lives = try lives_of(mentions, answers)
  if has_close_births(mentions, lives.person_of, lives.days) { return none }
  lives
}

// These days are inside the spans, and whoever the lives make one person is one in `who` too.
pub spec fn allows(lives: Lives, who: [Int], days: [Int]) -> Bool {
  is_within(days, lives.days) and who.size == lives.person_of.size and every i in 0..who.size {
    0 <= lives.person_of[i] <= i and who[lives.person_of[i]] == who[i]
  }
}

fn lives_of(mentions: [Mention], answers: [Answer]) -> Lives? {
  proved require point_inside(mentions)
  claim if result is some(lives) {
    holds_together(mentions, answers, lives.person_of, earliest(lives.days))
      and holds_together(mentions, answers, lives.person_of, latest(lives.days))
  }

  claim every who: List<Int> {
    every days: List<Int> {
      if holds_together(mentions, answers, who, days) {
        result is some(lives) and allows(lives, who, days)
      }
    }
  }

  if not answers.all(answer => answer.fits(mentions.size)) { return none }
  person_of = join(mentions.size, answers)
  if answers.any(it => it.verdict == :different and person_of[it.a] == person_of[it.b]) {
    return none
  }

  // However the mentions are grouped, those that are linked have the same days.
  prove every who: List<Int> {
    every days: List<Int> {
      if holds_together(mentions, answers, who, days) { fits_links(mentions, person_of, days) }
    }
  }

  if has_clash(mentions, person_of) { return none }
  Lives { days: try possible_spans(mentions, person_of), person_of }
}

spec fn fits_links(mentions: [Mention], person_of: [Int], days: [Int]) -> Bool {
  person_of.size == mentions.size and every i in 0..mentions.size {
    fits_family(mentions[i], i, days) and have_same_days(days, i, person_of[i])
  }
}

fn possible_spans(mentions: [Mention], person_of: [Int]) -> List<Span>? {
  proved require point_inside(mentions) and person_of.size == mentions.size
  proved require every i in 0..person_of.size { 0 <= person_of[i] <= i }
  claim if result is some(spans) {
    are_possible_days(mentions, person_of, earliest(spans))
      and are_possible_days(mentions, person_of, latest(spans))
  }

  claim every days: List<Int> {
    if fits_entries(mentions, days) and fits_links(mentions, person_of, days) {
      result is some(spans) and is_within(days, spans)
    }
  }

  narrow(stated_spans(mentions), gaps_of(mentions, person_of))
}

fn has_clash(mentions: [Mention], person_of: [Int]) -> Bool {
  proved require person_of.size == mentions.size
  proved require every i in 0..person_of.size { 0 <= person_of[i] <= i }
  claim result or has_no_clash(mentions, person_of)

  // Being alive after death is a clash too, which the standard leaves to the days.
  claim every days: List<Int> {
    if has_no_clash(mentions, person_of)
        and fits_entries(mentions, days)
        and fits_links(mentions, person_of, days) {
      not result
    }
  }

  for j, person in person_of {
    // A person's mentions begin at their own number.
    for i in person..j {
      if person_of[i] == person and clash(mentions[i], mentions[j]) is not none { return true }
    }
  }

  false
}

fn stated_spans(mentions: [Mention]) -> List<Span> {
  claim result.size == 2 * mentions.size
  claim every days: List<Int> { is_within(days, result) == fits_entries(mentions, days) }

  List.filled_by(2 * mentions.size, at => {
    if at % 2 == 0 { mentions[at / 2].birth_days() } else { mentions[at / 2].death_days() }
  })
}

// All that ties one day to another: lifetimes, marriages, parenthood and the links.
pub fn gaps_of(mentions: [Mention], person_of: [Int]) -> List<Gap> {
  claim every days: List<Int> {
    if days.size == 2 * mentions.size and person_of.size == mentions.size {
      keeps_all(days, result) == fits_links(mentions, person_of, days)
    }
  }

  var gaps = List<Gap>()
  for i, mention in mentions {
    invariant every days: List<Int> {
      if days.size == 2 * mentions.size {
        keeps_all(days, gaps) == every j in 0..i {
          fits_family(mentions[j], j, days) and have_same_days(days, j, person_of[j])
        }
      }
    }

    gaps.extend(gaps_around(mention, i, person_of[i]))
  }

  gaps
}

fn gaps_around(mention: Mention, i: Int, person: Int) -> List<Gap> {
  claim every days: List<Int> {
    if days.size % 2 == 0 {
      keeps_all(days, result) == (fits_family(mention, i, days) and have_same_days(days, i, person))
    }
  }

  (born, died) = (birth_of(i), death_of(i))
  var gaps: List<Gap> = [
    in_years(born, died, 0, longest_life),
    no_sooner(born, died, 0),
    Gap { earlier: born, later: birth_of(person), least: 0, most: 0 },
    Gap { earlier: died, later: death_of(person), least: 0, most: 0 },
  ]

  if mention.spouse is some(spouse) {
    gaps.push(in_years(born, died, youngest_spouse, longest_life))
    gaps.push(in_years(birth_of(spouse), died, youngest_spouse, 2 * longest_life))
  }

  if mention.child is some(child) {
    (oldest, least) = if mention.sex == :female {
      (oldest_mother, 0)
    } else {
      (oldest_father, -longest_pregnancy)
    }

    gaps.push(in_years(born, birth_of(child), youngest_parent, oldest))
    gaps.push(no_sooner(birth_of(child), died, least))
  }

  gaps
}

fn in_years(earlier: Size, later: Size, least: Int, most: Int) -> Gap {
  Gap { earlier, later, least, most, unit: :calendar_years }
}

// Both days are within one lifetime, so the gap's `most` rules nothing out.
fn no_sooner(earlier: Size, later: Size, least: Int) -> Gap {
  Gap { earlier, later, least, most: (longest_life + 1) * days_in_year }
}
