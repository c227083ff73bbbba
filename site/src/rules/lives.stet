// Works out whether a set of answers leaves every life possible, and in which years each person
// could then have been born and died.
import ./answers { Answer, follows_links, join }
import ./entries { longest_life }
import ./mentions { Mention, clash, point_inside, youngest_spouse }
import ./possible {
  are_possible_years, fits_entries, fits_family, has_no_clash, have_same_years, is_possible,
}
import ./spans { Gap, Span, earliest, is_within, keeps_all, latest, narrow }

pub const youngest_parent = 13
pub const oldest_mother = 55
pub const oldest_father = 80

// Each mention has two unknown years. These are their positions in a list of years or of spans.
pub fn birth_of(mention: Int) -> Int { 2 * mention }
pub fn death_of(mention: Int) -> Int { 2 * mention + 1 }

// `person_of` says who each mention is, and `spans` has the possible years of its birth and death.
pub data Lives { person_of: List<Int>, spans: List<Span> }

// Returns none if the answers can't all be true.
pub fn work_out(mentions: [Mention], answers: [Answer]) -> Lives? {
  proved require point_inside(mentions)

  // What's accepted could have happened, at the earliest of its years and at the latest.
  claim if result is some(lives) {
    is_possible(mentions, answers, lives.person_of, earliest(lives.spans))
      and is_possible(mentions, answers, lives.person_of, latest(lives.spans))
  }

  // What could have happened is accepted, and its years are inside the spans.
  claim every who: List<Int> {
    every years: List<Int> {
      if is_possible(mentions, answers, who, years) {
        result is some(lives) and is_within(years, lives.spans)
      }
    }
  }

  if not answers.all(answer => answer.fits(mentions.size)) { return none }
  person_of = join(mentions.size, answers)
  if answers.any(it => it.verdict == :different and person_of[it.a] == person_of[it.b]) {
    return none
  }

  if has_clash(mentions, person_of) { return none }

  // However the mentions are grouped, those that are linked have the same years.
  prove every who: List<Int> {
    every years: List<Int> {
      if is_possible(mentions, answers, who, years) { fits_links(mentions, person_of, years) }
    }
  }

  Lives { spans: try possible_spans(mentions, person_of), person_of }
}

spec fn fits_links(mentions: [Mention], person_of: [Int], years: [Int]) -> Bool {
  person_of.size == mentions.size and every i in 0..mentions.size {
    fits_family(mentions[i], i, years) and have_same_years(years, i, person_of[i])
  }
}

fn possible_spans(mentions: [Mention], person_of: [Int]) -> List<Span>? {
  proved require point_inside(mentions) and person_of.size == mentions.size
  proved require every i in 0..person_of.size { 0 <= person_of[i] <= i }
  claim if result is some(spans) {
    are_possible_years(mentions, person_of, earliest(spans))
      and are_possible_years(mentions, person_of, latest(spans))
  }

  claim every years: List<Int> {
    if fits_entries(mentions, years) and fits_links(mentions, person_of, years) {
      result is some(spans) and is_within(years, spans)
    }
  }

  narrow(stated_spans(mentions), gaps_of(mentions, person_of))
}

fn has_clash(mentions: [Mention], person_of: [Int]) -> Bool {
  require person_of.size == mentions.size
  claim result == not has_no_clash(mentions, person_of)

  for j, person in person_of {
    for i in 0..j {
      if person_of[i] == person and clash(mentions[i], mentions[j]) is not none { return true }
    }
  }

  false
}

fn stated_spans(mentions: [Mention]) -> List<Span> {
  claim result.size == 2 * mentions.size
  claim every years: List<Int> { is_within(years, result) == fits_entries(mentions, years) }

  List.filled_by(2 * mentions.size, at => {
    if at % 2 == 0 { mentions[at / 2].born() } else { mentions[at / 2].died() }
  })
}

// All that ties one year to another: lifetimes, marriages, parenthood and the links.
pub fn gaps_of(mentions: [Mention], person_of: [Int]) -> List<Gap> {
  claim every years: List<Int> {
    if years.size == 2 * mentions.size and person_of.size == mentions.size {
      keeps_all(years, result) == fits_links(mentions, person_of, years)
    }
  }

  var gaps = List<Gap>()
  for i, mention in mentions {
    invariant every years: List<Int> {
      if years.size == 2 * mentions.size {
        keeps_all(years, gaps) == every j in 0..i {
          fits_family(mentions[j], j, years) and have_same_years(years, j, person_of[j])
        }
      }
    }

    gaps.extend(gaps_around(mention, i, person_of[i]))
  }

  gaps
}

fn gaps_around(mention: Mention, i: Int, person: Int) -> List<Gap> {
  claim every years: List<Int> {
    if years.size % 2 == 0 {
      keeps_all(years, result)
        == (fits_family(mention, i, years) and have_same_years(years, i, person))
    }
  }

  (born, died) = (birth_of(i), death_of(i))
  var gaps: List<Gap> = [
    Gap { earlier: born, later: died, least: 0, most: longest_life },
    Gap { earlier: born, later: birth_of(person), least: 0, most: 0 },
    Gap { earlier: died, later: death_of(person), least: 0, most: 0 },
  ]

  if mention.spouse is some(spouse) {
    gaps.push(Gap {
      earlier: birth_of(spouse),
      later: died,
      least: youngest_spouse,
      most: 2 * longest_life,
    })
  }

  if mention.child is some(child) {
    // A father may have died in the year before the birth.
    (oldest, least) = if mention.sex == :female { (oldest_mother, 0) } else { (oldest_father, -1) }
    gaps.push(Gap { earlier: born, later: birth_of(child), least: youngest_parent, most: oldest })
    gaps.push(Gap { earlier: birth_of(child), later: died, least, most: longest_life })
  }

  gaps
}
