// Works out whether a set of answers leaves every life possible, and on which days each person
// could then have been born and died.
import ./answers { Answer, join }
import ./births { has_close_births }
import ./dates { days_in_year }
import ./entries { longest_life }
import ./mentions {
  Mention, clash, longest_pregnancy, number_the_entries, point_inside, youngest_spouse,
}
import ./partners { has_parent_as_partner }
import ./possible {
  are_possible_days, closes, could_be_born, could_die, could_stand, day_count, earliest,
  entry_count, fits_entries, fits_family, has_days, has_no_clash, have_same_days, holds_together,
  is_possible, latest, opens,
}
import ./spans { Gap, Span, is_within, keeps_all, narrow }

pub const youngest_parent = 13
pub const oldest_mother = 55
pub const oldest_father = 80

// Each mention has two unknown days. These are their positions in a list of days or of spans.
pub fn birth_of(mention: Int) -> Int { 2 * mention }
pub fn death_of(mention: Int) -> Int { 2 * mention + 1 }

// After those comes one for each entry, which all of its names share.
pub fn day_of(entry: Int, mention_count: Int) -> Int { 2 * mention_count + entry }

// `person_of` says who each mention is, and `spans` has one for each of those unknown days.
pub data Lives { person_of: List<Int>, spans: List<Span> }

// Returns none if the answers can't all be true.
pub fn work_out(mentions: [Mention], answers: [Answer]) -> Lives? {
  proved require point_inside(mentions) and number_the_entries(mentions)

  claim if result is some(lives) { could_stand(mentions, answers, lives) }

  // Nothing is refused that could have happened, or that could stand with wider or narrower ranges.
  claim every who: List<Int> {
    every days: List<Int> {
      if is_possible(mentions, answers, who, days) { result is not none }
    }
  }

  claim every other: Lives {
    if could_stand(mentions, answers, other) { result is not none }
  }

  claim every who: List<Int> {
    every days: List<Int> {
      if result is some(lives) and holds_together(mentions, answers, who, days) {
        allows(lives, who, days)
      }
    }
  }

  lives = try lives_of(mentions, answers)
  if has_close_births(mentions, lives.person_of, lives.spans) { return none }
  lives
}

// These days are inside the spans, and whoever the lives make one person is one in `who` too.
pub spec fn allows(lives: Lives, who: [Int], days: [Int]) -> Bool {
  is_within(days, lives.spans) and who.size == lives.person_of.size and every i in 0..who.size {
    0 <= lives.person_of[i] <= i and who[lives.person_of[i]] == who[i]
  }
}

fn lives_of(mentions: [Mention], answers: [Answer]) -> Lives? {
  proved require point_inside(mentions) and number_the_entries(mentions)
  claim if result is some(lives) {
    holds_together(mentions, answers, lives.person_of, earliest(lives.spans))
      and holds_together(mentions, answers, lives.person_of, latest(lives.spans))
  }

  claim every who: List<Int> {
    every days: List<Int> {
      if holds_together(mentions, answers, who, days) {
        result is some(lives) and allows(lives, who, days)
      }
    }
  }

  if not answers.all(answer => answer.fits(mentions.size)) { return none }
  person_of = join(mentions.size, answers)
  if answers.any(it => it.verdict == :different and person_of[it.a] == person_of[it.b]) {
    return none
  }

  // However the mentions are grouped, those that are linked have the same days.
  prove every who: List<Int> {
    every days: List<Int> {
      if holds_together(mentions, answers, who, days) { fits_links(mentions, person_of, days) }
    }
  }

  if has_clash(mentions, person_of) or has_parent_as_partner(mentions, person_of) { return none }
  Lives { spans: try possible_spans(mentions, person_of), person_of }
}

spec fn fits_links(mentions: [Mention], person_of: [Int], days: [Int]) -> Bool {
  person_of.size == mentions.size and every i in 0..mentions.size {
    fits_family(mentions[i], i, days) and have_same_days(days, i, person_of[i])
  }
}

fn possible_spans(mentions: [Mention], person_of: [Int]) -> List<Span>? {
  proved require point_inside(mentions) and number_the_entries(mentions)
  proved require person_of.size == mentions.size
  proved require every i in 0..person_of.size { 0 <= person_of[i] <= i }
  claim if result is some(spans) {
    are_possible_days(mentions, person_of, earliest(spans))
      and are_possible_days(mentions, person_of, latest(spans))
  }

  claim every days: List<Int> {
    if fits_entries(mentions, days) and fits_links(mentions, person_of, days) {
      result is some(spans) and is_within(days, spans)
    }
  }

  narrow(stated_spans(mentions), entry_gaps(mentions) + family_gaps(mentions, person_of))
}

fn has_clash(mentions: [Mention], person_of: [Int]) -> Bool {
  proved require person_of.size == mentions.size
  proved require every i in 0..person_of.size { 0 <= person_of[i] <= i }
  claim result or has_no_clash(mentions, person_of)

  // Being alive after death is a clash too, which the standard leaves to the days.
  claim every days: List<Int> {
    if has_no_clash(mentions, person_of)
        and fits_entries(mentions, days)
        and fits_links(mentions, person_of, days) {
      not result
    }
  }

  for j, person in person_of {
    // A person's mentions begin at their own number.
    for i in person..j {
      if person_of[i] == person and clash(mentions[i], mentions[j]) is not none { return true }
    }
  }

  false
}

// The days are within what each mention and each date would allow by itself.
spec fn fits_each_alone(mentions: [Mention], days: [Int]) -> Bool {
  days.size == day_count(mentions) and every i, mention in mentions {
    at = 2 * mentions.size + mention.entry
    at < days.size and fits_alone(mention, days[at], days[2 * i], days[2 * i + 1])
  }
}

spec fn fits_alone(mention: Mention, day: Int, born: Int, died: Int) -> Bool {
  opens(mention.date) <= day <= closes(mention.date)
    and mention.birth_days().from <= born <= mention.birth_days().to
    and mention.death_days().from <= died <= mention.death_days().to
}

fn stated_spans(mentions: [Mention]) -> List<Span> {
  proved require number_the_entries(mentions)
  claim result.size == day_count(mentions)
  claim every days: List<Int> { is_within(days, result) == fits_each_alone(mentions, days) }

  lives = List.filled_by(2 * mentions.size, at => {
    if at % 2 == 0 { mentions[at / 2].birth_days() } else { mentions[at / 2].death_days() }
  })

  spans = lives + written_dates(mentions)

  // Every span is some mention's, or its entry's.
  prove every at in 2 * mentions.size..spans.size {
    any mention in mentions { at == 2 * mentions.size + mention.entry }
  } by {
    names_someone(mentions, at - 2 * mentions.size)
  }

  spans
}

proof fn names_someone(mentions: [Mention], entry: Int) {
  require number_the_entries(mentions) and 0 <= entry < entry_count(mentions)
  claim any mention in mentions { mention.entry == entry }
}

// The days that each entry's date could mean.
fn written_dates(mentions: [Mention]) -> List<Span> {
  proved require number_the_entries(mentions)
  claim result.size == entry_count(mentions)
  claim every mention in mentions {
    result[mention.entry].from == opens(mention.date)
      and result[mention.entry].to == closes(mention.date)
  }

  last = mentions.last() else return []
  var dates = List.filled(last.entry + 1, Span { from: 0, to: 0 })
  for mention in mentions {
    dates[mention.entry] = Span { from: mention.date.first_day(), to: mention.date.last_day() }
  }

  dates
}

// All that ties an entry's day to the births and deaths of those whom it names.
pub fn entry_gaps(mentions: [Mention]) -> List<Gap> {
  claim every days: List<Int> {
    (fits_each_alone(mentions, days) and keeps_all(days, result)) == fits_entries(mentions, days)
  }

  var gaps = List<Gap>()
  for i, mention in mentions {
    invariant every days: List<Int> {
      if fits_each_alone(mentions, days) {
        keeps_all(days, gaps) == every j in 0..i {
          day = days[2 * mentions.size + mentions[j].entry]
          could_be_born(mentions[j], day, days[2 * j])
            and could_die(mentions[j], day, days[2 * j + 1])
        }
      }
    }

    gaps.extend(gaps_to_day(mention, i, day_of(mention.entry, mentions.size)))
  }

  gaps
}

fn gaps_to_day(mention: Mention, i: Size, day: Size) -> List<Gap> {
  claim every days: List<Int> {
    if 2 * i + 1 < day < days.size
        and fits_alone(mention, days[day], days[2 * i], days[2 * i + 1]) {
      keeps_all(days, result)
        == (could_be_born(mention, days[day], days[2 * i])
          and could_die(mention, days[day], days[2 * i + 1]))
    }
  }

  // If the date is exact, the mention's own spans have said it all.
  if mention.date.first_day() == mention.date.last_day() { return [] }
  (lived, left) = (mention.days_lived(), mention.days_left())
  [
    Gap { earlier: birth_of(i), later: day, least: lived.from, most: lived.to },
    Gap { earlier: day, later: death_of(i), least: left.from, most: left.to },
  ]
}

// All that ties one birth or death to another: lifetimes, marriages, parenthood and the links.
pub fn family_gaps(mentions: [Mention], person_of: [Int]) -> List<Gap> {
  proved require point_inside(mentions)
  claim every days: List<Int> {
    if days.size >= 2 * mentions.size and person_of.size == mentions.size {
      keeps_all(days, result) == fits_links(mentions, person_of, days)
    }
  }

  var gaps = List<Gap>()
  for i, mention in mentions {
    invariant every days: List<Int> {
      if days.size >= 2 * mentions.size {
        keeps_all(days, gaps) == every j in 0..i {
          fits_family(mentions[j], j, days) and have_same_days(days, j, person_of[j])
        }
      }
    }

    gaps.extend(gaps_around(mention, i, person_of[i]))
  }

  gaps
}

fn gaps_around(mention: Mention, i: Int, person: Int) -> List<Gap> {
  claim every days: List<Int> {
    if has_days(days, mention.spouse else i) and has_days(days, mention.child else i) {
      keeps_all(days, result) == (fits_family(mention, i, days) and have_same_days(days, i, person))
    }
  }

  (born, died) = (birth_of(i), death_of(i))
  var gaps: List<Gap> = [
    in_years(born, died, 0, longest_life),
    no_sooner(born, died, 0),
    Gap { earlier: born, later: birth_of(person), least: 0, most: 0 },
    Gap { earlier: died, later: death_of(person), least: 0, most: 0 },
  ]

  if mention.spouse is some(spouse) {
    gaps.push(in_years(born, died, youngest_spouse, longest_life))
    gaps.push(in_years(birth_of(spouse), died, youngest_spouse, 2 * longest_life))
  }

  if mention.child is some(child) {
    (oldest, least) = if mention.sex == :female {
      (oldest_mother, 0)
    } else {
      (oldest_father, -longest_pregnancy)
    }

    gaps.push(in_years(born, birth_of(child), youngest_parent, oldest))
    gaps.push(no_sooner(birth_of(child), died, least))
  }

  gaps
}

fn in_years(earlier: Size, later: Size, least: Int, most: Int) -> Gap {
  Gap { earlier, later, least, most, unit: :calendar_years }
}

// Both days are within one lifetime, so the gap's `most` rules nothing out.
fn no_sooner(earlier: Size, later: Size, least: Int) -> Gap {
  Gap { earlier, later, least, most: (longest_life + 1) * days_in_year }
}
