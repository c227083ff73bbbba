// What it means for a whole life to be possible, as README.md has it. Nothing here runs: it's the
// standard that lives.stet is proved to meet. So it writes out every limit, and takes only types
// from the code. Don't have it call the code, however alike the two look.
//
// `who` has a value for each mention, which is equal for the mentions of one person. `days` has
// two for each: the day of birth at 2 * i, and the day of death at 2 * i + 1. After all of those it
// has one for each entry, which is the day on which that happened.
import ./answers { Answer }
import ./dates { Date }
import ./entries { Kind }
import ./lives { Lives }
import ./mentions { Mention }
import ./spans { Span }

// Whether things could have happened like this.
pub spec fn is_possible(mentions: [Mention], answers: [Answer], who: [Int], days: [Int]) -> Bool {
  holds_together(mentions, answers, who, days) and spaces_births(mentions, who, days)
}

// What the registry accepts. Every life holds together at either end of its ranges, and any two of
// a mother's children have room in theirs to be spaced.
pub spec fn could_stand(mentions: [Mention], answers: [Answer], lives: Lives) -> Bool {
  holds_together(mentions, answers, lives.person_of, earliest(lives.spans))
    and holds_together(mentions, answers, lives.person_of, latest(lives.spans))
    and leave_room_for_births(mentions, lives.person_of, lives.spans)
}

pub spec fn earliest(spans: [Span]) -> List<Int> { spans.map(span => span.from) }
pub spec fn latest(spans: [Span]) -> List<Int> { spans.map(span => span.to) }

// Every rule but the one on how a mother's births are spaced.
pub spec fn holds_together(
  mentions: [Mention],
  answers: [Answer],
  who: [Int],
  days: [Int],
) -> Bool {
  follows_links(who, answers)
    and keeps_apart(who, answers)
    and has_no_clash(mentions, who)
    and pairs_nobody_with_a_parent(mentions, who)
    and are_possible_days(mentions, who, days)
}

// Who is who.

pub spec fn follows_links(who: [Int], answers: [Answer]) -> Bool {
  every answer in answers {
    answer.a < who.size
      and answer.b < who.size
      and if answer.verdict == :same { who[answer.a] == who[answer.b] }
  }
}

pub spec fn keeps_apart(who: [Int], answers: [Answer]) -> Bool {
  every answer in answers {
    answer.a < who.size
      and answer.b < who.size
      and if answer.verdict == :different { who[answer.a] != who[answer.b] }
  }
}

pub spec fn has_no_clash(mentions: [Mention], who: [Int]) -> Bool {
  who.size == mentions.size and every j in 0..who.size {
    every i in 0..j {
      if who[i] == who[j] { could_be_one(mentions[i], mentions[j]) }
    }
  }
}

pub spec fn could_be_one(a: Mention, b: Mention) -> Bool {
  a.entry != b.entry
    and (a.sex is none or b.sex is none or a.sex == b.sex)
    and not (is_own(a, :birth) and is_own(b, :birth))
    and not (is_own(a, :death) and is_own(b, :death))
}

// Of two people whom an entry names as a couple or as a child's parents, neither is the other's
// father or mother. Each of the two has the other as `partner`.
pub spec fn pairs_nobody_with_a_parent(mentions: [Mention], who: [Int]) -> Bool {
  who.size == mentions.size and every i in 0..who.size {
    every j in 0..who.size {
      if who[i] == who[j]
          and mentions[i].child is some(child)
          and mentions[j].partner is some(partner) {
        child < who.size and partner < who.size and who[child] != who[partner]
      }
    }
  }
}

// Whether this is the child of a birth entry, the deceased of a death entry, or one of a couple.
pub spec fn is_own(mention: Mention, kind: Kind) -> Bool {
  mention.kind == kind
    and (mention.role == :subject or (mention.role == :spouse and kind == :marriage))
}

// The calendar, in which every month has 31 days.

pub spec fn months(count: Int) -> Int { 31 * count }
pub spec fn years(count: Int) -> Int { months(12 * count) }
pub spec fn year(day: Int) -> Int { day.floor_div(years(1)) }

// The first and the last day that a date could mean.
pub spec fn opens(date: Date) -> Int {
  years(date.year) + match (date.month, date.day) {
    (some(month), some(day)) => months(month - 1) + day - 1
    (some(month), none) => months(month - 1)
    (none, _) => 0
  }
}

pub spec fn closes(date: Date) -> Int {
  match (date.month, date.day) {
    (some(_), some(_)) => opens(date)
    (some(_), none) => opens(date) + months(1) - 1
    (none, _) => opens(date) + years(1) - 1
  }
}

// When each person was born and died.

pub spec fn are_possible_days(mentions: [Mention], who: [Int], days: [Int]) -> Bool {
  who.size == mentions.size
    and fits_entries(mentions, days)
    and (every i in 0..who.size { fits_family(mentions[i], i, days) })
    and every i in 0..who.size {
      every j in 0..who.size {
        if who[i] == who[j] { have_same_days(days, i, j) }
      }
    }
}

pub spec fn has_days(days: [Int], i: Int) -> Bool { 0 <= i and 2 * i + 1 < days.size }

pub spec fn have_same_days(days: [Int], i: Int, j: Int) -> Bool {
  has_days(days, i)
    and has_days(days, j)
    and days[2 * i] == days[2 * j]
    and days[2 * i + 1] == days[2 * j + 1]
}

pub spec fn entry_count(mentions: [Mention]) -> Int {
  if mentions.last() is some(last) { last.entry + 1 } else { 0 }
}

pub spec fn day_count(mentions: [Mention]) -> Int { 2 * mentions.size + entry_count(mentions) }

// Each entry happened on one day within its date, and that day serves for all of its names.
pub spec fn fits_entries(mentions: [Mention], days: [Int]) -> Bool {
  days.size == day_count(mentions) and every i in 0..mentions.size {
    at = 2 * mentions.size + mentions[i].entry
    at < days.size
      and opens(mentions[i].date) <= days[at] <= closes(mentions[i].date)
      and could_be_born(mentions[i], days[at], days[2 * i])
      and could_die(mentions[i], days[at], days[2 * i + 1])
  }
}

// An entry names nobody who's yet to be born, or was born more than three lifetimes before it.
pub spec fn could_be_born(mention: Mention, day: Int, born: Int) -> Bool {
  date = mention.date
  if is_own(mention, :birth) { return born == day }
  born <= day
    and year(born) >= date.year - 3 * 110
    and (if is_own(mention, :marriage) { date.year - year(born) >= 12 })
    and if living_age(mention) is some(age) and not mention.is_age_doubted {
      out_by = if age < 5 { 0 } else if age < 20 { 1 } else { 2 }
      age - out_by <= age_on(day, born) <= age + out_by
    }
}

pub spec fn age_on(day: Int, born: Int) -> Int { (day - born).floor_div(years(1)) }

// An age beside "late" isn't used.
pub spec fn living_age(mention: Mention) -> Int? {
  if mention.named.is_late { none } else { try mention.named.age }
}

pub spec fn could_die(mention: Mention, day: Int, died: Int) -> Bool {
  date = mention.date
  is_at_birth = mention.kind == :birth
  is_alive = is_own(mention, mention.kind)
    or living_age(mention) is not none
    or (is_at_birth and mention.role == :mother)

  date.year - 3 * 110 <= year(died) <= date.year + 110
    and (if is_alive { day <= died })
    and (if is_at_birth and mention.role == :father { day - months(10) <= died })
    and if is_own(mention, :death) or mention.named.is_late { died <= day }
}

// The life of mention `i` is of a possible length, lasts until they and their spouse are both of an
// age to marry, and overlaps their child's.
pub spec fn fits_family(mention: Mention, i: Int, days: [Int]) -> Bool {
  if not has_days(days, i) { return false }
  (born, died) = (days[2 * i], days[2 * i + 1])
  born <= died
    and year(died) - year(born) <= 110
    and (if mention.spouse is some(spouse) {
      year(died) - year(born) >= 12
        and has_days(days, spouse)
        and 12 <= year(died) - year(days[2 * spouse]) <= 2 * 110
    })
    and if mention.child is some(child) {
      has_days(days, child) and could_be_parent(mention, born, died, days[2 * child])
    }
}

pub spec fn could_be_parent(parent: Mention, born: Int, died: Int, child_born: Int) -> Bool {
  if parent.sex == :female {
    13 <= year(child_born) - year(born) <= 55 and child_born <= died
  } else {
    13 <= year(child_born) - year(born) <= 80 and child_born - months(10) <= died
  }
}

// How a mother's births are spaced.

pub spec fn are_spaced(a: Int, b: Int) -> Bool {
  (a - b).abs() <= months(1) or (a - b).abs() >= months(6)
}

pub spec fn could_be_spaced(one: Span, other: Span) -> Bool {
  any a in one.from..=one.to {
    any b in other.from..=other.to { are_spaced(a, b) }
  }
}

// The child whose mother this mention is.
pub spec fn mothered(mention: Mention) -> Size? {
  if mention.sex == :female { mention.child } else { none }
}

pub spec fn spaces_births(mentions: [Mention], who: [Int], days: [Int]) -> Bool {
  who.size == mentions.size and every j in 0..who.size {
    every i in 0..j {
      if who[i] == who[j]
          and mothered(mentions[i]) is some(a)
          and mothered(mentions[j]) is some(b) {
        has_days(days, a) and has_days(days, b) and are_spaced(days[2 * a], days[2 * b])
      }
    }
  }
}

pub spec fn leave_room_for_births(mentions: [Mention], who: [Int], spans: [Span]) -> Bool {
  who.size == mentions.size and every j in 0..who.size {
    every i in 0..j {
      if who[i] == who[j]
          and mothered(mentions[i]) is some(a)
          and mothered(mentions[j]) is some(b) {
        2 * a < spans.size and 2 * b < spans.size and could_be_spaced(spans[2 * a], spans[2 * b])
      }
    }
  }
}
