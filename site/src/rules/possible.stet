// What it means for a whole life to be possible. Nothing here runs: it's the standard that
// lives.stet is proved to meet, so it writes its limits out in place of sharing that file's.
//
// `who` has a value for each mention, which is equal for the mentions of one person. `days` has
// two for each: the day of birth at 2 * i, and the day of death at 2 * i + 1.
import ./answers { Answer, follows_links }
import ./lives { Lives }
import ./mentions { Mention, clash }
import ./spans { Span, earliest, latest }

// Whether things could have happened like this.
pub spec fn is_possible(mentions: [Mention], answers: [Answer], who: [Int], days: [Int]) -> Bool {
  holds_together(mentions, answers, who, days) and spaces_births(mentions, who, days)
}

// What the registry accepts. Every life holds together at either end of its ranges, and any two of
// a mother's children have room in theirs to be spaced.
pub spec fn could_stand(mentions: [Mention], answers: [Answer], lives: Lives) -> Bool {
  holds_together(mentions, answers, lives.person_of, earliest(lives.days))
    and holds_together(mentions, answers, lives.person_of, latest(lives.days))
    and leave_room_for_births(mentions, lives.person_of, lives.days)
}

// Every rule but the one on how a mother's births are spaced.
pub spec fn holds_together(
  mentions: [Mention],
  answers: [Answer],
  who: [Int],
  days: [Int],
) -> Bool {
  follows_links(who, answers)
    and keeps_apart(who, answers)
    and has_no_clash(mentions, who)
    and are_possible_days(mentions, who, days)
}

pub spec fn keeps_apart(who: [Int], answers: [Answer]) -> Bool {
  every answer in answers {
    answer.fits(who.size) and if answer.verdict == :different { who[answer.a] != who[answer.b] }
  }
}

pub spec fn has_no_clash(mentions: [Mention], who: [Int]) -> Bool {
  who.size == mentions.size and every j in 0..who.size {
    every i in 0..j {
      if who[i] == who[j] { clash(mentions[i], mentions[j]) is none }
    }
  }
}

pub spec fn are_possible_days(mentions: [Mention], who: [Int], days: [Int]) -> Bool {
  who.size == mentions.size
    and fits_entries(mentions, days)
    and (every i in 0..who.size { fits_family(mentions[i], i, days) })
    and every i in 0..who.size {
      every j in 0..who.size {
        if who[i] == who[j] { have_same_days(days, i, j) }
      }
    }
}

pub spec fn fits_entries(mentions: [Mention], days: [Int]) -> Bool {
  days.size == 2 * mentions.size and every i in 0..mentions.size {
    mentions[i].birth_days().has(days[2 * i]) and mentions[i].death_days().has(days[2 * i + 1])
  }
}

pub spec fn has_days(days: [Int], i: Int) -> Bool { 0 <= i and 2 * i + 1 < days.size }

pub spec fn have_same_days(days: [Int], i: Int, j: Int) -> Bool {
  has_days(days, i)
    and has_days(days, j)
    and days[2 * i] == days[2 * j]
    and days[2 * i + 1] == days[2 * j + 1]
}

// The life of mention `i` is of a possible length, and overlaps their spouse's and their child's.
pub spec fn fits_family(mention: Mention, i: Int, days: [Int]) -> Bool {
  if not has_days(days, i) { return false }
  (born, died) = (days[2 * i], days[2 * i + 1])
  born <= died
    and year(died) - year(born) <= 110
    and (if mention.spouse is some(spouse) {
      has_days(days, spouse) and 12 <= year(died) - year(days[2 * spouse]) <= 220
    })
    and if mention.child is some(child) {
      has_days(days, child) and could_be_parent(mention, born, died, days[2 * child])
    }
}

pub spec fn could_be_parent(parent: Mention, born: Int, died: Int, child_born: Int) -> Bool {
  if parent.sex == :female {
    13 <= year(child_born) - year(born) <= 55 and child_born <= died
  } else {
    13 <= year(child_born) - year(born) <= 80 and child_born <= died + 10 * 31
  }
}

pub spec fn spaces_births(mentions: [Mention], who: [Int], days: [Int]) -> Bool {
  who.size == mentions.size and every j in 0..who.size {
    every i in 0..j {
      if who[i] == who[j]
          and mothered(mentions[i]) is some(a)
          and mothered(mentions[j]) is some(b) {
        has_days(days, a) and has_days(days, b) and are_spaced(days[2 * a], days[2 * b])
      }
    }
  }
}

pub spec fn leave_room_for_births(mentions: [Mention], who: [Int], spans: [Span]) -> Bool {
  who.size == mentions.size and every j in 0..who.size {
    every i in 0..j {
      if who[i] == who[j]
          and mothered(mentions[i]) is some(a)
          and mothered(mentions[j]) is some(b) {
        2 * a < spans.size and 2 * b < spans.size and could_be_spaced(spans[2 * a], spans[2 * b])
      }
    }
  }
}

// The child whose mother this mention is.
pub spec fn mothered(mention: Mention) -> Size? {
  if mention.sex == :female { mention.child } else { none }
}

pub spec fn are_spaced(a: Int, b: Int) -> Bool { (a - b).abs() <= 31 or (a - b).abs() >= 6 * 31 }

pub spec fn could_be_spaced(one: Span, other: Span) -> Bool {
  any a in one.from..=one.to {
    any b in other.from..=other.to { are_spaced(a, b) }
  }
}

pub spec fn year(day: Int) -> Int { day.floor_div(12 * 31) }
