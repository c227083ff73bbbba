// What it means for a whole life to be possible. Nothing here runs: it's the standard that
// lives.stet is proved to meet, so it writes its limits out in place of sharing that file's.
//
// `who` has a value for each mention, which is equal for the mentions of one person. `years` has
// two for each: the year of birth at 2 * i, and the year of death at 2 * i + 1.
import ./answers { Answer, follows_links }
import ./mentions { Mention, clash }

// Whether things could have happened like this.
pub spec fn is_possible(mentions: [Mention], answers: [Answer], who: [Int], years: [Int]) -> Bool {
  follows_links(who, answers)
    and keeps_apart(who, answers)
    and has_no_clash(mentions, who)
    and are_possible_years(mentions, who, years)
}

pub spec fn keeps_apart(who: [Int], answers: [Answer]) -> Bool {
  every answer in answers {
    answer.fits(who.size) and if answer.verdict == :different { who[answer.a] != who[answer.b] }
  }
}

pub spec fn has_no_clash(mentions: [Mention], who: [Int]) -> Bool {
  who.size == mentions.size and every j in 0..who.size {
    every i in 0..j {
      if who[i] == who[j] { clash(mentions[i], mentions[j]) is none }
    }
  }
}

pub spec fn are_possible_years(mentions: [Mention], who: [Int], years: [Int]) -> Bool {
  who.size == mentions.size
    and fits_entries(mentions, years)
    and (every i in 0..who.size { fits_family(mentions[i], i, years) })
    and every i in 0..who.size {
      every j in 0..who.size {
        if who[i] == who[j] { have_same_years(years, i, j) }
      }
    }
}

pub spec fn fits_entries(mentions: [Mention], years: [Int]) -> Bool {
  years.size == 2 * mentions.size and every i in 0..mentions.size {
    mentions[i].born().has(years[2 * i]) and mentions[i].died().has(years[2 * i + 1])
  }
}

pub spec fn has_years(years: [Int], i: Int) -> Bool { 0 <= i and 2 * i + 1 < years.size }

pub spec fn have_same_years(years: [Int], i: Int, j: Int) -> Bool {
  has_years(years, i)
    and has_years(years, j)
    and years[2 * i] == years[2 * j]
    and years[2 * i + 1] == years[2 * j + 1]
}

// The life of mention `i` is of a possible length, and overlaps their spouse's and their child's.
pub spec fn fits_family(mention: Mention, i: Int, years: [Int]) -> Bool {
  if not has_years(years, i) { return false }
  (born, died) = (years[2 * i], years[2 * i + 1])
  0 <= died - born <= 110
    and (if mention.spouse is some(spouse) {
      has_years(years, spouse) and 12 <= died - years[2 * spouse] <= 220
    })
    and if mention.child is some(child) {
      has_years(years, child) and could_be_parent(mention, born, died, years[2 * child])
    }
}

pub spec fn could_be_parent(parent: Mention, born: Int, died: Int, child_born: Int) -> Bool {
  if parent.sex == :female {
    13 <= child_born - born <= 55 and child_born <= died
  } else {
    13 <= child_born - born <= 80 and child_born <= died + 1
  }
}
