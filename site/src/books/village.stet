// Invents the families of a village: who was born, who married whom, and when each of them died.
import random { Rng }
import ../rules/entries { Sex }

// Time is counted in days, with 28 to each month, so that every day is a real date.
pub const month = 28
pub const year = 12 * month

pub const books_open = 1811 * year
pub const books_close = 1890 * year

const men: List<Text> = ["Jan", "Pieter", "Cornelis", "Hendrik", "Willem", "Jacob", "Dirk"]
const women: List<Text> = ["Maria", "Anna", "Grietje", "Catharina", "Elisabeth", "Neeltje"]

const surnames: List<Text> = [
  "Visser", "Smit", "de Boer", "Bakker", "Dekker", "van Dijk", "Mulder", "Kok",
]

// `parents` are a father and a mother, by their positions among the souls. Only someone who's
// `born_here` has a birth in the books, and only someone who `stays` has a death.
pub data Soul {
  given: Text,
  surname: Text,
  sex: Sex,
  born: Int,
  died: Int,
  parents: (Int, Int)? = none,
  born_here: Bool = false,
  stays: Bool = false,
}

pub data Wedding { day: Int, groom: Int, bride: Int }
pub data Village { souls: List<Soul> = [], weddings: List<Wedding> = [] }

pub fn Village.invent(edit rng: Rng, founders: Int) -> Village {
  var village = Village {}
  for _ in 0..founders {
    day = books_open + rng.below(8 * year)
    groom = village.add_newcomer(edit rng, :male, day)
    village.marry(edit rng, groom, day)
  }

  // Each family may add weddings to the end of the list, which then have families in their turn.
  var next = 0
  while village.weddings.get(next) is some(wedding) {
    village.raise_family(edit rng, copy wedding)
    next += 1
  }

  village
}

fn pick(edit rng: Rng, names: [Text]) -> Text { names[rng.below(names.size)] }

fn any_given_name(edit rng: Rng, sex: Sex) -> Text {
  pick(edit rng, if sex == :male { men } else { women })
}

fn Village.add(edit self, take soul: Soul) -> Int {
  @souls.push(soul)
  @souls.size - 1
}

// Adds someone who comes to the village to marry on this day, and the parents whom they left.
fn Village.add_newcomer(edit self, edit rng: Rng, sex: Sex, day: Int) -> Int {
  born = day - rng.between(20 * year, 29 * year)
  father = @add(distant_parent(edit rng, :male, born))
  mother = @add(distant_parent(edit rng, :female, born))
  @add(Soul {
    given: any_given_name(edit rng, sex),
    surname: @souls[father].surname,
    sex,
    born,
    died: day + rng.between(6 * year, 55 * year),
    parents: (father, mother),
    stays: true,
  })
}

fn distant_parent(edit rng: Rng, sex: Sex, child_born: Int) -> Soul {
  Soul {
    given: any_given_name(edit rng, sex),
    surname: pick(edit rng, surnames),
    sex,
    born: child_born - rng.between(21 * year, 38 * year),
    died: child_born + rng.between(5 * year, 50 * year),
  }
}

// Marries them to a newcomer, unless they or the books don't last that long.
fn Village.marry(edit self, edit rng: Rng, soul: Int, day: Int) {
  if day >= min(@souls[soul].died, books_close) { return }
  @souls[soul].stays = true
  if @souls[soul].sex == :male {
    bride = @add_newcomer(edit rng, :female, day)
    @weddings.push(Wedding { day, groom: soul, bride })
  } else {
    groom = @add_newcomer(edit rng, :male, day)
    @weddings.push(Wedding { day, groom, bride: soul })
  }
}

fn Village.raise_family(edit self, edit rng: Rng, wedding: Wedding) {
  groom = copy @souls[wedding.groom]
  bride = copy @souls[wedding.bride]
  last_day = min(min(groom.died, bride.died), min(bride.born + 42 * year, books_close))
  var day = wedding.day + rng.between(10 * month, 2 * year), has_heir = false
  for _ in 0..rng.between(3, 6) {
    if day >= last_day { break }
    child = @add_child(edit rng, wedding, day)

    // The first child to grow up marries in the village, so that few families die out.
    if @souls[child].died > day + 30 * year and (not has_heir or rng.chance(0.3)) {
      @marry(edit rng, child, day + rng.between(21 * year, 29 * year))
      has_heir = true
    }

    day += rng.between(14 * month, 4 * year)
  }

  if bride.died < groom.born + 50 * year { @marry(edit rng, wedding.groom, bride.died + year) }
}

fn Village.add_child(edit self, edit rng: Rng, wedding: Wedding, day: Int) -> Int {
  sex: Sex = if rng.chance(0.5) { :male } else { :female }
  dies_young = rng.chance(0.25)
  @add(Soul {
    given: @name_for(wedding, sex, day) else any_given_name(edit rng, sex),
    surname: @souls[wedding.groom].surname,
    sex,
    born: day,
    died: day
      + if dies_young { rng.between(1, 3 * year) } else { rng.between(18 * year, 85 * year) },
    parents: (wedding.groom, wedding.bride),
    born_here: true,
    stays: dies_young or rng.chance(0.6),
  })
}

// A child is named for a grandparent, unless a living brother or sister already has that name.
// That's why the same few names recur, and why cousins share them.
fn Village.name_for(self, wedding: Wedding, sex: Sex, day: Int) -> Text? {
  for parent in [wedding.groom, wedding.bride] {
    (grandfather, grandmother) = @souls[parent].parents else continue
    name = @souls[if sex == :male { grandfather } else { grandmother }].given
    is_taken = @souls.any(
      it => it.parents == (wedding.groom, wedding.bride) and it.given == name and it.died > day
    )
    if not is_taken { return name }
  }

  none
}
