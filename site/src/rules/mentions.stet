// A mention is one person as one entry names them. Linking is done between mentions, so that the
// entries themselves never have to change.
import ./dates { Date, days_in_month, days_in_year }
import ./entries { Entry, Kind, Named, Role, Sex, longest_life }
import ./faithful { are_faithful, is_faithful, is_listed, name_in }
import ./possible { closes, could_be_born, could_be_one, could_die, entry_count, opens }
import ./spans { Span }

pub const youngest_spouse = 12

// Nobody in an entry was born this long before it, so a search for a day can start there.
const longest_memory = 3 * longest_life
const days_in_memory = (longest_memory + 1) * days_in_year

pub const longest_pregnancy = 10 * days_in_month

// `entry` is a position among the entries. `child`, `spouse` and `partner` are positions among the
// mentions, of people in the same entry. A partner is a spouse, or the child's other parent.
pub data Mention {
  entry: Size,
  kind: Kind,
  date: Date,
  role: Role,
  named: Named,
  sex: Sex?,
  child: Size? = none,
  spouse: Size? = none,
  partner: Size? = none,
  is_age_doubted: Bool = false,
}

pub fn Mention.is_birth(self) -> Bool { @kind == :birth and @role == :subject }
pub fn Mention.is_death(self) -> Bool { @kind == :death and @role == :subject }
pub fn Mention.is_marriage(self) -> Bool { @kind == :marriage and @role is :subject | :spouse }

fn Mention.is_childbirth(self) -> Bool { @kind == :birth and @role == :mother }

// Whether the entry shows that they lived to see its date. A parent in a marriage or a death entry
// may be long dead, unless it states their age.
fn Mention.is_present(self) -> Bool {
  @role == :subject
    or @is_marriage()
    or @is_childbirth()
    or (@named.age is not none and not @named.is_late)
}

fn Mention.is_gone(self) -> Bool { @is_death() or @named.is_late }

// The fewest days from the entry's day to their death, if it shows that.
fn Mention.fewest_days_left(self) -> Int? {
  if @is_present() { return 0 }
  if @kind == :birth and @role == :father { return -longest_pregnancy }
  none
}

// A day that they certainly lived to see.
pub fn Mention.alive_on(self) -> Int? { @date.first_day() + try @fewest_days_left() }

// A day that they certainly didn't outlive.
pub fn Mention.dead_by(self) -> Int? {
  if @is_gone() { @date.last_day() } else { none }
}

// How many years a stated age may be out by. People lost count as they grew older.
table slack(age: Int) -> Int {
  0..=4  => 0
  5..=19 => 1
  else   => 2
}

// How many days there may be from their birth to the entry's day.
pub fn Mention.days_lived(self) -> Span {
  if @is_birth() { return Span { from: 0, to: 0 } }
  any_age = Span { from: 0, to: days_in_memory }
  age = @named.age else return any_age
  if @named.is_late or @is_age_doubted { return any_age }

  // They keep an age until the day before their next birthday.
  Span { from: age - slack(age), to: age + slack(age) }.to_days()
}

// How many days there may be from the entry's day to their death, which may have come first.
pub fn Mention.days_left(self) -> Span {
  Span {
    from: @fewest_days_left() else -days_in_memory,
    to: if @is_gone() { 0 } else { days_in_memory },
  }
}

// The days on which they could have been born, going by this mention alone.
pub fn Mention.birth_days(self) -> Span {
  claim every born: Int {
    result.has(born) == any day in opens(@date)..=closes(@date) { could_be_born(self, day, born) }
  }

  youngest = if @is_marriage() { youngest_spouse } else { 0 }
  years = Span { from: @date.year - longest_memory, to: @date.year - youngest }
  lived = @days_lived()
  days = Span { from: @date.first_day() - lived.to, to: @date.last_day() - lived.from }
  days.overlap(years.to_days())
}

// The days on which they could have died, going by this mention alone.
pub fn Mention.death_days(self) -> Span {
  claim every died: Int {
    result.has(died) == any day in opens(@date)..=closes(@date) { could_die(self, day, died) }
  }

  days = Span { from: @date.year - longest_memory, to: @date.year + longest_life }.to_days()
  Span { from: @alive_on() else days.from, to: @dead_by() else days.to }
}

// A reason why two mentions can't be of one person, whatever else is known.
pub type Clash = same_entry | sexes | two_births | two_deaths | after_death

pub fn clash(a: Mention, b: Mention) -> Clash? {
  claim could_be_one(a, b) == (result is none or result == :after_death)
  claim every day: Int {
    if result == :after_death { not (a.death_days().has(day) and b.death_days().has(day)) }
  }

  if a.entry == b.entry { return :same_entry }
  if a.sex is not none and b.sex is not none and a.sex != b.sex { return :sexes }
  if a.is_birth() and b.is_birth() { return :two_births }
  if a.is_death() and b.is_death() { return :two_deaths }
  if outlives(a, b) or outlives(b, a) { return :after_death }
  none
}

// Whether `living` was certainly alive after `dead` had died.
pub fn outlives(living: Mention, dead: Mention) -> Bool {
  living.alive_on() is some(alive) and dead.dead_by() is some(gone) and alive > gone
}

pub spec fn point_inside(mentions: [Mention]) -> Bool {
  every mention in mentions {
    (if mention.child is some(child) { child < mentions.size })
      and (if mention.spouse is some(spouse) { spouse < mentions.size })
      and (if mention.partner is some(partner) { partner < mentions.size })
  }
}

// The entries are numbered from 0 with none left out, and each has one date.
pub spec fn number_the_entries(mentions: [Mention]) -> Bool {
  (every mention in mentions { mention.entry < entry_count(mentions) })
    and (every entry in 0..entry_count(mentions) { is_listed(mentions, entry, :subject) })
    and every a in mentions {
      every b in mentions {
        if a.entry == b.entry { a.date == b.date }
      }
    }
}

// Lists everyone whom the entries name.
pub fn mentions_of(entries: [Entry]) -> List<Mention> {
  claim are_faithful(result, entries) and point_inside(result) and number_the_entries(result)

  var mentions = List<Mention>()
  for index in 0..entries.size { add_mentions(edit mentions, entries, index) }

  mentions
}

fn add_mentions(edit mentions: List<Mention>, entries: [Entry], index: Size) {
  require index < entries.size
  spec first_added = (old mentions).size
  claim (old mentions).is_prefix_of(mentions)
  claim every i in first_added..mentions.size {
    mentions[i].entry == index and is_faithful(mentions[i], mentions, entries)
  }

  claim every j in first_added..mentions.size {
    every i in first_added..j { Int(mentions[i].role) < Int(mentions[j].role) }
  }

  claim every role: Role {
    if name_in(entries[index], role) is not none { is_listed(mentions, index, role) }
  }

  entry = entries[index]
  roles = roles_in(entry)
  first = mentions.size
  mentions.append(roles.map(role => mention_in(entry, index, role, roles, first)))

  prove every at in 0..roles.size {
    mentions[first + at].entry == index and mentions[first + at].role == roles[at]
  }
}

// `roles` are those that the entry names, whose mentions begin at `first`.
fn mention_in(entry: Entry, index: Size, role: Role, roles: [Role], first: Size) -> Mention {
  partner = position_of(role.partner(), roles, first)
  Mention {
    entry: index,
    kind: entry.kind,
    date: entry.date,
    role,
    named: entry.named(role) else panic("only the roles that are named were kept"),
    sex: entry.sex_of(role),
    child: position_of(role.child(), roles, first),
    spouse: if role is :subject | :spouse { partner } else { none },
    partner,
    is_age_doubted: entry.are_ages_doubted,
  }
}

fn roles_in(entry: Entry) -> List<Role> {
  claim every role: Role { result.has(role) == (name_in(entry, role) is not none) }
  claim every j in 0..result.size {
    every i in 0..j { Int(result[i]) < Int(result[j]) }
  }

  Role.all.filter(role => entry.named(role) is not none)
}

fn position_of(wanted: Role?, roles: [Role], first: Size) -> Size? {
  first + try roles.find(try wanted)
}
