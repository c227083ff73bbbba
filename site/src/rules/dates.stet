// Dates as old books give them, where the day or the month may be missing.

pub const first_year = 1500
pub const last_year = 2100

pub type Year = Int where first_year <= it <= last_year
pub type Month = Int where 1 <= it <= 12
pub type Day = Int where 1 <= it <= 31

pub data Date { year: Year, month: Month? = none, day: Day? = none }

const month_names: List<Text> = [
  "January", "February", "March", "April", "May", "June",
  "July", "August", "September", "October", "November", "December",
]

// Days are numbered as if every month had 31. That keeps them in order, which is all that the rules
// ask of them.
pub const days_in_month = 31
const days_in_year = 12 * days_in_month

// The number of the earliest day that this date could mean.
pub fn Date.first_day(self) -> Int {
  @year * days_in_year + ((@month else 1) - 1) * days_in_month + (@day else 1)
}

// The number of the latest day that this date could mean.
pub fn Date.last_day(self) -> Int {
  @year * days_in_year + ((@month else 12) - 1) * days_in_month + (@day else days_in_month)
}

// Reads 1832, 1832-04 or 1832-04-17.
pub fn Date.parse(text: Str) -> Date? {
  var numbers = List<Int>()
  for part in text.split('-') { numbers.push(try Int.of(try part.parse_digits(10))) }

  year = try Year.of(try numbers.first())
  if numbers.size == 1 { return Date { year } }
  month = try Month.of(numbers[1])
  if numbers.size == 2 { return Date { year, month } }
  if numbers.size > 3 or numbers[2] > length_of(month, year) { return none }
  Date { year, month, day: try Day.of(numbers[2]) }
}

// Every fourth year may be a leap year, since some books keep the Julian calendar.
fn length_of(month: Month, year: Year) -> Int {
  match month {
    2 => if year % 4 == 0 { 29 } else { 28 }
    4 | 6 | 9 | 11 => 30
    else => 31
  }
}

// The date as `parse` reads it, which also sorts in order.
pub fn Date.in_digits(self) -> Text {
  month = @month else return "{@year}"
  day = @day else return "{@year}-{month.zero_pad(2)}"
  "{@year}-{month.zero_pad(2)}-{day.zero_pad(2)}"
}

pub fn Date.in_words(self) -> Text {
  month = @month else return "{@year}"
  day = @day else return "{month_names[month - 1]} {@year}"
  "{day} {month_names[month - 1]} {@year}"
}

// The date with its preposition, as in "on 17 April 1832" or "in 1832".
pub fn Date.as_phrase(self) -> Text {
  if @day is none { "in {@in_words()}" } else { "on {@in_words()}" }
}
