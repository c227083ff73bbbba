// Dates as old books give them, where the day or the month may be missing.

pub const first_year = 1500
pub const last_year = 2100

pub type Year = Int where first_year <= it <= last_year
pub type Month = Int where 1 <= it <= 12
pub type Day = Int where 1 <= it <= 31

pub data Date { year: Year, month: Month? = none, day: Day? = none }

const month_names: List<Text> = [
  "January", "February", "March", "April", "May", "June",
  "July", "August", "September", "October", "November", "December",
]

// Days are numbered from 0 as if every month had 31. That keeps them in order, and puts the same
// day of another month or year a fixed number away.
pub const days_in_month = 31
pub const days_in_year = 12 * days_in_month

pub fn year_of(day: Int) -> Int { day.floor_div(days_in_year) }

// The number of the earliest day that this date could mean.
pub fn Date.first_day(self) -> Int {
  month = @month else return @year * days_in_year
  @year * days_in_year + (month - 1) * days_in_month + (@day else 1) - 1
}

// The number of the latest day that this date could mean.
pub fn Date.last_day(self) -> Int {
  month = @month else return (@year + 1) * days_in_year - 1
  @year * days_in_year + (month - 1) * days_in_month + (@day else days_in_month) - 1
}

// A day's number in words. One that no calendar has, such as 30 February, gives way to the nearest
// real day in the direction of `step`, which is 1 or -1.
pub fn day_in_words(number: Int, step: Int) -> Text {
  (year, within) = (year_of(number), number.floor_mod(days_in_year))
  (month, day) = (within / days_in_month + 1, within % days_in_month + 1)
  if day > length_of(month, year) { return day_in_words(number + step, step) }
  "{day} {month_names[month - 1]} {year}"
}

// Reads 1832, 1832-04 or 1832-04-17.
pub fn Date.parse(text: Str) -> Date? {
  var numbers = List<Int>()
  for part in text.split('-') { numbers.push(try Int.of(try part.parse_digits(10))) }

  year = try Year.of(try numbers.first())
  if numbers.size == 1 { return Date { year } }
  month = try Month.of(numbers[1])
  if numbers.size == 2 { return Date { year, month } }
  if numbers.size > 3 or numbers[2] > length_of(month, year) { return none }
  Date { year, month, day: try Day.of(numbers[2]) }
}

// Every fourth year may be a leap year, since some books keep the Julian calendar.
fn length_of(month: Month, year: Int) -> Int {
  match month {
    2 => if year % 4 == 0 { 29 } else { 28 }
    4 | 6 | 9 | 11 => 30
    else => 31
  }
}

// The date as `parse` reads it, which also sorts in order.
pub fn Date.in_digits(self) -> Text {
  month = @month else return "{@year}"
  day = @day else return "{@year}-{month.zero_pad(2)}"
  "{@year}-{month.zero_pad(2)}-{day.zero_pad(2)}"
}

pub fn Date.in_words(self) -> Text {
  month = @month else return "{@year}"
  day = @day else return "{month_names[month - 1]} {@year}"
  "{day} {month_names[month - 1]} {@year}"
}

// The date with its preposition, as in "on 17 April 1832" or "in 1832".
pub fn Date.as_phrase(self) -> Text {
  if @day is none { "in {@in_words()}" } else { "on {@in_words()}" }
}
