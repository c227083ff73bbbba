fn date(text: Str) -> Date { Date.parse(text) else panic("that isn't a date") }

test "a date may leave out its day or its month" {
  expect date("1832-04-17").as_phrase() == "on 17 April 1832"
  expect date("1832-12").as_phrase() == "in December 1832"
  expect date("1832").as_phrase() == "in 1832"
}

test "a date is written as it was read" {
  text = each("1832-04-07", "1832-04", "1700-02-29")
  expect date(text).in_digits() == text
}

test "what isn't a date is refused" {
  for text in [
    "", "32", "1832-13", "1832-04-31", "1831-02-29", "1832-04-0", "17-04-1832", "1832-",
  ] {
    expect Date.parse(text) is none
  }

  expect Date.parse("1832-04-17-1") is none and Date.parse("99999999999999999999") is none
}

test "a vague date covers each day that it could mean" {
  expect date("1832").first_day() == date("1832-01-01").first_day()
  expect date("1832").last_day() == date("1832-12-31").last_day()
  expect date("1832-04").last_day() < date("1832-05").first_day()
  expect date("1832").last_day() < date("1833").first_day()
}

test "a day's number is put into words, and gives way if no calendar has it" {
  expect day_in_words(date("1832-01-01").first_day(), -1) == "1 January 1832"
  expect day_in_words(date("1832").last_day(), 1) == "31 December 1832"
  expect day_in_words(date("1831-02").last_day(), -1) == "28 February 1831"
  expect day_in_words(date("1831-02").last_day(), 1) == "1 March 1831"
}
