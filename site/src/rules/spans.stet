// Narrows spans of days, given how far apart some of those days have to be. It knows nothing of
// people: each span stands for one unknown day, and a gap names two of them by position.
import ./dates { days_in_year, year_of }
import ./possible { earliest, latest }

// The days, or the years, from `from` to `to`, with both included. It's empty if `from` is the
// later.
pub data Span { from: Int, to: Int }

// From any day of 1820 to any day of 1833 is 13 calendar years.
pub type Unit = days | calendar_years

// The day at `later` comes from `least` to `most` units after the one at `earlier`.
pub data Gap { earlier: Size, later: Size, least: Int, most: Int, unit: Unit = :days }

pub fn Span.has(self, point: Int) -> Bool { @from <= point <= @to }
pub fn Span.is_empty(self) -> Bool { @from > @to }
pub fn Span.width(self) -> Int { @to - @from + 1 }

pub fn Span.overlap(self, other: Span) -> Span {
  Span { from: max(@from, other.from), to: min(@to, other.to) }
}

pub fn Span.in_words(self) -> Text {
  if @from == @to { "{@from}" } else { "{@from}–{@to}" }
}

// The years that these days touch.
pub fn Span.to_years(self) -> Span { Span { from: year_of(@from), to: year_of(@to) } }

// All the days of these years.
pub fn Span.to_days(self) -> Span {
  Span { from: @from * days_in_year, to: (@to + 1) * days_in_year - 1 }
}

// What's left of a gap's two spans, once each has lost the days that the other can't match.
pub fn Gap.trim(self, earlier: Span, later: Span) -> (Span, Span) {
  (
    earlier.overlap(reach(later, -@most, -@least, @unit)),
    later.overlap(reach(earlier, @least, @most, @unit)),
  )
}

// The days that come from `least` to `most` units after one of these.
fn reach(days: Span, least: Int, most: Int, unit: Unit) -> Span {
  match unit {
    :days => Span { from: days.from + least, to: days.to + most }
    :calendar_years =>
      Span { from: year_of(days.from) + least, to: year_of(days.to) + most }.to_days()
  }
}

pub spec fn is_within(days: [Int], spans: [Span]) -> Bool {
  days.size == spans.size and every i in 0..spans.size { spans[i].from <= days[i] <= spans[i].to }
}

spec fn keeps(days: [Int], gap: Gap) -> Bool {
  gap.earlier < days.size
    and gap.later < days.size
    and gap.least <= distance(days[gap.earlier], days[gap.later], gap.unit) <= gap.most
}

spec fn distance(earlier: Int, later: Int, unit: Unit) -> Int {
  match unit {
    :days => later - earlier
    :calendar_years => later.floor_div(days_in_year) - earlier.floor_div(days_in_year)
  }
}

pub spec fn keeps_all(days: [Int], gaps: [Gap]) -> Bool {
  every gap in gaps { keeps(days, gap) }
}

// A choice of one day from each span that keeps every gap.
pub spec fn is_solution(days: [Int], spans: [Span], gaps: [Gap]) -> Bool {
  is_within(days, spans) and keeps_all(days, gaps)
}

spec fn is_inside(inner: [Span], outer: [Span]) -> Bool {
  inner.size == outer.size
    and every i in 0..outer.size { outer[i].from <= inner[i].from <= inner[i].to <= outer[i].to }
}

// Returns the narrowest spans that still hold every solution, or none if there's no solution.
pub fn narrow(spans: [Span], gaps: [Gap]) -> List<Span>? {
  require every gap in gaps { gap.earlier < spans.size and gap.later < spans.size }

  // No day that's possible is lost.
  claim every days: List<Int> {
    if is_solution(days, spans, gaps) { result is some(narrowed) and is_within(days, narrowed) }
  }

  // Both ends of each span are possible.
  claim if result is some(narrowed) {
    is_solution(earliest(narrowed), spans, gaps) and is_solution(latest(narrowed), spans, gaps)
  }

  if spans.any(span => span.is_empty()) { return none }
  var narrowed: List<Span> = spans
  loop {
    invariant is_inside(narrowed, spans)

    var is_settled = true
    for at, gap in gaps {
      invariant if is_settled {
        every done in gaps[..at] {
          keeps(earliest(narrowed), done) and keeps(latest(narrowed), done)
        }
      }

      (earlier, later) = gap.trim(narrowed[gap.earlier], narrowed[gap.later])
      if earlier.is_empty() or later.is_empty() { return none }
      if earlier == narrowed[gap.earlier] and later == narrowed[gap.later] { continue }
      narrowed[gap.earlier] = earlier
      narrowed[gap.later] = later
      is_settled = false
    }

    if is_settled { return narrowed }
  }
}
