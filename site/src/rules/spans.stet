// Narrows spans of years, given how far apart some of those years have to be. It knows nothing of
// people: each span stands for one unknown year, and a gap names two of them by position.

// The years from `from` to `to`, with both included. It's empty if `from` is the later.
pub data Span { from: Int, to: Int }

// The year at `later` comes from `least` to `most` years after the one at `earlier`.
pub data Gap { earlier: Size, later: Size, least: Int, most: Int }

pub fn Span.has(self, year: Int) -> Bool { @from <= year <= @to }
pub fn Span.is_empty(self) -> Bool { @from > @to }
pub fn Span.width(self) -> Int { @to - @from + 1 }

pub fn Span.overlap(self, other: Span) -> Span {
  Span { from: max(@from, other.from), to: min(@to, other.to) }
}

pub fn Span.in_words(self) -> Text {
  if @from == @to { "{@from}" } else { "{@from}–{@to}" }
}

// What's left of a gap's two spans, once each has lost the years that the other can't match.
pub fn Gap.trim(self, earlier: Span, later: Span) -> (Span, Span) {
  (
    earlier.overlap(Span { from: later.from - @most, to: later.to - @least }),
    later.overlap(Span { from: earlier.from + @least, to: earlier.to + @most }),
  )
}

pub spec fn is_within(years: [Int], spans: [Span]) -> Bool {
  years.size == spans.size and every i in 0..spans.size { spans[i].has(years[i]) }
}

spec fn keeps(years: [Int], gap: Gap) -> Bool {
  gap.earlier < years.size
    and gap.later < years.size
    and gap.least <= years[gap.later] - years[gap.earlier] <= gap.most
}

pub spec fn keeps_all(years: [Int], gaps: [Gap]) -> Bool {
  every gap in gaps { keeps(years, gap) }
}

// A choice of one year from each span that keeps every gap.
pub spec fn is_solution(years: [Int], spans: [Span], gaps: [Gap]) -> Bool {
  is_within(years, spans) and keeps_all(years, gaps)
}

spec fn is_inside(inner: [Span], outer: [Span]) -> Bool {
  inner.size == outer.size
    and every i in 0..outer.size { outer[i].from <= inner[i].from <= inner[i].to <= outer[i].to }
}

pub fn earliest(spans: [Span]) -> List<Int> { spans.map(span => span.from) }
pub fn latest(spans: [Span]) -> List<Int> { spans.map(span => span.to) }

// Returns the narrowest spans that still hold every solution, or none if there's no solution.
pub fn narrow(spans: [Span], gaps: [Gap]) -> List<Span>? {
  require every gap in gaps { gap.earlier < spans.size and gap.later < spans.size }

  // No year that's possible is lost.
  claim every years: List<Int> {
    if is_solution(years, spans, gaps) { result is some(narrowed) and is_within(years, narrowed) }
  }

  // Both ends of each span are possible.
  claim if result is some(narrowed) {
    is_solution(earliest(narrowed), spans, gaps) and is_solution(latest(narrowed), spans, gaps)
  }

  if spans.any(span => span.is_empty()) { return none }
  var narrowed: List<Span> = spans
  loop {
    invariant is_inside(narrowed, spans)

    var is_settled = true
    for at, gap in gaps {
      invariant if is_settled {
        every done in gaps[..at] {
          keeps(earliest(narrowed), done) and keeps(latest(narrowed), done)
        }
      }

      (earlier, later) = gap.trim(narrowed[gap.earlier], narrowed[gap.later])
      if earlier.is_empty() or later.is_empty() { return none }
      if earlier == narrowed[gap.earlier] and later == narrowed[gap.later] { continue }
      narrowed[gap.earlier] = earlier
      narrowed[gap.later] = later
      is_settled = false
    }

    if is_settled { return narrowed }
  }
}
