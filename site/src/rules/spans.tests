fn span(from: Int, to: Int) -> Span { Span { from, to } }

test "a narrow span tightens a chain of others, in both directions" {
  spans = [span(1700, 1900), span(1820, 1822), span(1700, 1900)]
  gaps = [
    Gap { earlier: 0, later: 1, least: 13, most: 55 },
    Gap { earlier: 1, later: 2, least: 13, most: 55 },
  ]

  expect narrow(spans, gaps) == [span(1765, 1809), span(1820, 1822), span(1833, 1877)]
}

test "a day can't come after itself" {
  expect narrow([span(1700, 1900)], [Gap { earlier: 0, later: 0, least: 13, most: 55 }]) is none
}

type Small = Int where 0 <= it <= 5
type Position = Int where 0 <= it <= 2

test "narrowing agrees with trying every choice of three days" (
  ends: [(Small, Small); 3],
  rules: List<(Position, Position, Small, Small)>,
) {
  spans = ends.map(((a, b)) => span(min(a, b), max(a, b)))
  gaps = rules[..min(rules.size, 3)].map(((earlier, later, a, b)) => {
    Gap { earlier, later, least: min(a, b) - 2, most: max(a, b) - 1 }
  })

  var solutions = List<List<Int>>()
  for code in 0..216 {
    years: List<Int> = [code % 6, code / 6 % 6, code / 36]
    is_inside = [0, 1, 2].all(i => spans[i].from <= years[i] <= spans[i].to)
    is_kept = gaps.all(gap => gap.least <= years[gap.later] - years[gap.earlier] <= gap.most)
    if is_inside and is_kept { solutions.push(years) }
  }

  expected = [0, 1, 2].filter_map(i => {
    seen = solutions.map(years => years[i])
    span(try seen.min(), try seen.max())
  })

  expect narrow(spans, gaps) == if solutions.is_empty() { none } else { some(expected) }
}

test "a gap in calendar years takes no notice of the day" {
  (june_1820, to_1900) = (span(1820 * 372 + 160, 1820 * 372 + 160), span(1700, 1900).to_days())
  gap = Gap { earlier: 0, later: 1, least: 13, most: 55, unit: :calendar_years }
  expect narrow([june_1820, to_1900], [gap]) == [june_1820, span(1833, 1875).to_days()]
  expect narrow([to_1900, june_1820], [gap]) == [span(1765, 1807).to_days(), june_1820]
}
