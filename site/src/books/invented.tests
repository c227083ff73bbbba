import ../matching/helpers { survey_of }
import ../rules/answers { Answer }
import ../rules/registry { Registry }
import ./westerveen

fn true_links(books: Books) -> List<Answer> {
  var links = List<Answer>()
  for b, soul in books.truth {
    if books.truth[..b].find(soul) is some(a) { links.push(Answer { a, b, verdict: :same }) }
  }

  links
}

// Works through the queue as a clerk who's never wrong, and returns how many people are left.
fn people_after_a_perfect_clerk(books: Books) -> Int {
  var registry = Registry.of(books.entries) else panic("the entries are possible")
  loop {
    survey = survey_of(registry)
    expect survey.ruled_out.all(it => books.truth[it.pair.a] != books.truth[it.pair.b])
    pair = survey.open.first()?.pair else return survey.people.count()
    is_same = books.truth[pair.a] == books.truth[pair.b]
    expect registry.give(Answer {
      a: pair.a,
      b: pair.b,
      verdict: if is_same { :same } else { :different },
    })
  }
}

test "what really happened in an invented place is never refused" {
  set_time_limit(120s)
  books = invent(each(0..40), each(Extent.hamlet, Extent.village))
  registry = Registry.of(books.entries, true_links(books)) else panic("the truth was refused")
  expect registry.mentions.size == books.truth.size
}

test "a seed always gives the same books, and another seed gives others" {
  expect invent(7, :hamlet) == invent(7, :hamlet) and invent(7, :hamlet) != invent(8, :hamlet)
}

test "the queue leads to everyone in the sample" {
  books = westerveen.books()
  expect books.truth.size == 99 and people_after_a_perfect_clerk(books) == Set.of(books.truth).size
}

test "the queue leads to everyone in an invented hamlet" {
  set_time_limit(120s)
  books = invent(each(0..4), :hamlet)
  expect people_after_a_perfect_clerk(books) == Set.of(books.truth).size
}
