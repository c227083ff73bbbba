// Finds the people whom the clerk may mean by what she has typed.
import text_search
import ./people { People, Person }

const most_offered = 30

// The ids of others to compare with this person. Those born at about the same time come first.
pub fn others_named(typed: Str, person: Person, people: People) -> List<Int> {
  var found = people.all().filter(it => it.id != person.id and text_search.contains(it.name, typed))
  found.sort_by(it => (it.born.to - person.born.to).abs())
  found.truncate(most_offered)
  found.map(it => it.id)
}
