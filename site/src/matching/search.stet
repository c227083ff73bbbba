// Finds the people whom the clerk may mean by what she has typed.
import text_search
import ../rules/registry { Registry }
import ./people { People, Person }

const most_offered = 30

// The ids of others to compare with this person. Those born at about the same time come first.
// The list is cut short, but never of someone whose whole name is typed, or she couldn't reach
// them.
pub fn others_named(typed: Str, person: Person, registry: Registry, people: People) -> List<Int> {
  wanted = text_search.fold(typed.trim())
  var found = List<Int>()
  for other in people.all().sorted_by(it => (it.born.to - person.born.to).abs()) {
    if other.id == person.id { continue }
    names = other.mentions.map(i => text_search.fold(registry.mentions[i].named.name))
    has_room = found.size < most_offered
    if names.has(wanted) or (has_room and names.any(name => name.contains(wanted))) {
      found.push(other.id)
    }
  }

  found
}
