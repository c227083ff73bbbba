// Says what a correction changed, and why. That goes wherever its entry is quoted or cited.
import ../rules/entries { Entry, Named, Role }
import ../rules/registry { Registry }

// A sentence for each change to the entry at this position, and then the reason. It's empty if the
// entry isn't corrected.
pub fn lines(registry: Registry, at: Size) -> List<Text> {
  correction = registry.amendments.corrections.get(at) else return []
  between(registry.entries[at], correction.entry) + ["Reason: {correction.reason}"]
}

fn between(written: Entry, corrected: Entry) -> List<Text> {
  var facts: List<(Text, Text, Text)> = [
    ("Date", written.date.in_words(), corrected.date.in_words()),
    ("{whose(corrected, :subject)}'s sex", sex_in(written), sex_in(corrected)),
  ]

  for role in Role.all {
    (some(was), some(now)) = (written.named(role), corrected.named(role)) else continue
    who = whose(corrected, role)
    facts.push(("{who}'s name", "“{was.name}”", "“{now.name}”"))
    facts.push(("{who}'s age", age_of(was), age_of(now)))
    facts.push((who, lateness(was), lateness(now)))
  }

  facts
    .filter(((_, was, now)) => was != now)
    .map(((what, was, now)) => "{what}: written as {was}, corrected to {now}.")
}

fn sex_in(entry: Entry) -> Text { entry.sex?.name else "blank" }
fn age_of(named: Named) -> Text { named.age.map(age => "{age}") else "blank" }

fn lateness(named: Named) -> Text {
  if named.is_late { "late" } else { "not late" }
}

// A title, such as "Bride's father", that nobody else in the entry has. A name wouldn't do, since
// a father and his son often share one.
pub fn whose(entry: Entry, role: Role) -> Text {
  title = entry.title_of(role)
  if entry.kind == :marriage and entry.sex is none {
    return "{if (role.child() else role) == :subject { "First" } else { "Second" }} {title}"
  }

  title[..1].upper_ascii() + title[1..]
}
