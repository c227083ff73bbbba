// What takes the question's place once there's nothing left to ask.
import icons { Icon }
import ../desk
import ./lifelines { Lifelines }
import ./timeline { Line }

const most_lives_shown = 14

pub view Finished() {
  lines = fullest_lives()

  <section class="finished">
    <Icon name={icons.book_check}/>
    <h1>"The queue is clear"</h1>
    <p>
      "The {desk.survey.people.name_count().with_noun("name", "names")} in these books come to "
      "{desk.survey.people.count().with_noun("person", "people")}."
      if not desk.survey.unsure.is_empty() {
        " You set aside {desk.survey.unsure.size.with_noun("pair", "pairs")} as unsure."
      }
    </p>
    <div class="row">
      <a class="button primary" href="/people">"Read the life histories"</a>
      if not desk.truth.is_empty() {
        <a class="button" href="/answers?marked=true">"Mark my answers"</a>
      }
      <a class="button" href="/books">"Load more books"</a>
    </div>
    if not lines.is_empty() {
      <div class="lives">
        <h2>"The fullest lives"</h2>
        <Lifelines label="The fullest lives" lines={lines}/>
      </div>
    }
  </section>
}

// Those who have the most entries, in order of birth.
fn fullest_lives() -> List<Line> {
  var people = desk.survey.people.all().sorted_by(person => -person.mentions.size)
  people.truncate(most_lives_shown)
  people.sort_by(person => person.born.to)
  people.map(person => Line.leading_to(desk.registry, person, "b. {person.born.in_words()}"))
}
