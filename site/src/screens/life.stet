// One person's life history, with their family and the links that are still in question.
import browser
import icons { Icon }
import router
import widgets/combobox
import ../desk
import ../matching/catalog { Pair }
import ../matching/people { Person }
import ../matching/search { others_named }
import ../matching/survey { in_order }
import ../parts/amended { Amended }
import ../parts/lifelines { Lifelines }
import ../parts/pair_link { PairLink, address_of }
import ../parts/timeline
import ../words/history
import ../words/reasons
import ./layout { Layout }

// Any of a person's mentions leads to them, so an address outlasts links and their undoing.
view Life(mention: Int) at "/people/{mention}" in Layout {
  if not desk.survey.people.has(mention) {
    <title>"Nobody"</title>
    <main class="flow"><p class="empty">"These books have nobody at that address."</p></main>
    return
  }

  person = desk.survey.people.at(mention)

  <title>"{person.name} · One Life, Several Records"</title>
  <main class="flow">
    <header>
      <hgroup>
        <h1>{person.name}</h1>
        <p>
          "Born {person.born.in_words()} · died {person.died.in_words()} · {person.mentions.size.with_noun("entry", "entries")}"
        </p>
      </hgroup>
      <div class="row on-screen">
        <button on.click={Window.print()}><Icon name={icons.printer}/>"Print"</button>
        <button class="primary" on.click={export(person)}>
          <Icon name={icons.download}/>"Export life history"
        </button>
      </div>
    </header>
    <div class="life">
      <Events person={person}/>
      <div class="beside">
        <section class="sheet">
          <h2>"Family"</h2>
          <Lifelines
            label="The family's possible years"
            lines={timeline.family(desk.registry, desk.survey.people, person)}
          />
        </section>
        <Undecided person={person}/>
      </div>
    </div>
  </main>
}

fn export(person: Person) {
  text = history.document(desk.registry, desk.survey, person)
  Files.download(File([text], "{person.name}, born {person.born.in_words()}.txt"))
}

view Events(person: Person) {
  <section class="sheet">
    <h2>"Life history"</h2>
    <ol class="events">
      for mention in person.mentions {
        entry = desk.registry.entry_of(mention)
        role = desk.registry.mentions[mention]
        <li
          class="kind-{entry.kind.name}"
          class.own={role.is_birth() or role.is_marriage() or role.is_death()}
        >
          <time>{entry.date.in_words()}</time>
          <p>{history.event(desk.registry, person, mention)}</p>
          if not entry.note.is_empty() { <p class="note">{entry.note}</p> }
          <cite>{entry.citation()}</cite>
          <Amended entry={role.entry}/>
        </li>
      }
    </ol>
  </section>
}

view Undecided(person: Person) {
  questions = desk.survey.questions_about(person)

  <section class="undecided">
    <h2>"Still in question"</h2>
    for doubt in history.doubts(desk.survey, person) { <p class="doubt">{doubt}</p> }
    if questions.is_empty() {
      <p class="muted">"The queue has nothing more to ask about {person.name}."</p>
    } else {
      <ul class="on-screen">
        for i, question in questions key i { <li><PairLink pair={question.pair}/></li> }
      </ul>
    }
    <ComparePicker person={person}/>
  </section>
}

// The queue only asks about namesakes, so this is the way to a nickname or a married name.
view ComparePicker(person: Person) {
  var typed = ""

  <label class="on-screen">
    "Compare with someone else"
    <combobox.Combobox
      placeholder="Type a name"
      text={@typed}
      options={others_named(@typed, person, desk.registry, desk.survey.people)}
      no_options="Nobody has that name."
      on.input={@typed = value}
      on.pick={router.push(address_of(in_order(desk.registry, Pair {
        a: person.mentions[0],
        b: value,
      })))}
    >
      view row(id) {
        "{reasons.name_at(desk.registry, id)} ({reasons.part(desk.registry, id)})"
      }
    </combobox.Combobox>
  </label>
}
