// The queue's margin: how far the work has got, what the last answer changed, and what comes next.
import icons { Icon }
import ../asking
import ../desk { Report }
import ../matching/catalog { Pair }
import ../matching/effects { Shift }
import ../matching/survey { Question }
import ../words/reasons
import ./pair_link { PairLink, names_of }

// A list in the margin shows this many, and counts the rest.
const most_shown = 3

pub view Margin(current: Pair?, on.undo) {
  people = desk.survey.people
  others =
    desk.survey.open.filter(it => current.map(pair => people.ids(pair)) != people.ids(it.pair))

  <aside>
    <Progress/>
    if desk.report is some(report) {
      <Changes report={report}/>
    } else if desk.registry.answers.is_empty() {
      <Introduction/>
    }
    if not desk.registry.answers.is_empty() {
      <button class="small" aria-label="Undo last answer" on.click={on.undo()}>
        <Icon name={icons.undo_2}/>
        "Undo last answer"
        <kbd class="wide-only">"Z"</kbd>
      </button>
    }
    <Questions class="next" title="Up next" questions={others}/>
    <Questions class="unsure" title="Set aside as unsure" questions={desk.survey.unsure}/>
  </aside>
}

view Progress() {
  <dl class="progress">
    <div><dt>"waiting"</dt><dd>{desk.survey.open.size.with_commas()}</dd></div>
    <div><dt>"answered"</dt><dd>{desk.registry.answers.size.with_commas()}</dd></div>
    <div><dt>"ruled out"</dt><dd>{desk.survey.ruled_out.size.with_commas()}</dd></div>
  </dl>
}

view Introduction() {
  <section class="introduction">
    <h2>"The same few names, for generations"</h2>
    <p>"Read the two entries, and say whether the marked names are one person."</p>
    <p>
      "Each link tightens the years in which people could have been born, brings up their relatives, "
      "and rules out pairs that no longer fit. Any answer can be undone."
    </p>
  </section>
}

view Changes(report: Report) {
  effects = report.effects
  pairs = report.answers.map(Pair.of)
  people = desk.survey.people
  answered = pairs.map(pair => people.ids(pair))
  ruled_out = effects.ruled_out.filter(it => not answered.has(people.ids(it.pair)))
  reopened = effects.reopened.filter(it => not answered.has(people.ids(it.pair)))

  <section class="changes" role="status">
    <h2>"{title_of(report)}: {names_of(pairs[0])}"</h2>
    if pairs.size > 1 {
      <h3>
        if report.is_undo { "Also undone" } else { "Also linked" }
      </h3>
      <ul class="also">
        for i, pair in pairs[1..] key i { <li>{names_of(pair)}</li> }
      </ul>
    }
    if effects.shifts.is_empty() {
      <p>"No birth years changed."</p>
    } else {
      <h3>
        if report.is_undo { "Birth years restored" } else { "Birth years tightened" }
      </h3>
      <ul class="shifts">
        for i, shift in first_few(effects.shifts) key i { <ShiftRow shift={shift}/> }
      </ul>
      <More count={effects.shifts.size}/>
    }
    if not ruled_out.is_empty() {
      <h3>"Now ruled out"</h3>
      <ul class="ruled-out">
        for i, found in first_few(ruled_out) key i {
          <li>
            <PairLink pair={found.pair}/>
            <small class="reason">{reasons.heading(found.obstacle)}</small>
          </li>
        }
      </ul>
      <More count={ruled_out.size}/>
    }
    if not effects.suggested.is_empty() {
      <p>"Suggests {effects.suggested.size.with_noun("link", "links")} among relatives."</p>
    }
    if not reopened.is_empty() {
      <p>"Reopens {reopened.size.with_noun("pair", "pairs")} that it had ruled out."</p>
    }
  </section>
}

fn title_of(report: Report) -> Text {
  if report.is_undo { return "Undone" }
  if report.answers.size > 1 { asking.family_title } else { report.answers[0].verdict.title }
}

view ShiftRow(shift: Shift) {
  <li>
    <span>{reasons.name_at(desk.registry, shift.mention)}</span>
    <span class="years">
      <del>{shift.was.in_words()}</del>" → "<ins>{shift.now.in_words()}</ins>
    </span>
  </li>
}

view Questions(title: Str, questions: List<Question>, ...section) {
  if not questions.is_empty() {
    <section ...>
      <h3>{title}</h3>
      <ul>
        for i, question in first_few(questions) key i { <li><PairLink pair={question.pair}/></li> }
      </ul>
      <More count={questions.size}/>
    </section>
  }
}

fn first_few<T>(items: [T]) -> [T] { items[..min(items.size, most_shown)] }

view More(count: Int) {
  if count > most_shown {
    <small class="more">"and {(count - most_shown).with_commas()} more"</small>
  }
}
