// The queue, which asks about one pair at a time.
import icons { Icon }
import router
import widgets/shortcuts
import widgets/toasts
import ../desk
import ../matching/catalog { Pair }
import ../matching/evidence { Strength }
import ../parts/comparison { Comparison }
import ../parts/margin { Margin }
import ../parts/pair_link { address_of }
import ../parts/slip { Slip }
import ../rules/answers { Answer, Verdict }
import ../words/reasons
import ./layout { Layout }

type Command = answer(Verdict) | undo

table key_for(verdict: Verdict) -> shortcuts.Keys {
  :same      => "s"
  :different => "d"
  :unsure    => "u"
}

const commands = Verdict.all.map(verdict => {
  shortcuts.Command { id: Command.answer(verdict), label: verdict.title, keys: key_for(verdict) }
}) + [shortcuts.Command { id: Command.undo, label: "Undo", keys: "z" }]

// With `a` and `b`, it asks about those two mentions in place of the next pair.
view Queue(a: Int? = none, b: Int? = none) at "/" in Layout {
  var listener = shortcuts.Listener()
  live pair = chosen_pair(a, b) else desk.survey.open.first()?.pair

  fn answer(verdict: Verdict) {
    asked = copy (@pair else return)
    if not desk.survey.can_answer(desk.registry, asked, verdict) { return }
    if not desk.give(Answer { a: asked.a, b: asked.b, verdict }) {
      return toasts.show("That answer no longer fits the others.", kind: :error)
    }

    router.replace("/")
  }

  // The pair comes back, since she'll most likely want to answer it differently.
  fn undo() {
    last = copy (desk.registry.answers.last() else return)
    desk.undo(last)
    router.replace(address_of(Pair.of(last)))
  }

  fn hear(key: KeyEvent) {
    // A key that's held down would answer pairs that she hasn't read.
    if key.repeat { return }
    match @listener.press(key, commands) else return {
      :answer(verdict) => answer(verdict)
      :undo => undo()
    }
  }

  <title>"Queue · One Life, Several Records"</title>
  <main class="desk" on.keydown={hear(event)}>
    if @pair is some(pair) {
      <section class="question">
        <Heading pair={pair}/>
        <div class="slips"><Slip mention={pair.a}/><Slip mention={pair.b}/></div>
        <Comparison pair={pair}/>
        <Verdicts pair={pair} on.answer={answer(value)}/>
      </section>
    } else {
      <Finished/>
    }
    <Margin current={@pair} on.undo={undo()}/>
  </main>
}

view Finished() {
  <section class="finished">
    <Icon name={icons.book_check}/>
    <h1>"The queue is clear"</h1>
    <p>
      "The {desk.registry.mentions.size.with_noun("name", "names")} in these books come to "
      "{desk.survey.people.count().with_noun("person", "people")}."
      if not desk.survey.unsure.is_empty() {
        " You set aside {desk.survey.unsure.size.with_noun("pair", "pairs")} as unsure."
      }
    </p>
    <div class="row">
      <a class="button primary" href="/people">"Read the life histories"</a>
      if not desk.truth.is_empty() {
        <a class="button" href="/answers?marked=true">"Mark my answers"</a>
      }
      <a class="button" href="/books">"Load more books"</a>
    </div>
  </section>
}

fn chosen_pair(a: Int?, b: Int?) -> Pair? {
  pair = Pair { a: try a, b: try b }
  if desk.survey.people.has(pair.a) and desk.survey.people.has(pair.b) { pair } else { none }
}

view Heading(pair: Pair) {
  people = desk.survey.people
  question = desk.survey.question(desk.catalog, pair)
  (one, other) = (people.at(pair.a), people.at(pair.b))

  <header>
    <h1 aria-live="polite">
      if evidence.are_namesakes(desk.catalog, one, other) {
        "Is this the same {one.name}?"
      } else {
        "Are {one.name} and {other.name} one person?"
      }
    </h1>
    if people.are_one(pair) {
      <p class="alert success">"Your links have already made these one person."</p>
    } else if desk.survey.obstacle(desk.registry, pair) is some(obstacle) {
      <p class="alert danger" role="alert">
        <span>
          <strong>"Ruled out. {reasons.heading(obstacle)}. "</strong>
          {reasons.explanation(desk.registry, obstacle)}
        </span>
      </p>
    } else {
      strength = Strength.of(question.score)
      <p class="why">
        <span class="badge" class.success={strength == :strong} class.warning={strength == :weak}>
          {strength.title}
        </span>
        if question.shared is some(shared) {
          <span>"Suggested by your links. {reasons.suggestion(people, shared)}"</span>
        }
      </p>
    }
  </header>
}

view Verdicts(pair: Pair, on.answer: Verdict) {
  <div class="verdicts" role="group" aria-label="Your answer">
    for verdict in Verdict.all {
      // The second click of a double click would land on a pair that she hasn't read.
      <button
        class.primary={verdict == :same}
        aria-label={verdict.title}
        disabled={not desk.survey.can_answer(desk.registry, pair, verdict)}
        on.click={if event.click_count < 2 { on.answer(verdict) }}
      >
        match verdict {
          :same => <Icon name={icons.link}/>
          :different => <Icon name={icons.split}/>
          :unsure => <Icon name={icons.circle_help}/>
        }
        {verdict.title}
        <span class="wide-only" aria-hidden="true">
          <shortcuts.KeyCaps keys={key_for(verdict)}/>
        </span>
      </button>
    }
  </div>
}
