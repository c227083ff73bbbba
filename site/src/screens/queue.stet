// The queue, which asks about one pair at a time.
import icons { Icon }
import router
import widgets/toasts
import ../desk
import ../matching/catalog { Pair }
import ../matching/evidence { Strength }
import ../parts/comparison { Comparison }
import ../parts/slip { Slip }
import ../rules/answers { Answer, Verdict }
import ../words/reasons
import ./layout { Layout }

// With `a` and `b`, it asks about those two mentions in place of the next pair.
view Queue(a: Int? = none, b: Int? = none) at "/" in Layout {
  live pair = chosen_pair(a, b) else desk.survey.open.first()?.pair

  fn answer(verdict: Verdict) {
    asked = copy (@pair else return)
    if not desk.give(Answer { a: asked.a, b: asked.b, verdict }) {
      return toasts.show("That answer no longer fits the others.", kind: :error)
    }

    router.replace("/")
  }

  <title>"Queue · One Life, Several Records"</title>
  <main class="desk">
    if @pair is some(pair) {
      <section class="question">
        <Heading pair={pair}/>
        <div class="slips"><Slip mention={pair.a}/><Slip mention={pair.b}/></div>
        <Comparison pair={pair}/>
        <Verdicts pair={pair} on.answer={answer(value)}/>
      </section>
    } else {
      <section class="question"><h1>"The queue is clear"</h1></section>
    }
  </main>
}

fn chosen_pair(a: Int?, b: Int?) -> Pair? {
  pair = Pair { a: try a, b: try b }
  if desk.survey.people.has(pair.a) and desk.survey.people.has(pair.b) { pair } else { none }
}

fn is_joined(pair: Pair) -> Bool {
  desk.registry.person_of(pair.a) == desk.registry.person_of(pair.b)
}

// Whether this answer is possible, and would say something new.
fn can_answer(pair: Pair, verdict: Verdict) -> Bool {
  if is_joined(pair) { return false }
  obstacle = desk.survey.obstacle(desk.registry, pair)
  match verdict {
    :same => obstacle is none
    :different => obstacle is not some(:judged_different(_))
    :unsure => obstacle is none and not desk.survey.is_unsure(desk.registry, pair)
  }
}

view Heading(pair: Pair) {
  people = desk.survey.people
  question = desk.survey.question(desk.catalog, pair)
  (one, other) = (people.at(pair.a), people.at(pair.b))

  <header>
    <h1 aria-live="polite">
      if evidence.are_namesakes(desk.catalog, one, other) {
        "Is this the same {one.name}?"
      } else {
        "Are {one.name} and {other.name} one person?"
      }
    </h1>
    if is_joined(pair) {
      <p class="alert success">"Your links have already made these one person."</p>
    } else if desk.survey.obstacle(desk.registry, pair) is some(obstacle) {
      <p class="alert danger" role="alert">
        <span>
          <strong>"Ruled out. {reasons.heading(obstacle)}. "</strong>
          {reasons.explanation(desk.registry, obstacle)}
        </span>
      </p>
    } else {
      strength = Strength.of(question.score)
      <p class="why">
        <span class="badge" class.success={strength == :strong} class.warning={strength == :weak}>
          {strength.title}
        </span>
        if question.shared is some(shared) {
          <span>"Suggested by your links. {reasons.suggestion(people, shared)}"</span>
        }
      </p>
    }
  </header>
}

view Verdicts(pair: Pair, on.answer: Verdict) {
  <div class="verdicts" role="group" aria-label="Your answer">
    for verdict in Verdict.all {
      // The second click of a double click would land on a pair that she hasn't read.
      <button
        class.primary={verdict == :same}
        disabled={not can_answer(pair, verdict)}
        on.click={if event.click_count < 2 { on.answer(verdict) }}
      >
        match verdict {
          :same => <Icon name={icons.link}/>
          :different => <Icon name={icons.split}/>
          :unsure => <Icon name={icons.circle_help}/>
        }
        {verdict.title}
      </button>
    }
  </div>
}
