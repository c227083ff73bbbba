// The queue, which asks about one pair at a time.
import icons { Icon }
import router
import widgets/shortcuts
import ../asking
import ../desk
import ../matching/catalog { Pair }
import ../matching/evidence { Strength }
import ../parts/comparison { Comparison }
import ../parts/corrector { Corrector }
import ../parts/finished { Finished }
import ../parts/margin { Margin }
import ../parts/pair_link { address_of, names_of }
import ../parts/single_click { SingleClickButton }
import ../parts/slip { Slip }
import ../rules/answers { Verdict }
import ../words/reasons
import ./layout { Layout }

view Queue() at "/" in Layout {
  var correcting: Size? = none

  // The pair goes in the address, so that it's still before her if the queue's order changes.
  fn correct(pair: Pair, mention: Int) {
    @correcting = desk.registry.mentions[mention].entry
    router.replace(address_of(pair))
  }

  <title>"Queue · One Life, Several Records"</title>
  <main class="desk">
    if asking.pair is some(pair) {
      <section class="question">
        <Heading pair={pair}/>
        <div class="slips">
          <Slip mention={pair.a} on.correct={correct(pair, pair.a)}/>
          <Slip mention={pair.b} on.correct={correct(pair, pair.b)}/>
        </div>
        <Comparison pair={pair}/>
        <Verdicts pair={pair}/>
      </section>
    } else {
      <Finished/>
    }
    <Margin current={asking.pair} on.undo={asking.undo()}/>
    if @correcting is some(at) { <Corrector at={at} on.close={@correcting = none}/> }
  </main>
}

view Heading(pair: Pair) {
  people = desk.survey.people
  question = desk.survey.question(desk.catalog, pair)
  (one, other) = (people.at(pair.a), people.at(pair.b))

  <header>
    <h1 aria-live="polite">
      if desk.catalog.namings.are_namesakes(one.mentions, other.mentions) {
        "Is this the same {one.name}?"
      } else {
        "Are {one.name} and {other.name} one person?"
      }
    </h1>
    if people.are_one(pair) {
      <p class="alert success">
        <span>"Your links have already made these one person."</span>
        <a href="/">"Go on with the queue"</a>
      </p>
    } else if desk.survey.obstacle(desk.registry, pair) is some(obstacle) {
      <p class="alert danger" role="alert">
        <span>
          <strong>"Ruled out. {reasons.heading(obstacle)}. "</strong>
          {reasons.explanation(desk.registry, obstacle)}
        </span>
        <a href="/">"Go on with the queue"</a>
      </p>
    } else {
      strength = Strength.of(question.score)
      <p class="why">
        <span class="badge" class.success={strength == :strong} class.warning={strength == :weak}>
          {strength.title}
        </span>
        if question.shared is some(shared) {
          <span>"Suggested by your links. {reasons.suggestion(people, pair, shared)}"</span>
        }
      </p>
    }
  </header>
}

view Verdicts(pair: Pair) {
  <div class="verdicts" role="group" aria-label="Your answer">
    <Family/>
    for verdict in Verdict.all {
      <Choice
        title={verdict.title}
        keys={asking.key_for(verdict)}
        class.primary={verdict == :same}
        disabled={not desk.survey.can_answer(desk.registry, pair, verdict)}
        on.choose={asking.answer(verdict)}
      >
        match verdict {
          :same => <Icon name={icons.link}/>
          :different => <Icon name={icons.split}/>
          :unsure => <Icon name={icons.circle_help}/>
        }
      </Choice>
      if verdict == :same {
        <Choice
          title={asking.family_title}
          keys={asking.family_key}
          aria-describedby={if asking.kin.is_empty() { none } else { "family" }}
          disabled={asking.kin.is_empty()}
          on.choose={asking.link_with_family()}
        >
          <Icon name={icons.users}/>
        </Choice>
      }
    }
  </div>
}

view Family() {
  if asking.kin.is_empty() { return }

  <p id="family" class="family">
    "“With family” also links "
    for i, kin in asking.kin key i {
      if i > 0 { "; " }
      <span>"{kin.relation.title.lower_ascii()} "<strong>{names_of(kin.pair)}</strong></span>
    }
    "."
  </p>
}

view Choice(title: Str, keys: shortcuts.Keys, on.choose, children: view(), ...button) {
  <SingleClickButton class="choice" aria-label={title} on.press={on.choose()} ...>
    children()
    {title}
    <span class="wide-only" aria-hidden="true"><shortcuts.KeyCaps keys={keys}/></span>
  </SingleClickButton>
}
