// All that's known of two people, side by side, with what a link would make of their years.
import ../desk
import ../matching/catalog { Pair, Relation }
import ../matching/evidence { Agreement }
import ../matching/people { Person }
import ../rules/answers { Answer }
import ../rules/spans { Span }
import ../words/reasons
import ./lifelines { Lifelines }
import ./timeline { Line }

pub view Comparison(pair: Pair) {
  one = desk.survey.people.at(pair.a)
  other = desk.survey.people.at(pair.b)
  joined = line_if_linked(pair)

  <div class="comparison">
    <dl>
      <Years title="Born" left={one.born} right={other.born} joined={joined?.born}/>
      <Years title="Died" left={one.died} right={other.died} joined={joined?.died}/>
      for relation in Relation.all {
        <Relatives relation={relation} one={one} other={other}/>
      }
      if one.mentions.size > 1 or other.mentions.size > 1 {
        <div class="fact">
          <dt>"Also linked"</dt>
          <dd class="left">{other_records(one, pair.a)}</dd>
          <dd class="right">{other_records(other, pair.b)}</dd>
        </div>
      }
    </dl>
    <Lifelines
      label="Their possible years"
      lines={own_lines(pair) + [joined].filter_map(it => it)}
    />
  </div>
}

fn own_lines(pair: Pair) -> List<Line> {
  [pair.a, pair.b].map(mention => {
    Line.of(desk.registry, desk.survey.people.at(mention), reasons.part(desk.registry, mention))
  })
}

// Tries the link on a copy of the registry, which can be slow to refuse one that misses by a day.
fn line_if_linked(pair: Pair) -> Line? {
  if desk.survey.obstacle(desk.registry, pair) is not none { return none }
  var tried = copy desk.registry
  if not tried.give(Answer { a: pair.a, b: pair.b, verdict: :same }) { return none }
  marks = own_lines(pair).flat_map(line => line.marks)
  Line {
    label: "as one life",
    born: tried.born(pair.a),
    died: tried.died(pair.a),
    marks,
    is_main: true,
  }
}

fn other_records(person: Person, shown: Int) -> Text {
  parts = person.mentions.filter(it => it != shown).map(it => reasons.part(desk.registry, it))
  if parts.is_empty() { "—" } else { parts.join(" · ") }
}

view Years(title: Str, left: Span, right: Span, joined: Span?) {
  <div class="fact">
    <dt>{title}</dt>
    <dd class="left">{left.in_words()}</dd>
    <dd class="right">{right.in_words()}</dd>
    if joined is some(span) {
      <dd class="finding">"{span.in_words()} if linked"</dd>
    } else if left.overlap(right).is_empty() {
      <dd class="finding against">"No year in common"</dd>
    }
  </div>
}

table finding(agreement: Agreement) -> Str {
  :linked  => "Already linked"
  :alike   => "Names agree"
  :apart   => "Judged different"
  :unlike  => "Names differ"
  :unknown => ""
}

view Relatives(relation: Relation, one: Person, other: Person) {
  (left, right) = (one.related(relation), other.related(relation))
  agreement = evidence.agreement(desk.survey.obstacles, one, other, relation)

  if not left.is_empty() or not right.is_empty() {
    <div class="fact">
      <dt>{relation.title}</dt>
      <dd class="left">{names(left)}</dd>
      <dd class="right">{names(right)}</dd>
      <dd
        class="finding"
        class.for={agreement is :linked | :alike}
        class.against={agreement is :apart | :unlike and relation != :child}
      >
        {finding(agreement)}
      </dd>
    </div>
  }
}

fn names(ids: [Int]) -> Text {
  if ids.is_empty() { "—" } else { desk.survey.people.names(ids) }
}
