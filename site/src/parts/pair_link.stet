// A link that puts a pair before the clerk.
import ../desk
import ../matching/catalog { Pair }
import ../words/reasons

pub fn address_of(pair: Pair) -> Href { "/?a={pair.a}&b={pair.b}" }

// The pair's name, or both names if they aren't spelled the same.
pub fn names_of(pair: Pair) -> Text {
  (one, other) = (desk.survey.people.at(pair.a).name, desk.survey.people.at(pair.b).name)
  if one == other { one } else { "{one} and {other}" }
}

pub fn parts_of(pair: Pair) -> Text {
  "{reasons.part(desk.registry, pair.a)} · {reasons.part(desk.registry, pair.b)}"
}

pub view PairLink(pair: Pair) {
  <a href={address_of(pair)}>{names_of(pair)}</a>
  <small>{parts_of(pair)}</small>
}
