// What someone counts as being called. There are three answers, which differ on purpose.
//
// - They're shown by one spelling.
// - A pair is compared by every real name that links have given to each of the relatives.
// - A pair is chosen for the queue by the names in its own two entries, so that most answers leave
//   the catalog as it is. Only an unknown relative, who has no name to go by, takes the linked
//   ones.
//
// So linking a father "Klaas" with a "Piet" makes him agree with other Piets, but brings up no more
// pairs for his children. Linking a father "NN" with that Piet does both.
import ../rules/mentions { Mention }
import ../rules/registry { Registry }
import ./names

// A word such as "N.N." is a blank where it's written for a parent or a spouse. For anyone else
// it's a stand-in, which counts as a name. Of several names, the one whose case comes first here
// decides.
type Standing = real | blank | stand_in

// One or more names. `keys` has a number for each, which is equal for names that are alike.
pub type Naming { pub readonly keys: List<Int>, standing: Standing }

pub fn Naming.is_like(self, other: Naming) -> Bool { @keys.any(key => other.keys.has(key)) }

// A blank neither agrees nor differs, so it says nothing of anyone else's pairs.
pub fn Naming.is_blank(self) -> Bool { @standing == :blank }

// Each mention's name, as its own entry gives it.
pub type Written = List<Frozen<Naming>>

pub fn written_in(mentions: [Mention]) -> Written {
  var numbers = Map<Text, Int>(), written = Written()
  for mention in mentions {
    next = numbers.size
    key = numbers.get_or_insert(names.key(mention.named.name), next)
    written.push(Frozen.of(Naming { keys: [key], standing: standing_of(mention) }))
  }

  written
}

fn standing_of(mention: Mention) -> Standing {
  if not names.is_unknown(mention.named.name) { return :real }
  is_relative = mention.role != :subject or mention.spouse is not none
  if is_relative { :blank } else { :stand_in }
}

// Every real name among one person's mentions, or failing that, what was written for want of one.
fn pooled(written: Written, mentions: [Int]) -> Frozen<Naming> {
  if mentions is [only] { return written[only] }
  standing = mentions.map(i => written[i].standing).min_by(it => Int(it))
    else panic("a person has a mention")
  counted = mentions.filter(i => standing != :real or written[i].standing == :real)
  Frozen.of(Naming { keys: Set.of(counted.flat_map(i => written[i].keys)).keys(), standing })
}

// `for_choosing` has what each mention goes by when pairs are chosen.
pub type Namings { written: Written, pub readonly for_choosing: List<Frozen<Naming>> }

pub fn Namings.of(written: Written, registry: Registry) -> Namings {
  var unknown_relatives = Map<Int, List<Int>>()
  for i, naming in written {
    if naming.is_blank() { unknown_relatives[registry.person_of(i)] = [] }
  }

  for i, person in registry.lives.person_of {
    if edit unknown_relatives.get(person) is some(mentions) { mentions.push(i) }
  }

  var for_choosing = copy written
  for _, mentions in unknown_relatives {
    linked = pooled(written, mentions)
    if linked.standing != :real { continue }
    for i in mentions {
      if written[i].is_blank() { for_choosing[i] = linked }
    }
  }

  Namings { written, for_choosing }
}

// What the person with these mentions goes by as someone's relative, when a pair is compared.
pub fn Namings.for_comparing(self, mentions: [Int]) -> Frozen<Naming> { pooled(@written, mentions) }

// Whether two people have mentions that could be chosen as a pair by their names. So a child who
// was written "N.N." is still the namesake of another, whatever name a link has given either.
pub fn Namings.are_namesakes(self, one: [Int], other: [Int]) -> Bool {
  one.any(a => other.any(b => @for_choosing[a].is_like(@for_choosing[b])))
}

// The spelling that's used most, or the earliest of those that tie. Any real name beats "unknown".
pub fn for_showing(spellings: [Text]) -> Text {
  spellings.min_by(name => (names.is_unknown(name), -spellings.count(other => other == name)))
    else panic("a person has a mention")
}
