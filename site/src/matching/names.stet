// Decides which names are alike. Registrars wrote what they heard, and sometimes put it in Latin.
import text_search
import unicode

// Forms of one given name. The first stands for the rest.
const given_names: List<Text> = [
  "jan johannes joannes johann johan jean john hans",
  "pieter piet petrus peter pierre",
  "cornelis cornelius kees",
  "hendrik henricus heinrich henri henry",
  "willem wilhelmus wilhelm guillaume william",
  "jacob jacobus jacques",
  "dirk theodorus",
  "maria marie mary",
  "anna anne ann antje",
  "grietje margaretha margarethe marguerite margaret",
  "catharina trijntje catherine",
  "elisabeth lijsbeth",
]

// Spellings of one sound, in the order in which they're replaced.
const sounds: List<(Text, Text)> = [
  ("sch", "s"), ("ph", "f"), ("th", "t"), ("dt", "t"), ("ck", "k"), ("ij", "i"), ("ae", "a"),
  ("c", "k"), ("y", "i"), ("z", "s"), ("d", "t"),
]

// The letters of "unknown", "N.N.", "Sr." and "Jr.".
const letters_of_no_name = "unkowsrjUNKOWSRJ"

// Whether this is only what a registrar wrote for want of a name. Every name is tried after each
// answer, so most are let go by one of their first letters.
pub fn is_unknown(name: Str) -> Bool {
  if name.chars.any(it => unicode.is_letter(it) and not letters_of_no_name.chars.has(it)) {
    return false
  }

  read = words_of(name).join(" ")
  read is "unknown" | "n.n." | "nn" or not read.chars.any(it => unicode.is_letter(it))
}

// Two names are alike if they have the same key. Only the first and the last word count, since
// middle names and a "de" or a "van" come and go.
pub fn key(name: Str) -> Text {
  words = words_of(name)
  given = usual_form(sound_of(words.first() else return ""))
  if words.size == 1 { given } else { "{given} {sound_of(words[words.size - 1])}" }
}

// The words that count, in lower case and with the surname last: "Boer (?), Piet de, Sr." reads as
// "piet de boer".
fn words_of(name: Str) -> List<Text> {
  var plain = ""
  for letter in text_search.fold(name).chars {
    if letter is not '?' | '(' | ')' | '[' | ']' { plain.push_char(letter) }
  }

  (before, after) = plain.cut(',')
  turned = "{after else ""} {before}".replace(",", " ")
  turned.words()
    .list()
    .filter(word => word is not "sr" | "sr." | "jr" | "jr.")
    .map(word => "{word}")
}

const usual_forms = index_given_names()

fn index_given_names() -> Map<Text, Text> {
  var usual = Map<Text, Text>()
  for line in given_names {
    forms = line.words().list().map(form => sound_of(form))
    for form in forms { usual[form] = forms[0] }
  }

  usual
}

fn usual_form(given: Str) -> Text { usual_forms.get(given) else given }

fn sound_of(word: Str) -> Text {
  var spelled: Text = word
  for (from, to) in sounds { spelled = spelled.replace(from, to) }

  var sound = "", previous: Char? = none
  for letter in spelled.chars {
    if letter != previous and letter is not '.' | ',' { sound.push_char(letter) }
    previous = letter
  }

  sound
}
