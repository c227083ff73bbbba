// The pair that's before the clerk, and what her buttons and keys do with it.
import router
import widgets/shortcuts
import ./desk
import ./matching/catalog { Pair }
import ./matching/family { family_of, links_of }
import ./parts/pair_link { address_of }
import ./rules/answers { Answer, Verdict }

pub live pair = pair_in_address() else desk.survey.open.first()?.pair

// The page shows these relatives, and "Same, with family" links just these.
pub live kin = @pair.map(it => family_of(it, desk.registry, desk.catalog, desk.survey)) else []

fn pair_in_address() -> Pair? {
  (a, b) = (try router.query("a")?.to_int(), try router.query("b")?.to_int())
  if desk.survey.people.has(a) and desk.survey.people.has(b) { Pair { a, b } } else { none }
}

pub fn answer(verdict: Verdict) {
  asked = copy (@pair else return)
  if not desk.survey.can_answer(desk.registry, asked, verdict) { return }
  if desk.give(Answer { a: asked.a, b: asked.b, verdict }) { go_on() }
}

pub fn link_with_family() {
  asked = copy (@pair else return)
  if @kin.is_empty() { return }
  if desk.give_together(links_of(asked, @kin)) { go_on() }
}

fn go_on() {
  router.replace("/")
  Window.scroll("html", 0, 0)
}

// The pair comes back, since she'll most likely want to answer it differently.
pub fn undo() {
  last = copy (desk.registry.answers.last() else return)
  asked = last.press.map(press => Pair { a: press.a, b: press.b }) else Pair.of(last)
  if desk.undo_last() { router.replace(address_of(asked)) }
}

type Command = answer(Verdict) | link_with_family | undo

pub table key_for(verdict: Verdict) -> shortcuts.Keys {
  :same      => "s"
  :different => "d"
  :unsure    => "u"
}

pub const family_title = "Same, with family"
pub const family_key: shortcuts.Keys = "f"

const verdict_commands = Verdict.all.map(verdict => {
  shortcuts.Command { id: Command.answer(verdict), label: verdict.title, keys: key_for(verdict) }
})

const commands = verdict_commands + [
  shortcuts.Command { id: Command.link_with_family, label: family_title, keys: family_key },
  shortcuts.Command { id: Command.undo, label: "Undo", keys: "z" },
]

var listener = shortcuts.Listener()

pub fn hear(key: KeyEvent) {
  // A key that's held down would answer pairs that she hasn't read.
  if key.repeat { return }
  command = @listener.press(key, commands) else return
  match command {
    :answer(verdict) => answer(verdict)
    :link_with_family => link_with_family()
    :undo => undo()
  }
}
