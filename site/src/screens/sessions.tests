// Long sessions of answers and undos in the page itself. After each one, the years and sources that
// it shows are compared with those of a registry that's worked out afresh.
import random
import test_tabs { BrowserTab, css, open_tab, wait }
import ../books/westerveen
import ../rules/answers { Answer }
import ../rules/registry { Registry }
import ../words/model { Step, born, died }
import ./steps { chart_years, downloaded, marked }

with test_tabs

fn lifetime(registry: Registry, mention: Int) -> Text {
  "Born {born(registry, mention)}, died {died(registry, mention)}"
}

fn check_question(tab: BrowserTab, registry: Registry, a: Size, b: Size) {
  expect tab.texts(css(".slip cite")) == [model.source(registry, a), model.source(registry, b)]
  expect tab.texts(css(".fact .left"))[..2] == [born(registry, a), died(registry, a)]
  expect tab.texts(css(".fact .right"))[..2] == [born(registry, b), died(registry, b)]

  var lines: List<Text> = [lifetime(registry, a), lifetime(registry, b)], promised = List<Text>()
  linked = model.after(registry, :give(Answer { a, b, verdict: :same }))
  if linked is some(joined) {
    lines.push(lifetime(joined, a))
    promised = ["{born(joined, a)} if linked", "{died(joined, a)} if linked"]
  }

  expect chart_years(tab) == lines
  expect tab.texts(css(".finding")).filter(it => it.ends_with("if linked")) == promised
  expect tab.is_disabled("Same person") == (linked is none)
}

// The margin lists the first few birth years that changed, and counts the rest.
fn check_report(tab: BrowserTab, before: Registry, after: Registry) {
  apart = if after.answers.size < before.answers.size { after } else { before }
  changes = model.everyone(apart)
    .filter(id => born(before, id) != born(after, id))
    .map(id => "{apart.mentions[id].named.name} {born(before, id)} → {born(after, id)}")

  (names, years) = (tab.texts(css(".shifts span:first-child")), tab.texts(css(".shifts .years")))
  expect years.size == min(changes.size, 3)
  for i, name in names { expect changes.has("{name} {years[i]}") }
  expect tab.texts(css(".shifts + .more"))
    == if changes.size > 3 { ["and {changes.size - 3} more"] } else { [] }
}

fn check_life(tab: BrowserTab, registry: Registry, mention: Int) {
  records = model.records(registry, mention)
  entries = records.size.with_noun("entry", "entries")
  expect tab.texts(css("hgroup p"))
    == ["Born {born(registry, mention)} · died {died(registry, mention)} · {entries}"]
  expect tab.texts(css(".events time")) == records.map(i => model.date(registry, i))
  expect tab.texts(css(".events cite")) == records.map(i => model.source(registry, i))

  (labels, years) = (tab.texts(css(".lifelines .label")), chart_years(tab))
  relatives = model.family(registry, mention).map(((title, id)) => {
    "{model.name(registry, id)} {title.lower_ascii()}: {lifetime(registry, id)}"
  })

  expect List.filled_by(labels.size, i => "{labels[i]}: {years[i]}").sorted()
    == (relatives + ["{model.name(registry, mention)}: {lifetime(registry, mention)}"]).sorted()

  // Chromium drops a page's eleventh download within a second, and the clock only moves when told.
  wait(2s)
  tab.click("Export life history")
  expect model.facts_in(downloaded(tab).1) == model.facts(registry, mention)
}

fn check_everyone(tab: BrowserTab, registry: Registry) {
  tab.visit("/people")
  tab.click("Export all life histories")
  model.check_export_of_all(registry, downloaded(tab).1)

  // The table's first page has the fullest lives.
  expect tab.count(css("tbody tr")) == 25
  for row in 1..=25 {
    address = tab.attribute(css("tbody tr:nth-child({row}) a"), "href") else ""
    id = address.strip_prefix("/people/")?.to_int() else panic("a row leads to its person")
    expect tab.texts(css("tbody tr:nth-child({row}) td"))[..3]
      == [model.name(registry, id), born(registry, id), died(registry, id)]
  }
}

// Takes the step in the page. Returns false if its button is disabled.
fn take_step(tab: BrowserTab, registry: Registry, step: Step) -> Bool {
  match step {
    :give(answer) => {
      tab.visit("/?a={answer.a}&b={answer.b}")
      check_question(tab, registry, answer.a, answer.b)
      if tab.is_disabled(answer.verdict.title) { return false }
      tab.click(answer.verdict.title)
    }
    :undo(position) => if position == registry.answers.size - 1 {
      tab.visit("/")
      tab.press("z")
    } else {
      tab.visit("/answers")
      tab.click("Undo answer {position + 1}")
      tab.click("Queue")
    }
  }

  true
}

test "over many answers and undos in two tabs, the page shows the registry's years and sources" {
  set_time_limit(720s)
  var rng = random.new(each(0..2))
  var registry = westerveen.registry(), undos = 0
  truth = westerveen.books().truth
  tabs = [open_tab("/"), open_tab("/")]

  // This tab is never reloaded, so anything that it failed to work out again would show.
  watcher = open_tab("/people/0")

  while undos < 6 or registry.answers.size < 12 {
    tab = tabs[rng.below(2)]
    step = model.next_step(edit rng, registry, truth)
    if not take_step(tab, registry, step) { continue }

    next = model.after(registry, step) else panic("the page took an answer that can't be true")
    check_report(tab, registry, next)
    check_question(tab, next, marked(tab, 1), marked(tab, 2))
    check_life(watcher, next, 0)

    touched = match step {
      :give(answer) => answer.a
      :undo(position) => registry.answers[position].b
    }

    tab.visit("/people/{touched}")
    check_life(tab, next, touched)
    if step is :undo(_) { undos += 1 }
    registry = next
  }

  check_everyone(tabs[0], registry)
}
