import ../books/westerveen
import ../matching/catalog { Pair }
import ../matching/helpers { survey_of }
import ../rules/answers { Answer }
import ../rules/entries { Age, Entry }
import ../rules/samples { birth, death, marriage, named }

// Why two of the sample's mentions can't be linked, once these answers have been given.
fn why_not(a: Int, b: Int, answers: [Answer] = []) -> Text {
  why_not_in(westerveen.registry().entries, a, b, answers)
}

fn why_not_in(entries: [Entry], a: Int, b: Int, answers: [Answer] = []) -> Text {
  registry = Registry.of(entries, answers) else panic("those are possible")
  survey = survey_of(registry)
  obstacle = survey.obstacle(registry, Pair { a, b }) else return "They fit."
  "{heading(obstacle)}: {explanation(registry, obstacle)}"
}

test "each reason cites the entries that it rests on" {
  expect why_not(6, 20)
    == "Two births: They would be born on 9 March 1813 (Births I, p. 14) and again on 17 June 1815 (Births I, p. 31)."
  expect why_not(9, 17)
    == "Two deaths: They would die on 20 November 1813 (Deaths I, p. 9) and again on 2 August 1814 (Deaths I, p. 15)."
  expect why_not(17, 46)
    == "Alive after death: They would marry on 10 May 1840 (Marriages II, p. 19), after dying on 2 August 1814 (Deaths I, p. 15)."
  expect why_not(53, 12)
    == "Alive after death: They would have a child on 22 July 1841 (Births III, p. 4), after being called “late” on 24 April 1814 (Marriages I, p. 11)."
  expect why_not(91, 72)
    == "Births too close: Anna Visser would give birth on 6 January 1845 (Births III, p. 37) and again on 19 March 1845 (Births III, p. 40)."
  expect why_not(0, 4) == "Named side by side: Marriages I, p. 3 names them as two people."
  expect why_not(0, 42)
    == "Birth years don't meet: One was born in 1781–1786, and the other in 1825."
  expect why_not(0, 8).starts_with("A man and a woman: Jan Visser (Marriages I, p. 3) and Maria")
}

test "a reason may rest on earlier answers" {
  expect why_not(1, 6, [Answer { a: 0, b: 7, verdict: :same }])
    == "Their own ancestor: Pieter Visser (Marriages I, p. 3) is an ancestor of Pieter Visser (Births I, p. 14)."
  expect why_not(7, 18) == "They fit."
  expect why_not(7, 18, [
    Answer { a: 0, b: 7, verdict: :same },
    Answer { a: 0, b: 18, verdict: :different },
  ])
    == "Judged different: You judged Jan Visser (Marriages I, p. 3) and Jan Visser (Deaths I, p. 15) to be different people."
}

test "a reason gives the days, where the years alone would fit" {
  expect why_not_in([birth("1820-01-05", "Jan"), death("1821-12-10", named("Jan", age: 0))], 0, 1)
    == "Birth dates don't meet: One was born by 5 January 1820, and the other not before 11 December 1820."

  son = Entry { ..death("1880", named("Jan")), mother: named("Anna") }
  entries = [birth("1820-11-20", "Jan"), son, death("1820-01-10", named("Anna"))]
  expect why_not_in(entries, 2, 3, [Answer { a: 0, b: 1, verdict: :same }])
    == "Death dates don't meet: One died by 10 January 1820, and the other not before 20 November 1820."
}

test "births that are too close are cited, whichever link brings them together" {
  entries = [
    birth("1820-03-01", "Jan", mother: named("Anna")),
    Entry { ..birth("1820-06-01", "Piet"), page: "21" },
    Entry { ..death("1880", named("Piet")), mother: named("Anna") },
  ]

  reason = "Births too close: Anna would give birth on 1 March 1820 (Birth, p. 20) and again on 1 June 1820 (Birth, p. 21)."
  expect why_not_in(entries, 1, 4, [Answer { a: 2, b: 3, verdict: :same }]) == reason
  expect why_not_in(entries, 2, 3, [Answer { a: 1, b: 4, verdict: :same }]) == reason

  vague = [
    birth("1820", "Piet", mother: named("Anna")),
    birth("1820-05-01", "Jan", mother: named("Anna")),
    death("1820-02-01", named("Piet")),
  ]
  expect why_not_in(vague, 0, 4, [Answer { a: 1, b: 3, verdict: :same }])
    == "Births too close: Anna would give birth to Piet (Birth, p. 20) and Jan (Birth, p. 20) more than a month apart, but less than six."
}

test "a reason names the entry that would have no day, where the two people's own dates meet" {
  // The father's two ages put the second wedding first, and the groom's would put it last.
  weddings = [(Age(30), Age(60)), (Age(35), Age(55))].map(((groom, father)) => Entry {
    ..marriage("1850", named("Jan", age: groom), named("Eva")),
    page: "{groom}",
    spouse_father: named("Piet", age: father),
  })

  entries = weddings + [death("1880", named("Piet"))]
  piets = [Answer { a: 2, b: 5, verdict: :same }, Answer { a: 2, b: 6, verdict: :same }]
  expect why_not_in(entries, 0, 3) == "They fit."
  expect why_not_in(entries, 0, 3, piets)
    == "No day for an entry: No day in 1850 (Marriage, p. 35) would suit everyone in that entry."
  expect Registry.of(entries, piets + [Answer { a: 0, b: 3, verdict: :same }]) is none
}
