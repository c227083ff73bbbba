test "links join mentions through one another, and other answers join nothing" {
  answers = [
    Answer { a: 4, b: 2, verdict: :same },
    Answer { a: 1, b: 3, verdict: :same },
    Answer { a: 0, b: 1, verdict: :unsure },
    Answer { a: 5, b: 0, verdict: :different },
    Answer { a: 4, b: 3, verdict: :same },
  ]

  expect join(6, answers) == [0, 1, 1, 1, 1, 5]
  expect join(6, answers[..4]) == [0, 1, 2, 1, 2, 5]
}
