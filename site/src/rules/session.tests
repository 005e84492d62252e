import ./helpers { ada, graphs, ines, sql, variant }

test "a recorded session takes its band from its hardest question" {
  asked = [
    variant(1, 1, [graphs], difficulty: 2),
    variant(2, 2, [sql, graphs], minutes: 25, difficulty: 7),
  ]
  expected = Brief {
    candidate: ada,
    interviewer: ines,
    skills: [graphs, sql],
    band: :hard,
    minutes: 45,
  }

  expect brief_in_hindsight(ada, ines, asked) == expected
  expect brief_in_hindsight(ada, ines, []) is none
}
