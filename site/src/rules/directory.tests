test "a returning candidate can't be entered twice" {
  var directory = Directory()
  _ = directory.save_candidate(none, Person { name: "Ada King", email: "ada@example.com" })
  again =
    each(Person { name: "ada  KING" }, Person { name: "Ada Lovelace", email: "ADA@example.com" })

  expect directory.save_candidate(none, again) fails :same_person("Ada King")
}

test "namesakes are told apart by their addresses" {
  var directory = Directory()
  first = directory.save_candidate(none, Person { name: "Wei Li", email: "wei@example.com" })
  second = directory.save_candidate(none, Person { name: "Wei Li", email: "li@example.com" })
  expect first != second and directory.candidates.size == 2
}

test "a skill keeps its id when it's renamed, and can't take another's name" {
  var directory = Directory()
  sql = directory.save_skill(none, Skill { name: "sql", target: 3 })
  _ = directory.save_skill(none, Skill { name: "Graphs", target: 3 })
  expect directory.save_skill(sql, Skill { name: "SQL", target: 2 }) == sql
  expect directory.save_skill(sql, Skill { name: "graphs", target: 2 }) fails :name_taken("Graphs")
  expect directory.skill_name(sql) == "SQL"
}

test "a blank name or an unknown id is refused" {
  var directory = Directory()
  expect directory.save_interviewer(none, Person { name: " " }) fails :no_name
  expect directory.save_interviewer(InterviewerId(7), Person { name: "Bo" }) fails :gone
}
