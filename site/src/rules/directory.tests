test "a returning candidate can't be entered twice" {
  var directory = Directory()
  _ = directory.save_candidate(none, Person { name: "Ada King", email: "ada@example.com" })
  again =
    each(Person { name: "ada  KING" }, Person { name: "Ada Lovelace", email: "ADA@example.com" })

  expect directory.save_candidate(none, again) fails :same_person("Ada King")
}

type Space = Int where 0 <= it < 5
type Mark = Int where 0 <= it < 6

const spaces: List<Text> = [" ", "\t", "\u{a0}", "\u{202f}", "\u{3000}"]

const unseen_marks: List<Text> = [
  "\u{ad}",
  "\u{200b}",
  "\u{200e}",
  "\u{202a}",
  "\u{2060}",
  "\u{feff}",
]

test "names are the same if they read the same, and only then" (
  space: Space,
  more_spaces: List<Space>,
  marks: List<Mark>,
) {
  gap = spaces[space] + more_spaces.map(it => spaces[it]).join("")
  unseen = marks.map(it => unseen_marks[it]).join("")
  pasted = "{unseen}ZOE{unseen}\u{308}{gap}{unseen}{gap}Ki{unseen}ng{gap}{unseen}"
  expect is_same_name(pasted, "Zoë King")
  expect not is_same_name(pasted, "Zoë Kin") and not is_same_name(pasted, "ZoëKing")
}

test "namesakes are told apart by their addresses" {
  var directory = Directory()
  first = directory.save_candidate(none, Person { name: "Wei Li", email: "wei@example.com" })
  second = directory.save_candidate(none, Person { name: "Wei Li", email: "li@example.com" })
  expect first != second and directory.candidates.size == 2
}

test "a skill keeps its id when it's renamed, and can't take another's name" {
  var directory = Directory()
  sql = directory.save_skill(none, Skill { name: "sql", target: 3 })
  _ = directory.save_skill(none, Skill { name: "Graphs", target: 3 })
  expect directory.save_skill(sql, Skill { name: "SQL", target: 2 }) == sql
  expect directory.save_skill(sql, Skill { name: "graphs", target: 2 }) fails :name_taken("Graphs")
  expect directory.skill_name(sql) == "SQL"
}

test "a blank name or an unknown id is refused" {
  var directory = Directory()
  expect directory.save_interviewer(none, Person { name: " " }) fails :no_name
  expect directory.save_interviewer(InterviewerId(7), Person { name: "Bo" }) fails :gone
}
