test "a returning candidate can't be entered twice" {
  var directory = Directory()
  _ = directory.save_candidate(none, Person { name: "Ada King", email: "ada@example.com" })
  again =
    each(Person { name: "ada  KING" }, Person { name: "Ada Lovelace", email: "ADA@example.com" })

  expect directory.save_candidate(none, again) fails :same_person("Ada King")
}

type Space = Int where 0 <= it < 5
type Mark = Int where 0 <= it < 6

const spaces: List<Text> = [" ", "\t", "\u{a0}", "\u{202f}", "\u{3000}"]

const unseen_marks: List<Text> = [
  "\u{ad}",
  "\u{200b}",
  "\u{200e}",
  "\u{202a}",
  "\u{2060}",
  "\u{feff}",
]

test "names are the same if they read the same, and only then" (
  space: Space,
  more_spaces: List<Space>,
  marks: List<Mark>,
) {
  gap = spaces[space] + more_spaces.map(it => spaces[it]).join("")
  unseen = marks.map(it => unseen_marks[it]).join("")
  pasted = "{unseen}ZOE{unseen}\u{308}{gap}{unseen}{gap}Ki{unseen}ng{gap}{unseen}"
  expect is_same_name(pasted, "Zoë King")
  expect not is_same_name(pasted, "Zoë Kin") and not is_same_name(pasted, "ZoëKing")
}

type Word = Int where 0 <= it < 6
type Spelling = Int where 0 <= it < 4
type Gap = Int where 0 <= it < 5

// Each row has four ways to write one word.
const spellings: List<List<Text>> = [
  ["Sofia", "Sofía", "SOFI\u{301}A", "(sofia)"],
  ["Sofie", "Sofié", "SOFIE", "“Sofie”"],
  ["O'Brien", "O’Brien", "OBrien", "o\u{2bc}brien"],
  ["Nguyen", "Nguyễn", "NGUYỄN", "Ngu\u{200b}yen"],
  ["Lukasz", "Łukasz", "ŁUKASZ", "Lukasz."],
  ["Ольга", "ОЛЬГА", "О\u{301}льга", "«ольга»"],
]

const gaps: List<Text> = [" ", ", ", ",", "-", "\u{a0}– "]

fn write_name(parts: [(Word, Spelling, Gap)]) -> Text {
  parts.map(((word, spelling, gap)) => spellings[word][spelling] + gaps[gap]).join("")
}

test "names look alike if they have the same words, and only then" (
  parts: List<(Word, Spelling, Gap)>,
  other: Word,
) {
  words = parts.map(part => part.0)
  plain = words.sorted().map(word => spellings[word][0]).join(" ")
  expect look_alike(write_name(parts), plain) and look_alike(plain, write_name(parts))
  expect not look_alike(write_name(parts), "{plain} {spellings[other][0]}")
  if words.first() is some(first) {
    expect look_alike(write_name([(other, 0, 0)] + parts[1..]), plain) == (other == first)
  }
}

test "punctuation inside a name can be left out, or written as a space" {
  expect look_alike("Jean-Luc O'Brien", each("JeanLuc OBrien", "Jean Luc O Brien"))
  expect not look_alike("Anna Maria", "Ann Amaria")
}

test "namesakes are told apart by their addresses" {
  var directory = Directory()
  wei = Person { name: "Wei Li", email: "wei@example.com" }
  namesake = Person { name: "Wei Li", email: "li@example.com" }
  first = directory.save_candidate(none, wei)
  expect directory.save_candidate(none, namesake) fails :look_alike
  second = directory.save_candidate(none, namesake, ruled_out: [copy wei])
  expect first != second and directory.candidates.size == 2
}

test "ruling someone out doesn't get past a refusal" {
  var directory = Directory()
  ada = Person { name: "Ada King", email: "ada@example.com" }
  _ = directory.save_candidate(none, ada)
  again = each(Person { name: "Ada King" }, Person { name: "King, Ada", email: ada.email })
  expect directory.save_candidate(none, again, ruled_out: [copy ada]) fails :same_person(_)
}

test "a skill keeps its id when it's renamed, and can't take another's name" {
  var directory = Directory()
  sql = directory.save_skill(none, Skill { name: "sql", target: 3 })
  _ = directory.save_skill(none, Skill { name: "Graphs", target: 3 })
  expect directory.save_skill(sql, Skill { name: "SQL", target: 2 }) == sql
  expect directory.save_skill(sql, Skill { name: "graphs", target: 2 }) fails :name_taken("Graphs")
  expect directory.skill_name(sql) == "SQL"
}

test "a blank name or an unknown id is refused" {
  var directory = Directory()
  expect directory.save_interviewer(none, Person { name: " " }) fails :no_name
  expect directory.save_interviewer(InterviewerId(7), Person { name: "Bo" }) fails :gone
}
