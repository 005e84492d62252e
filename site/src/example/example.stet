// The bank that a first visit starts with. It's built by the same calls that the page makes, so it
// keeps the same rules.
import json { Json }
import ../rules/bank { Bank }
import ../rules/catalog { Entry, Retirement }
import ../rules/directory { Person, Skill, Target }
import ../rules/ids { InterviewerId, SkillId }
import ../rules/offers
import ../rules/question { Band, Difficulty, Draft, Minutes }
import ../rules/session { Brief }

data Variant {
  title: Text,
  skills: List<Text>,
  difficulty: Difficulty,
  minutes: Minutes,
  wording: Text,
}

data Family { name: Text, variants: List<Variant> }
Family is Json

const families: [u8] = embed "families.json"

table Topic   | label: Str        | target: Target {
  algorithms  | "Algorithms"      | 2
  structures  | "Data structures" | 2
  design      | "System design"   | 2
  debugging   | "Debugging"       | 2
  sql         | "SQL"             | 2
  concurrency | "Concurrency"     | 3
}

// Each is trained on every question up to a difficulty, apart from those on one topic.
table Staff | label: Str       | up_to: Int | skips: Topic? {
  ines      | "Inés Duarte"    | 9          | none
  kofi      | "Kofi Mensah"    | 9          | :sql
  mara      | "Mara Lindqvist" | 9          | :algorithms
  theo      | "Theo Park"      | 6          | :concurrency
}

table Visit | candidate: Str  | day: Int | hour: Int | host: Staff | band: Band | topics: [Topic] {
  amara_1   | "Amara Okafor"  | -52      | 10        | :theo       | :easy      | [:algorithms, :debugging, :sql]
  luis_1    | "Luis Herrera"  | -45      | 14        | :kofi       | :medium    | [:algorithms, :structures]
  priya_1   | "Priya Nair"    | -31      | 11        | :mara       | :medium    | [:design, :sql]
  amara_2   | "Amara Okafor"  | -24      | 15        | :ines       | :medium    | [:algorithms, :structures, :sql]
  yuki_1    | "Yuki Tanaka"   | -17      | 9         | :kofi       | :hard      | [:algorithms, :concurrency]
  omar_1    | "Omar Haddad"   | -10      | 13        | :ines       | :easy      | [:structures, :design]
  sofia_1   | "Sofia Rossi"   | -4       | 16        | :mara       | :medium    | [:debugging, :concurrency]
  luis_2    | "Luis Herrera"  | 1        | 10        | :ines       | :medium    | [:concurrency, :design, :sql]
  noah_1    | "Noah Fischer"  | 1        | 14        | :theo       | :medium    | [:algorithms, :debugging, :sql]
  priya_2   | "Priya Nair"    | 2        | 11        | :mara       | :hard      | [:design, :sql]
  omar_2    | "Omar Haddad"   | 3        | 15        | :kofi       | :medium    | [:algorithms, :design]
  elena_1   | "Elena Petrova" | 4        | 9         | :mara       | :medium    | [:concurrency, :design, :debugging]
  sofia_2   | "Sofia Rossi"   | 7        | 13        | :kofi       | :medium    | [:algorithms, :concurrency]
}

// `today` is the midnight that began the day, and every session is placed from there.
pub fn build(today: Moment) -> Bank {
  var bank = Bank()
  fill(edit bank, today) catch _ { panic("the example breaks one of the bank's rules") }
  bank
}

fn fill(edit bank: Bank, today: Moment) {
  long_ago = today - 24h * 90
  for topic in Topic.all {
    _ = bank.save_skill(none, Skill { name: topic.label, target: topic.target })
  }

  for member in Staff.all { _ = bank.save_interviewer(none, person(member.label)) }

  for family in json.decode<List<Family>>(families) {
    for variant in family.variants { add_question(edit bank, family.name, variant, long_ago) }
  }

  for visit in Visit.all.filter(it => it.day < 0) { book(edit bank, visit, today) }
  bank.catch_up(today)
  reword(edit bank, today - 24h * 3)
  leak = Retirement {
    reason: :leaked,
    at: today - 24h * 2,
    note: "Posted on a forum, with a solution.",
  }

  bank.retire([titled(bank, "LRU cache").question.id], leak, Map())
  for visit in Visit.all.filter(it => it.day > 0) { book(edit bank, visit, today) }
}

fn add_question(edit bank: Bank, family: Str, variant: Variant, now: Moment) {
  draft = Draft {
    title: variant.title,
    wording: variant.wording,
    skills: variant.skills.map(name => skill_named(bank, name)),
    difficulty: variant.difficulty,
    minutes: variant.minutes,
  }

  trained = Staff.all.filter(member => {
    variant.difficulty <= member.up_to
      and not variant.skills.any(name => name == member.skips?.label)
  })

  id = bank.catalog.next_id()
  bank.save_question(id, draft, :named(family), trained.map(member => id_of(bank, member)), now)
}

fn book(edit bank: Bank, visit: Visit, today: Moment) {
  people = bank.directory.candidates
  known = people.keys().first_where(id => people[id].name == visit.candidate)
  brief = Brief {
    candidate: bank.save_candidate(known, person(visit.candidate)),
    interviewer: id_of(bank, visit.host),
    skills: visit.topics.map(topic => skill_named(bank, topic.label)),
    band: visit.band,
    minutes: 60,
  }

  :set(questions) = offers.offer(bank, brief) else panic("nothing is offered for {visit.name}")
  starts = today + 24h * visit.day + 1h * visit.hour
  _ = bank.book(starts, brief, questions, starts)
}

fn reword(edit bank: Bank, now: Moment) {
  entry = titled(bank, "Total downtime")
  wording = "Several monitors report outages, which may overlap and arrive in any order. Work out how many minutes the service was down in all."
  question = entry.question
  draft = Draft { ..question.draft(), wording }
  bank.save_question(question.id, draft, :existing(question.family), entry.trained, now)
}

fn person(name: Str) -> Person {
  Person { name, email: "{name.cut_last(' ').1?.lower_ascii() else name}@example.com" }
}

fn titled(bank: Bank, title: Str) -> Entry {
  bank.catalog.entries.values().first_where(it => it.question.title == title)
    else panic("no {title}")
}

fn skill_named(bank: Bank, name: Str) -> SkillId {
  skills = bank.directory.skills
  skills.keys().first_where(id => skills[id].name == name) else panic("no {name}")
}

fn id_of(bank: Bank, member: Staff) -> InterviewerId {
  bank.directory.interviewers.keys()[Int(member)]
}

test "the example has sessions on both sides of today" {
  bank = build(Clock.now())
  expect bank.schedule.sessions.size == 13 and bank.schedule.upcoming().size == 6
}
