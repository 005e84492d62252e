import time
import ./bank { Bank }
import ./directory { Person, Skill }
import ./ids { CandidateId, FamilyId, InterviewerId, QuestionId, SkillId }
import ./question { Difficulty, Minutes, Question }
import ./session { Brief }

pub const graphs = SkillId(1)
pub const sql = SkillId(2)
pub const design = SkillId(3)
pub const ada = CandidateId(4)
pub const bo = CandidateId(5)
pub const ines = InterviewerId(6)
pub const jon = InterviewerId(7)

pub fn march(day: Int) -> Moment {
  (time.Date.of(2027, 3, day) else panic("not a day in March")).start_of_day()
}

pub fn variant(
  id: Int,
  family: Int,
  skills: [SkillId],
  minutes: Minutes = 20,
  difficulty: Difficulty = 5,
) -> Question {
  Question {
    id: QuestionId(id),
    family: FamilyId(family),
    title: "Question {id}",
    wording: "Wording {id}",
    skills,
    difficulty,
    minutes,
  }
}

pub fn brief_for(candidate: CandidateId, skills: [SkillId], minutes: Minutes = 60) -> Brief {
  Brief { candidate, interviewer: ines, skills, band: :medium, minutes }
}

fn add_question(edit bank: Bank, question: Question) {
  name = "Family {Int(question.family)}"
  bank.save_question(question.id, question.draft(), :named(name), [ines], march(1))
}

// Saves a question as the form does if its family is left alone.
pub fn revise(edit bank: Bank, question: Question, trained: [InterviewerId], now: Moment) {
  bank.save_question(question.id, question.draft(), :existing(question.family), trained, now)
}

// Returns a bank in which Ines is trained on every question, and Jon on none. Families are numbered
// in the order that they first appear.
pub fn bank_of(questions: [Question]) -> Bank {
  var bank = Bank()
  for name in ["Graphs", "SQL", "Design"] { _ = bank.save_skill(none, Skill { name, target: 2 }) }

  for name in ["Ada", "Bo"] { _ = bank.save_candidate(none, Person { name }) }
  for name in ["Ines", "Jon"] { _ = bank.save_interviewer(none, Person { name }) }
  for question in questions { add_question(edit bank, question) }

  bank
}

// Ada is booked for question 1, which tests ten skills. Nine other families each have a variant for
// every skill. That's one family too few, but for the last question, which tests two. So there are
// replacements, and the search gives up before it comes to one.
pub fn tangled_bank() -> Bank {
  var bank = bank_of([])
  var skills: List<SkillId> = [graphs, sql, design]
  for n in 4..=10 {
    skills.push(bank.save_skill(none, Skill { name: "Skill {n}", target: 2 }))
  }

  var questions: List<Question> = [variant(1, 1, skills)]
  for family in 2..=10 {
    for skill in skills { questions.push(variant(questions.size + 1, family, [skill])) }
  }

  questions.push(variant(questions.size + 1, 2, [graphs, sql]))
  for question in questions { add_question(edit bank, question) }

  _ = bank.book(march(9), brief_for(ada, skills, minutes: 200), questions[..1], march(1))
  bank
}

// Ada's session was to ask question 1, and asked question 2 instead.
pub fn corrected_bank() -> Bank {
  (maze, joins) = (variant(1, 1, [graphs]), variant(2, 2, [sql]))
  var bank = bank_of([copy maze, copy joins])
  id = bank.record(march(2), brief_for(ada, [sql]), [maze.id], march(9))
  bank.correct(id, [joins.id], "Swapped", march(9))
  bank
}
