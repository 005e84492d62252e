import ./ids { FamilyId, QuestionId, SkillId }

pub type Difficulty = Int where 1 <= it <= 9, "Choose a difficulty from 1 to 9."

pub const max_minutes = 1440

pub type Minutes = Int where 1 <= it <= max_minutes, "Enter from 1 to 1440 minutes."

pub table Band | label: Str | middle: Difficulty {
  easy         | "Easy"     | 2
  medium       | "Medium"   | 5
  hard         | "Hard"     | 8
}

pub table band_of(difficulty: Difficulty) -> Band {
  1..=3 => :easy
  4..=6 => :medium
  else  => :hard
}

// The bands are 1 to 3, 4 to 6 and 7 to 9.
claim every difficulty: Difficulty { (difficulty - band_of(difficulty).middle).abs() <= 1 }

// One variant of a family. A session holds its own copy of each question, so what was asked doesn't
// depend on what the catalog says later.
pub data Question {
  key id: QuestionId,
  family: FamilyId,
  title: Text,
  wording: Text,
  skills: List<SkillId>,
  difficulty: Difficulty,
  minutes: Minutes,
}

// What staff write of a question: all but its id and its family.
pub data Draft {
  title: Text,
  wording: Text,
  skills: List<SkillId>,
  difficulty: Difficulty,
  minutes: Minutes,
}

pub fn Question.draft(self) -> Draft {
  Draft {
    title: @title,
    wording: @wording,
    skills: @skills,
    difficulty: @difficulty,
    minutes: @minutes,
  }
}

pub fn Question.band(self) -> Band { band_of(@difficulty) }

pub fn Question.distance(self, difficulty: Difficulty) -> Int { (@difficulty - difficulty).abs() }

pub fn total_minutes(questions: [Question]) -> Int { questions.sum(question => question.minutes) }

// Returns the skills that none of the questions tests.
pub fn uncovered(skills: [SkillId], questions: [Question]) -> List<SkillId> {
  skills.filter(skill => not questions.any(question => question.skills.has(skill)))
}

// Returns the questions with `incoming` in the place of `outgoing`.
pub fn swapped(
  questions: [Question],
  outgoing: QuestionId,
  incoming: [Question],
) -> List<Question> {
  at = questions.find_where(question => question.id == outgoing) else return questions
  questions[..at] + incoming + questions[at + 1..]
}

// Returns the questions with one of them in another family.
pub fn refiled(questions: [Question], id: QuestionId, family: FamilyId) -> List<Question> {
  questions.map(it => Question { ..it, family: if it.id == id { family } else { it.family } })
}

// They're the same questions, word for word and in order, whatever their families.
pub spec fn differ_only_in_family(was: [Question], now: [Question]) -> Bool {
  now.size == was.size
    and every at, it in was { now[at] == Question { ..it, family: now[at].family } }
}
