import ./ids { CandidateId, FamilyId, InterviewerId, QuestionId, SessionId, SkillId }
import ./question { Band, Minutes, Question, max_minutes, swapped, total_minutes, uncovered }

// Who a session is for, and what it has to test.
pub data Brief {
  candidate: CandidateId,
  interviewer: InterviewerId,
  skills: List<SkillId>,
  band: Band,
  minutes: Minutes,
}

// Works out a brief from what a session asked, or returns none if it asked nothing.
pub fn brief_in_hindsight(
  candidate: CandidateId,
  interviewer: InterviewerId,
  asked: [Question],
) -> Brief? {
  hardest = try asked.max_by(question => question.difficulty)
  Brief {
    candidate,
    interviewer,
    skills: Set.of(asked.flat_map(question => question.skills)).keys(),
    band: hardest.band(),
    minutes: min(total_minutes(asked), max_minutes),
  }
}

// A session is `missed` if its time came but it didn't take place.
pub type Status = booked | held | canceled | missed

pub data Session {
  key id: SessionId,
  starts: Moment,
  brief: Brief,
  questions: List<Question>,
  status: Status,
}

// Whether the candidate has seen this session's questions, or is going to.
pub fn Session.counts(self) -> Bool { @status == :booked or @status == :held }

pub fn Session.is_due(self, now: Moment) -> Bool { @status == :booked and @starts <= now }

// Whether a session that began at `starts` would need one of this one's people at the same time.
pub fn Session.clashes_with(self, starts: Moment, brief: Brief) -> Bool {
  (@brief.candidate == brief.candidate or @brief.interviewer == brief.interviewer)
    and @counts()
    and starts < @starts + 1m * @brief.minutes
    and @starts < starts + 1m * brief.minutes
}

pub fn Session.has_family(self, family: FamilyId) -> Bool {
  @questions.any(question => question.family == family)
}

pub fn Session.asks(self, id: QuestionId) -> Bool { @questions.any(question => question.id == id) }

// The required skills that have no question, which happens when one is retired with no replacement.
pub fn Session.gaps(self) -> List<SkillId> { uncovered(@brief.skills, @questions) }

pub fn Session.with_swap(self, outgoing: QuestionId, incoming: [Question]) -> Session {
  Session { ..self, questions: swapped(@questions, outgoing, incoming) }
}

// Whether the questions are in the brief's band, fit in its time, and are of different families.
pub fn Brief.allows(self, questions: [Question]) -> Bool {
  questions.all(question => question.band() == @band)
    and total_minutes(questions) <= @minutes
    and are_unrelated(questions)
}

pub fn are_unrelated(questions: [Question]) -> Bool {
  every later in 0..questions.size {
    every earlier in 0..later { questions[earlier].family != questions[later].family }
  }
}
