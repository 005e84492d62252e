import ./ids { CandidateId, FamilyId, InterviewerId, QuestionId, SessionId, SkillId }
import ./question { Band, Minutes, Question, max_minutes, swapped, total_minutes, uncovered }
import ./refusal { Refusal }

// Who a session is for, and what it has to test.
pub data Brief {
  candidate: CandidateId,
  interviewer: InterviewerId,
  skills: List<SkillId>,
  band: Band,
  minutes: Minutes,
}

// Works out a brief from what a session asked, or returns none if it asked nothing.
pub fn brief_in_hindsight(
  candidate: CandidateId,
  interviewer: InterviewerId,
  asked: [Question],
) -> Brief? {
  hardest = try asked.max_by(question => question.difficulty)
  Brief {
    candidate,
    interviewer,
    skills: Set.of(asked.flat_map(question => question.skills)).keys(),
    band: hardest.band(),
    minutes: min(total_minutes(asked), max_minutes),
  }
}

// A session is `missed` if its time came but it didn't take place.
pub type Status = booked | held | canceled | missed

// What one correction changed. The questions themselves stay in the session.
pub data Correction {
  at: Moment,
  was_missed: Bool,
  now_asked: List<QuestionId>,
  now_not_asked: List<QuestionId>,
  added: List<QuestionId>,
  note: Text,
}

// A question that turns out not to have been asked moves to `not_asked`, and no longer counts.
pub data Session {
  key id: SessionId,
  starts: Moment,
  brief: Brief,
  questions: List<Question>,
  status: Status,
  not_asked: List<Question> = [],
  corrections: List<Correction> = [],  // The oldest comes first.
}

pub fn Session.is_past(self) -> Bool { @status == :held or @status == :missed }

// Every question that the session has, whether or not it was asked.
pub fn Session.listed(self) -> List<Question> { @questions + @not_asked }

pub fn Session.lists(self, id: QuestionId) -> Bool { @listed().any(question => question.id == id) }

pub fn Session.was_asked(self, id: QuestionId) -> Bool { @status == :held and @asks(id) }

// Returns the session as held, with those of its own questions that are in `asked`, and `added`.
pub fn Session.corrected(
  self,
  asked: [QuestionId],
  added: [Question],
  note: Str,
  now: Moment,
) -> Session {
  kept = @listed().filter(it => asked.has(it.id))
  dropped = @listed().filter(it => not asked.has(it.id))
  correction = Correction {
    at: now,
    was_missed: @status == :missed,
    now_asked: kept.map(it => it.id).filter(id => not @was_asked(id)),
    now_not_asked: dropped.map(it => it.id).filter(id => @was_asked(id)),
    added: added.map(it => it.id),
    note,
  }

  if kept.is_empty() and added.is_empty() { fail Refusal.nothing_asked }
  if correction.now_asked.is_empty() and correction.now_not_asked.is_empty() and added.is_empty() {
    fail Refusal.nothing_corrected
  }

  Session {
    ..self,
    status: :held,
    questions: kept + added,
    not_asked: dropped,
    corrections: @corrections + [correction],
  }
}

// Whether the candidate has seen this session's questions, or is going to.
pub fn Session.counts(self) -> Bool { @status == :booked or @status == :held }

pub fn Session.is_due(self, now: Moment) -> Bool { @status == :booked and @starts <= now }

// Whether a session that began at `starts` would need one of this one's people at the same time.
pub fn Session.clashes_with(self, starts: Moment, brief: Brief) -> Bool {
  (@brief.candidate == brief.candidate or @brief.interviewer == brief.interviewer)
    and @counts()
    and starts < @starts + 1m * @brief.minutes
    and @starts < starts + 1m * brief.minutes
}

pub fn Session.has_family(self, family: FamilyId) -> Bool {
  @questions.any(question => question.family == family)
}

pub fn Session.asks(self, id: QuestionId) -> Bool { @questions.any(question => question.id == id) }

// The required skills that have no question, which happens when one is retired with no replacement.
pub fn Session.gaps(self) -> List<SkillId> { uncovered(@brief.skills, @questions) }

pub fn Session.with_swap(self, outgoing: QuestionId, incoming: [Question]) -> Session {
  Session { ..self, questions: swapped(@questions, outgoing, incoming) }
}

// Whether the questions are in the brief's band, fit in its time, and are of different families.
pub fn Brief.allows(self, questions: [Question]) -> Bool {
  questions.all(question => question.band() == @band)
    and total_minutes(questions) <= @minutes
    and are_unrelated(questions)
}

pub fn are_unrelated(questions: [Question]) -> Bool {
  every later in 0..questions.size {
    every earlier in 0..later { questions[earlier].family != questions[later].family }
  }
}
