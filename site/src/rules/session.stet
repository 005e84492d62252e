import ./ids { CandidateId, FamilyId, InterviewerId, QuestionId, SessionId, SkillId }
import ./question {
  Band, Minutes, Question, differ_only_in_family, max_minutes, refiled, swapped, total_minutes,
  uncovered,
}
import ./refusal { Refusal }

// Who a session is for, and what it has to test.
pub data Brief {
  candidate: CandidateId,
  interviewer: InterviewerId,
  skills: List<SkillId>,
  band: Band,
  minutes: Minutes,
}

// Works out a brief from what a session asked, or returns none if it asked nothing.
pub fn brief_in_hindsight(
  candidate: CandidateId,
  interviewer: InterviewerId,
  asked: [Question],
) -> Brief? {
  hardest = try asked.max_by(question => question.difficulty)
  Brief {
    candidate,
    interviewer,
    skills: Set.of(asked.flat_map(question => question.skills)).keys(),
    band: hardest.band(),
    minutes: min(total_minutes(asked), max_minutes),
  }
}

// A session is `missed` if its time came but it didn't take place.
pub type Status = booked | held | canceled | missed

// What one correction changed. The questions themselves stay in the session.
pub data Correction {
  at: Moment,
  was_missed: Bool,
  now_asked: List<QuestionId>,
  now_not_asked: List<QuestionId>,
  added: List<QuestionId>,
  note: Text,
}

// A question that turns out not to have been asked moves to `not_asked`, and no longer counts.
pub data Session {
  key id: SessionId,
  starts: Moment,
  brief: Brief,
  questions: List<Question>,
  status: Status,
  not_asked: List<Question> = [],
  corrections: List<Correction> = [],  // The oldest comes first.
}

pub fn Session.is_past(self) -> Bool { @status == :held or @status == :missed }

// Every question that the session has, whether or not it was asked.
pub fn Session.listed(self) -> List<Question> { @questions + @not_asked }

pub fn Session.lists(self, id: QuestionId) -> Bool { @listed().any(question => question.id == id) }

pub fn Session.was_asked(self, id: QuestionId) -> Bool { @status == :held and @asks(id) }

// Returns the session as held, having asked these questions. One that it already lists stays as it
// is there, whatever its wording in `asked`.
pub fn Session.corrected(self, asked: [Question], note: Str, now: Moment) -> Session {
  claim if succeeds { is_corrected(self, result) }
  claim if succeeds { follows_correction(self, result, asked, note, now) }

  if not @is_past() { fail Refusal.not_past }
  kept = @listed().filter(it => asked.any(other => other.id == it.id))
  dropped = @listed().filter(it => not asked.any(other => other.id == it.id))
  added = asked.filter(it => not @lists(it.id))
  correction = Correction {
    at: now,
    was_missed: @status == :missed,
    now_asked: kept.map(it => it.id).filter(id => not @was_asked(id)),
    now_not_asked: dropped.map(it => it.id).filter(id => @was_asked(id)),
    added: added.map(it => it.id),
    note,
  }

  if asked.is_empty() { fail Refusal.nothing_asked }
  if correction.now_asked.is_empty() and correction.now_not_asked.is_empty() and added.is_empty() {
    fail Refusal.nothing_corrected
  }

  prove (kept + added).any(it => it.id == asked[0].id)
  Session {
    ..self,
    status: :held,
    questions: kept + added,
    not_asked: dropped,
    corrections: @corrections + [correction],
  }
}

// The session has lost nothing, and has one more correction, which names just what has changed.
pub spec fn is_corrected(was: Session, now: Session) -> Bool {
  latest = now.corrections.last() else return false
  was.status is :held | :missed
    and now.status == :held
    and now.corrections == was.corrections + [latest]
    and latest.was_missed == (was.status == :missed)
    and (every it in was.questions + was.not_asked {
      now.questions.has(it) or now.not_asked.has(it)
    })
    and every id: QuestionId {
      (latest.now_asked.has(id) or latest.added.has(id))
          == (now.was_asked(id) and not was.was_asked(id))
        and latest.now_not_asked.has(id) == (was.was_asked(id) and not now.was_asked(id))
    }
}

// The session asked just these questions, and has no other that it didn't have before.
pub spec fn follows_correction(
  was: Session,
  now: Session,
  asked: [Question],
  note: Str,
  at: Moment,
) -> Bool {
  now.id == was.id
    and now.brief == was.brief
    and now.starts == was.starts
    and now.corrections.last()?.note == note
    and now.corrections.last()?.at == at
    and not now.questions.is_empty()
    and (every id: QuestionId { now.asks(id) == asked.any(it => it.id == id) })
    and (every it in now.questions { was.listed().has(it) or asked.has(it) })
    and every it in now.not_asked { was.listed().has(it) and not now.asks(it.id) }
}

// Whether the candidate has seen this session's questions, or is going to.
pub fn Session.counts(self) -> Bool { @status == :booked or @status == :held }

pub fn Session.is_due(self, now: Moment) -> Bool { @status == :booked and @starts <= now }

// Whether a session that began at `starts` would need one of this one's people at the same time.
pub fn Session.clashes_with(self, starts: Moment, brief: Brief) -> Bool {
  (@brief.candidate == brief.candidate or @brief.interviewer == brief.interviewer)
    and @counts()
    and starts < @starts + 1m * @brief.minutes
    and @starts < starts + 1m * brief.minutes
}

pub fn Session.has_family(self, family: FamilyId) -> Bool {
  @questions.any(question => question.family == family)
}

pub fn Session.asks(self, id: QuestionId) -> Bool { @questions.any(question => question.id == id) }

// The required skills that have no question, as when one is retired with no replacement.
pub fn Session.gaps(self) -> List<SkillId> { uncovered(@brief.skills, @questions) }

pub fn Session.with_swap(self, outgoing: QuestionId, incoming: [Question]) -> Session {
  Session { ..self, questions: swapped(@questions, outgoing, incoming) }
}

pub fn Session.with_move(self, id: QuestionId, family: FamilyId) -> Session {
  claim is_moved(self, result, id, family)

  Session {
    ..self,
    questions: refiled(@questions, id, family),
    not_asked: refiled(@not_asked, id, family),
  }
}

// That question is in this family, whether or not it was asked, and nothing else has changed.
pub spec fn is_moved(was: Session, now: Session, id: QuestionId, family: FamilyId) -> Bool {
  is_kept(was, now)
    and (every at, it in was.questions {
      now.questions[at].family == if it.id == id { family } else { it.family }
    })
    and every at, it in was.not_asked {
      now.not_asked[at].family == if it.id == id { family } else { it.family }
    }
}

// Nothing has changed but the families of its questions, which a Bank ties to its catalog.
pub spec fn is_kept(was: Session, now: Session) -> Bool {
  now == Session { ..was, questions: now.questions, not_asked: now.not_asked }
    and differ_only_in_family(was.questions, now.questions)
    and differ_only_in_family(was.not_asked, now.not_asked)
}

// Whether the questions are in the brief's band, fit in its time, and are of different families.
pub fn Brief.allows(self, questions: [Question]) -> Bool {
  questions.all(question => question.band() == @band)
    and total_minutes(questions) <= @minutes
    and are_unrelated(questions)
}

pub fn are_unrelated(questions: [Question]) -> Bool {
  every later in 0..questions.size {
    every earlier in 0..later { questions[earlier].family != questions[later].family }
  }
}
