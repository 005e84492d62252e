// Every session, past and booked. This is where the bank knows who has seen what.
import json { Json }
import ./ids { CandidateId, FamilyId, QuestionId, SessionId }
import ./question { Question, differ_only_in_family }
import ./refusal { Refusal }
import ./session {
  Brief, Session, are_unrelated, follows_correction, is_corrected, is_kept, is_moved,
}

pub type Schedule { pub readonly sessions: List<Session> = [] }
  claim every at, session in @sessions { Int(session.id) == at + 1 }
  claim every session in @sessions {
    session.status != :booked or session.brief.allows(session.questions)
  }
  claim every session in @sessions {
    session.is_past() or (session.not_asked.is_empty() and session.corrections.is_empty())
  }
  // Nobody is booked for a family that they've seen, or that another of their bookings has.
  // allow(slow-guard): Only the few sessions that are still booked reach the inner loop.
  claim every booked in @sessions {
    booked.status != :booked or every other in @sessions { not repeats(booked, other) }
  }
  claim every method { keeps_history(old self, self) }
  claim every method except [call_off, correct] { forgets_nothing(old self, self) }

fn repeats(a: Session, b: Session) -> Bool {
  a.id != b.id
    and a.brief.candidate == b.brief.candidate
    and b.counts()
    and a.questions.any(question => b.has_family(question.family))
}

// Once a session is no longer booked, its people, its time and every word of its questions stay. So
// do its corrections, and it takes one more to change which questions were asked.
pub spec fn keeps_history(before: Schedule, after: Schedule) -> Bool {
  before.sessions.size <= after.sessions.size and every at, was in before.sessions {
    now = after.sessions[at]
    was.status == :booked
      or (now.status != :booked
        and now.brief == was.brief
        and now.starts == was.starts
        and (is_kept(Session { ..was, status: now.status }, now) or is_corrected(was, now)))
  }
}

// A booking keeps its candidate, its band and its required skills, and is held with the questions
// that it had. Every other session is kept, so one that counts goes on counting.
pub spec fn forgets_nothing(before: Schedule, after: Schedule) -> Bool {
  before.sessions.size <= after.sessions.size and every at, was in before.sessions {
    now = after.sessions[at]
    if was.status == :booked {
      now.brief.candidate == was.brief.candidate
        and now.brief.band == was.brief.band
        and now.brief.skills == was.brief.skills
        and (now.status == :booked
          or (now.status == :held and differ_only_in_family(was.questions, now.questions)))
    } else {
      is_kept(was, now)
    }
  }
}

// Each session that had started by `now` is past, and has its people, its time and its wording.
pub spec fn keeps_what_was_asked(before: Schedule, after: Schedule, now: Moment) -> Bool {
  every at, was in before.sessions {
    (was.status == :booked and was.starts > now)
      or (after.sessions.get(at) is some(kept)
        and kept.status != :booked
        and is_kept(Session { ..was, status: kept.status }, kept))
  }
}

pub Schedule is Json

pub fn Schedule.new() -> Schedule { Schedule {} }

pub fn Schedule.get(self, id: SessionId) -> read Session? {
  if Int(id) < 1 { return none }
  @sessions.get(Int(id) - 1)
}

// The booked sessions, soonest first.
pub fn Schedule.upcoming(self) -> List<Session> {
  @sessions.filter(session => session.status == :booked).sorted_by(session => session.starts)
}

pub fn Schedule.latest_first(self, is_wanted: fn(Session) -> Bool) -> List<Session> {
  @sessions.filter(is_wanted).sorted_by(session => session.starts).reversed()
}

// Whether the candidate has seen a question of this family, or is booked to.
pub fn Schedule.has_met(self, candidate: CandidateId, family: FamilyId) -> Bool {
  @sessions.any(session => {
    session.brief.candidate == candidate and session.counts() and session.has_family(family)
  })
}

// How many sessions have asked each family, or are booked to.
pub fn Schedule.uses_by_family(self) -> Map<FamilyId, Int> {
  var uses = Map<FamilyId, Int>()
  for session in @sessions {
    if not session.counts() { continue }
    for question in session.questions { uses.get_or_insert(question.family, 0) += 1 }
  }

  uses
}

pub fn Schedule.book(edit self, starts: Moment, brief: Brief, questions: [Question]) -> SessionId {
  spec are_new = every it in questions { not (old self).has_met(brief.candidate, it.family) }
  claim succeeds == (brief.allows(questions) and are_new)
  claim if succeeds {
    @get(result) == Session { id: result, starts, brief, questions, status: :booked }
  }

  session = Session { id: @next_id(), starts, brief, questions, status: :booked }
  @check_booking(session)
  @sessions.push(session)
  session.id
}

// Changes a session that hasn't started.
pub fn Schedule.amend(edit self, session: Session) {
  claim if succeeds { @get(session.id) == session }
  claim @sessions.size == old @sessions.size
  claim every at, was in old @sessions {
    @sessions[at] == if succeeds and was.id == session.id { session } else { was }
  }

  was = @get(session.id) else fail Refusal.gone
  if was.status != :booked or session.status != :booked { fail Refusal.not_booked }

  // Of its brief, only the interviewer and the length may change.
  allowed = Brief {
    ..was.brief,
    interviewer: session.brief.interviewer,
    minutes: session.brief.minutes,
  }

  if session
      != Session { ..was, starts: session.starts, brief: allowed, questions: session.questions } {
    fail Refusal.changed_elsewhere
  }

  @check_booking(session)
  @sessions[Int(session.id) - 1] = session
}

// Puts each booked session's replacement in the place of its outgoing question.
pub fn Schedule.replace(
  edit self,
  outgoing: [QuestionId],
  replacements: Map<SessionId, List<Question>>,
) {
  claim @sessions.size == old @sessions.size
  claim if succeeds {
    every at, was in old @sessions {
      only_swaps(was, @sessions[at], outgoing, replacements.get(was.id))
    }
  }

  for at in 0..@sessions.size {
    invariant every other, was in old @sessions {
      if other < at {
        only_swaps(was, @sessions[other], outgoing, replacements.get(was.id))
      } else {
        @sessions[other] == was
      }
    }

    session = @sessions[at]
    if session.status != :booked { continue }
    question = session.questions.first_where(it => outgoing.has(it.id)) else continue
    incoming = replacements.get(session.id) else fail Refusal.booked(session.id)
    @amend(session.with_swap(question.id, incoming))
  }
}

// Gives booked sessions a question's new version, which has to suit each as well as the old one
// did.
pub fn Schedule.revise(edit self, question: Question) {
  claim @sessions.size == old @sessions.size
  claim if succeeds {
    every at, was in old @sessions { only_swaps(was, @sessions[at], [question.id], [question]) }
  }

  for at in 0..@sessions.size {
    invariant @sessions.size == old @sessions.size
    invariant every other, was in old @sessions {
      if other < at {
        only_swaps(was, @sessions[other], [question.id], [question])
      } else {
        @sessions[other] == was
      }
    }

    session = @sessions[at]
    if session.status != :booked or not session.asks(question.id) { continue }
    revised = session.with_swap(question.id, [copy question])
    if not revised.gaps().all(skill => session.gaps().has(skill)) {
      fail Refusal.booked(revised.id)
    }

    @amend(revised) catch :does_not_fit { fail Refusal.booked(revised.id) }
  }
}

// Puts a question in another family in every session that lists it, as though it had always been
// there. Past sessions may then repeat a family, but a booking that would has to be changed first.
pub fn Schedule.refile(edit self, id: QuestionId, family: FamilyId) {
  claim if fails { identical(self, old self) }
  claim @sessions.size == old @sessions.size
  claim if succeeds {
    every at, was in old @sessions { is_moved(was, @sessions[at], id, family) }
  }

  sessions = @sessions.map(session => session.with_move(id, family))
  for session in sessions {
    if session.status != :booked { continue }
    if not are_unrelated(session.questions) or sessions.any(other => repeats(session, other)) {
      question = session.questions.first_where(it => it.family == family)
        else panic("no other family can repeat")
      fail Refusal.met_twice(session.id, question.title)
    }
  }

  @sessions = sessions
}

// If the session was booked for one of `outgoing`, then `incoming` has taken that question's place.
// Nothing else has changed.
pub spec fn only_swaps(
  was: Session,
  now: Session,
  outgoing: [QuestionId],
  incoming: List<Question>?,
) -> Bool {
  if was.status != :booked or every it in was.questions { not outgoing.has(it.id) } {
    return now == was
  }

  chosen = incoming else return false
  now == Session { ..was, questions: now.questions } and any at, it in was.questions {
    outgoing.has(it.id) and now.questions == was.questions[..at] + chosen + was.questions[at + 1..]
  }
}

// A booking has a question only once, so its new version takes the place of all that a move
// changed.
pub proof fn swapping_covers_a_move(
  was: Session,
  moved: Session,
  now: Session,
  question: Question,
) {
  require was.status == :booked and moved.not_asked.is_empty() and are_unrelated(moved.questions)
  require is_moved(was, moved, question.id, question.family)
  require only_swaps(moved, now, [question.id], [question])
  claim only_swaps(was, now, [question.id], [question])

  prove every at, it in moved.questions {
    if it.id == question.id {
      was.questions[at].id == question.id
        and moved.questions[..at] == was.questions[..at]
        and moved.questions[at + 1..] == was.questions[at + 1..]
    }
  }
}

// Adds a session that was held without being booked here. What happened is a fact, so it may repeat
// an earlier session. But a booking that it spoils has to be changed first.
pub fn Schedule.record(
  edit self,
  starts: Moment,
  brief: Brief,
  questions: [Question],
) -> SessionId {
  session = Session { id: @next_id(), starts, brief, questions, status: :held }
  @check_spoils_nothing(session)
  @sessions.push(session)
  session.id
}

// Says what a past session really asked. As with a record, a booking that this spoils has to be
// changed first.
pub fn Schedule.correct(edit self, id: SessionId, asked: [Question], note: Str, now: Moment) {
  claim @sessions.size == old @sessions.size
  claim if succeeds { (old self).get(id) is not none } else { identical(self, old self) }
  claim every at, was in old @sessions {
    session = @sessions[at]
    if succeeds and was.id == id {
      is_corrected(was, session) and follows_correction(was, session, asked, note, now)
    } else {
      session == was
    }
  }

  was = @get(id) else fail Refusal.gone
  session = was.corrected(asked, note, now)
  @check_spoils_nothing(session)
  @sessions[Int(id) - 1] = session
}

// A session counts as held from the moment that it starts, whether or not anyone says so.
pub fn Schedule.catch_up(edit self, now: Moment) {
  claim every session in @sessions { session.status != :booked or session.starts > now }
  claim @sessions.size == old @sessions.size
  claim every at, was in old @sessions {
    @sessions[at]
      == if was.status == :booked and was.starts <= now {
        Session { ..was, status: :held }
      } else {
        was
      }
  }

  for edit session in @sessions {
    if session.is_due(now) { session.status = :held }
  }
}

// The candidate didn't see this session's questions, and won't, so its families are free again.
pub fn Schedule.call_off(edit self, id: SessionId) {
  was = @get(id)?.status else fail Refusal.gone
  @sessions[Int(id) - 1].status = match was {
    :booked | :canceled => :canceled
    :held | :missed => :missed
  }
}

fn Schedule.next_id(self) -> SessionId { SessionId(@sessions.size + 1) }

fn Schedule.check_spoils_nothing(self, past: Session) {
  for other in @sessions {
    if other.status == :booked and repeats(other, past) { fail Refusal.booked(other.id) }
  }
}

fn Schedule.check_booking(self, session: Session) {
  if not session.brief.allows(session.questions) { fail Refusal.does_not_fit }
  for other in @sessions {
    if repeats(session, other) { fail Refusal.already_met(other.id) }
  }
}
