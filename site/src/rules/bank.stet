// The whole bank, and the rules that tie its sessions to its catalog.
import json { Json }
import ./catalog {
  Catalog, FamilyChoice, Retirement, is_family_named, keeps_wordings, only_retires, rewords_from,
}
import ./directory { Directory, Person, Skill, is_saved, look_alike, max_id }
import ./ids { CandidateId, FamilyId, InterviewerId, QuestionId, SessionId, SkillId }
import ./question { Draft, Question, uncovered }
import ./refusal { Refusal }
import ./schedule {
  Schedule, forgets_nothing, keeps_history, keeps_what_was_asked, only_swaps,
  swapping_covers_a_move,
}
import ./session { Brief, Session, Status, is_corrected, is_kept }

pub type Bank {
  pub readonly directory: Directory,
  pub readonly catalog: Catalog,
  pub readonly schedule: Schedule,
}
  claim allows_bookings(@catalog, @schedule)
  claim has_all_it_mentions(@directory, @catalog, @schedule)
  claim every method { keeps_history(old @schedule, @schedule) }
  // Only calling a session off, or correcting it, can make the bank forget what it asked.
  claim every method except [call_off, correct] { forgets_nothing(old @schedule, @schedule) }
  claim every method except [add_someone_else] { adds_no_look_alike(old @directory, @directory) }
  claim every pub method except [save_question] { keeps_wordings(old @catalog, @catalog) }
  claim every method {
    if fails { identical(self, old self) }
  }

// A booked question is never retired or out of date, and its interviewer is trained on it.
pub spec fn allows_bookings(catalog: Catalog, schedule: Schedule) -> Bool {
  every session in schedule.sessions {
    session.status != :booked or catalog.allows(session.brief.interviewer, session.questions)
  }
}

// The people and skills of every brief and entry are in the directory. What a session lists is in
// the catalog, and in the same family there, or else it could be offered to that candidate again.
pub spec fn has_all_it_mentions(
  directory: Directory,
  catalog: Catalog,
  schedule: Schedule,
) -> Bool {
  (every session in schedule.sessions { directory.knows(session.brief) })
    and (every _, entry in catalog.entries {
      directory.has_skills(entry.question.skills) and directory.has_interviewers(entry.trained)
    })
    and every session in schedule.sessions {
      (every asked in session.questions { catalog.family_of(asked.id) == asked.family })
        and every skipped in session.not_asked { catalog.family_of(skipped.id) == skipped.family }
    }
}

// No new candidate's name looks like that of one who was already there.
pub spec fn adds_no_look_alike(before: Directory, after: Directory) -> Bool {
  every id, person in after.candidates {
    before.candidates.has(id)
      or every _, other in before.candidates { not look_alike(other.name, person.name) }
  }
}

// A bank that's read from storage or a backup is tested against the claims on its types.
pub Bank is Json

pub fn Bank.new() -> Bank {
  Bank { directory: Directory(), catalog: Catalog(), schedule: Schedule() }
}

pub fn Bank.catch_up(edit self, now: Moment) { @schedule.catch_up(now) }

// This isn't a rule, and is only for `save_over_unreadable` in store/unreadable.stet, which needs
// a bank that differs in a way that nobody would notice. It does nothing if no id is left.
pub fn Bank.skip_an_id(edit self) {
  if @directory.last_id <= max_id { @directory.skip_ids_to(@directory.last_id + 1) }
}

// Makes a change, and returns the bank as it was just before, with the change's result. The page's
// timer stops while a laptop sleeps, so sessions that have started are first marked as held. The
// claims are proved for each change that the page passes, including any that's added later.
pub fn change_at<R: Owned + Copy>(
  edit bank: Bank,
  now: Moment,
  make_change: pure fn(edit Bank, Moment) -> R fails Refusal,
) -> (Bank, R) fails Refusal {
  claim keeps_what_was_asked(old bank.schedule, bank.schedule, now)
  claim forgets_nothing(old bank.schedule, bank.schedule)

  bank.catch_up(now)
  was = copy bank
  (was, make_change(edit bank, now))
}

// Calling off makes the bank forget a session, so it has its own way in.
pub fn call_off_at(edit bank: Bank, now: Moment, id: SessionId, seen: Status) -> Bank {
  claim keeps_what_was_asked(old bank.schedule, bank.schedule, now)
  claim every at, was in old bank.schedule.sessions {
    bank.schedule.sessions.get(at) is some(kept)
      and kept == Session { ..was, status: kept.status }
      and (was.id == id or kept.counts() == was.counts())
  }

  bank.catch_up(now)
  before = copy bank
  bank.call_off(id, seen)
  before
}

// Takes back the change that turned `before` into `after`. Returns false if that would erase
// another tab's work, or reword a session that has started since.
pub fn undo_at(edit bank: Bank, now: Moment, before: Bank, after: Bank) -> Bool {
  claim result or keeps_what_was_asked(old bank.schedule, bank.schedule, now)
  claim result or only_schedules(old bank, bank)
  claim if result {
    every at, was in old bank.schedule.sessions {
      after.schedule.sessions.get(at) is some(then)
        and then == Session { ..was, status: then.status }
        and (then.status != :booked or (was.status == :booked and was.starts > now))
    }
  }

  // A form may still hold the id of someone whose adding is undone, so nobody else may get it.
  claim bank.directory.last_id >= old bank.directory.last_id

  bank.catch_up(now)
  if bank != after { return false }
  bank = copy before
  bank.directory.skip_ids_to(after.directory.last_id)
  bank.catch_up(now)
  true
}

pub fn Bank.book(
  edit self,
  starts: Moment,
  brief: Brief,
  questions: [Question],
  now: Moment,
) -> SessionId {
  claim if succeeds {
    every skill in brief.skills {
      any question in questions { question.skills.has(skill) }
    }
  }

  claim if succeeds {
    only_adds(old self, self, Session { id: result, starts, brief, questions, status: :booked })
  }

  claim if succeeds {
    every question in questions { @schedule.has_met(brief.candidate, question.family) }
  }

  claim succeeds == (starts >= now and can_book(old self, brief, questions))

  if not @directory.knows(brief) { fail Refusal.gone }
  if starts < now { fail Refusal.in_the_past }
  if brief.skills.is_empty() { fail Refusal.no_skills }
  if not uncovered(brief.skills, questions).is_empty() { fail Refusal.not_covered }
  if not @catalog.allows(brief.interviewer, questions) { fail Refusal.not_askable }
  @schedule.book(starts, brief, questions)
}

pub spec fn can_book(bank: Bank, brief: Brief, questions: [Question]) -> Bool {
  bank.directory.knows(brief)
    and not brief.skills.is_empty()
    and (every skill in brief.skills {
      any question in questions { question.skills.has(skill) }
    })
    and brief.allows(questions)
    and bank.catalog.allows(brief.interviewer, questions)
    and every question in questions { not bank.schedule.has_met(brief.candidate, question.family) }
}

// The bank has one more session, and nothing else has changed.
pub spec fn only_adds(before: Bank, after: Bank, session: Session) -> Bool {
  after.schedule.sessions == before.schedule.sessions + [session] and only_schedules(before, after)
}

pub spec fn only_schedules(before: Bank, after: Bank) -> Bool {
  identical(after.directory, before.directory) and identical(after.catalog, before.catalog)
}

// This has taken the place of the session that had its id, and nothing else has changed.
pub spec fn only_amends(before: Bank, after: Bank, session: Session) -> Bool {
  only_schedules(before, after)
    and after.schedule.sessions.size == before.schedule.sessions.size
    and after.schedule.get(session.id) == session
    and every at, was in before.schedule.sessions {
      was.id == session.id or after.schedule.sessions[at] == was
    }
}

// Adds a past session, with each question as it was worded then.
pub fn Bank.record(
  edit self,
  starts: Moment,
  brief: Brief,
  asked: [QuestionId],
  now: Moment,
) -> SessionId {
  claim if succeeds {
    @schedule.get(result)?.questions is some(stored)
      and only_adds(old self, self, Session {
        id: result,
        starts,
        brief,
        questions: stored,
        status: :held,
      })
      and stored.size == asked.size
      and every at, id in asked { @catalog.entries.get(id)?.as_worded_at(starts) == stored[at] }
  }

  claim if succeeds {
    every id in asked {
      @catalog.family_of(id) is some(family) and @schedule.has_met(brief.candidate, family)
    }
  }

  if not @directory.knows(brief) { fail Refusal.gone }
  if starts > now { fail Refusal.in_the_future }
  @schedule.record(starts, brief, @catalog.as_worded_at(asked, starts))
}

// Makes `asked` the questions that a past session asked. One that it already lists keeps its
// wording, and any other is added as it was worded then.
pub fn Bank.correct(edit self, id: SessionId, asked: [QuestionId], note: Str, now: Moment) {
  claim if succeeds {
    (old @schedule).get(id) is some(was)
      and @schedule.get(id) is some(session)
      and only_amends(old self, self, session)
      and is_corrected_to(was, session, asked, @catalog)
      and session.corrections.last()?.note == note
      and session.corrections.last()?.at == now
  }

  starts = @schedule.get(id)?.starts else fail Refusal.gone
  questions = @catalog.as_worded_at(Set.of(asked).keys(), starts)
  prove every it: QuestionId {
    questions.any(question => question.id == it) == asked.has(it)
  }

  prove every it in questions { @catalog.entries.get(it.id)?.as_worded_at(starts) == it }
  @schedule.correct(id, questions, note, now)
}

// The session asked just these, and each that's new to it is worded as it was at the start.
pub spec fn is_corrected_to(
  was: Session,
  now: Session,
  asked: [QuestionId],
  catalog: Catalog,
) -> Bool {
  is_corrected(was, now)
    and now.brief == was.brief
    and now.starts == was.starts
    and not now.questions.is_empty()
    and (every id: QuestionId { now.asks(id) == asked.has(id) })
    and (every it in now.not_asked { not asked.has(it.id) })
    and every it in now.questions {
      was.listed().has(it) or catalog.entries.get(it.id)?.as_worded_at(was.starts) == it
    }
}

pub fn Bank.amend(edit self, session: Session, now: Moment) {
  claim if succeeds { only_amends(old self, self, session) }

  if not @directory.knows(session.brief) { fail Refusal.gone }
  if @schedule.get(session.id)?.status != :booked { fail Refusal.not_booked }
  if session.starts < now { fail Refusal.in_the_past }
  if not @catalog.allows(session.brief.interviewer, session.questions) { fail Refusal.not_askable }
  @schedule.amend(session)
}

// Starts a session ahead of its time.
pub fn Bank.start(edit self, id: SessionId, now: Moment) {
  claim succeeds == ((old @schedule).get(id)?.status == :booked)
  claim if succeeds and (old @schedule).get(id) is some(was) {
    @schedule.get(id) == Session { ..was, starts: now, status: :held }
  }

  session = @schedule.get(id) else fail Refusal.gone
  @amend(Session { ..session, starts: now }, now)
  @catch_up(now)
}

// `seen` is the status that the person was looking at. If the session has started since then, they
// meant to cancel a booking, and not to say that nothing was asked.
pub fn Bank.call_off(edit self, id: SessionId, seen: Status) {
  claim succeeds == ((old @schedule).get(id)?.status == seen)
  claim if succeeds and (old @schedule).get(id) is some(was) {
    only_amends(old self, self, Session {
      ..was,
      status: if seen is :booked | :canceled { :canceled } else { :missed },
    })
  }

  if @schedule.get(id)?.status != seen { fail Refusal.not_booked }
  @schedule.call_off(id)
}

// Adds or revises a question. Booked sessions get the new version, so it has to suit each of them
// as well as the old one did. If the question was in another family, this moves it.
pub fn Bank.save_question(
  edit self,
  id: QuestionId,
  draft: Draft,
  family: FamilyChoice,
  trained: [InterviewerId],
  now: Moment,
) {
  claim rewords_from(now, old @catalog, @catalog)
  claim @schedule.sessions.size == old @schedule.sessions.size

  // In the wrong family, a variant would look new to those who have seen its source.
  claim if succeeds and @catalog.family_of(id) is some(joined) {
    match family {
      :existing(known) => joined == known and (old @catalog).is_in_use(known)
      :named(name) => is_family_named(old @catalog, name, joined)
    }
  }

  claim if succeeds {
    @catalog.entries.get(id)?.question is some(saved)
      and saved.id == id
      and saved.draft() == draft
      and every at, was in old @schedule.sessions {
        session = @schedule.sessions[at]
        if was.status == :booked {
          only_swaps(was, session, [id], [saved])
        } else {
          is_kept(was, session)
        }
      }
  }

  // Only that question changes. Wherever it goes, it takes its history, and no family is renamed.
  claim every other, was in old @catalog.entries {
    other == id or @catalog.entries.get(other) == was
  }

  claim every _, was in old @catalog.entries {
    @catalog.family_name(was.question.family) == (old @catalog).family_name(was.question.family)
  }

  claim if succeeds and (old @catalog).entries.get(id) is some(was) {
    @catalog.entries.get(id) is some(entry)
      and entry.trained == trained
      and entry.retirement == was.retirement
      and (entry.earlier == was.earlier or draft.wording != was.question.wording)
  }

  // Whoever has seen it, or is booked to, has met the family that it's now in.
  claim every was in old @schedule.sessions {
    if was.counts() and was.asks(id) {
      @catalog.family_of(id) is some(joined) and @schedule.has_met(was.brief.candidate, joined)
    }
  }

  if not @directory.has_skills(draft.skills) { fail Refusal.gone }
  if not @directory.has_interviewers(trained) { fail Refusal.gone }
  var catalog = @catalog, schedule = @schedule
  question = Question {
    id,
    family: catalog.family_for(family),
    title: draft.title,
    wording: draft.wording,
    skills: draft.skills,
    difficulty: draft.difficulty,
    minutes: draft.minutes,
  }

  catalog.save(question, trained, now)
  if @catalog.family_of(id) is some(was) and was != question.family {
    schedule.refile(id, question.family)
  }

  spec moved = schedule
  schedule.revise(question)
  prove every at, was in @schedule.sessions {
    was.status != :booked or only_swaps(was, schedule.sessions[at], [id], [question])
  } by {
    if was.status == :booked and moved.sessions[at] != was {
      swapping_covers_a_move(was, moved.sessions[at], schedule.sessions[at], question)
    }
  }

  @adopt(catalog, schedule)
}

pub fn Bank.rename_family(edit self, id: FamilyId, name: Str) { @catalog.rename_family(id, name) }

pub fn Bank.set_training(edit self, ids: [QuestionId], who: InterviewerId, is_trained: Bool) {
  claim identical(@directory, old @directory) and identical(@schedule, old @schedule)
  claim if succeeds {
    every id, entry in @catalog.entries {
      (old @catalog).entries.get(id) is some(was)
        and entry.trained.has(who) == if ids.has(id) { is_trained } else { was.trained.has(who) }
    }
  }

  claim every id, _ in @catalog.entries { (old @catalog).entries.has(id) }

  if not @directory.interviewers.has(who) { fail Refusal.gone }
  var catalog = @catalog
  catalog.set_training(ids, who, is_trained)
  @adopt(catalog, @schedule)
}

// Training covers the variants that are in use, but ends on the retired ones too, or it would come
// back with them.
pub fn Bank.set_family_training(edit self, family: FamilyId, who: InterviewerId, is_trained: Bool) {
  claim if succeeds {
    every id, entry in @catalog.entries {
      (old @catalog).entries.get(id) is some(was)
        and entry.trained.has(who)
          == if was.question.family != family {
            was.trained.has(who)
          } else {
            is_trained and (was.retirement is none or was.trained.has(who))
          }
    }
  }

  ids = @catalog.entries.keys().filter(id => {
    entry = @catalog.entries[id]
    entry.question.family == family and (entry.is_active() or not is_trained)
  })

  @set_training(ids, who, is_trained)
}

// Retires questions, and gives each session that's booked for one the replacement that was chosen
// for it, which may be nothing. If no choice was made for some session, nothing is retired.
pub fn Bank.retire(
  edit self,
  ids: [QuestionId],
  retirement: Retirement,
  replacements: Map<SessionId, List<Question>>,
) {
  claim if succeeds {
    every id in ids { @catalog.entries.get(id)?.retirement == retirement }
  }

  // Just the chosen replacements go in, and all else is left alone.
  claim identical(@directory, old @directory)
  claim @schedule.sessions.size == old @schedule.sessions.size
  claim if succeeds {
    only_retires(old @catalog, @catalog, ids, retirement)
      and every at, was in old @schedule.sessions {
        only_swaps(was, @schedule.sessions[at], ids, replacements.get(was.id))
      }
  }

  var catalog = @catalog, schedule = @schedule
  catalog.set_retirement(ids, retirement)
  schedule.replace(ids, replacements)
  @adopt(catalog, schedule)
}

// Puts a retired question back into use.
pub fn Bank.bring_back(edit self, id: QuestionId) { @catalog.set_retirement([id], none) }

pub fn Bank.save_skill(edit self, id: SkillId?, skill: Skill) -> SkillId {
  claim if succeeds {
    is_saved(old @directory.skills, @directory.skills, id, skill, result)
  }

  @directory.save_skill(id, skill)
}

pub fn Bank.save_candidate(edit self, id: CandidateId?, person: Person) -> CandidateId {
  claim if succeeds {
    is_saved(old @directory.candidates, @directory.candidates, id, person, result)
  }

  @directory.save_candidate(id, person)
}

// Adds a candidate who, staff have said, is none of those in `ruled_out`.
pub fn Bank.add_someone_else(edit self, person: Person, ruled_out: [Person]) -> CandidateId {
  claim if succeeds {
    is_saved(old @directory.candidates, @directory.candidates, none, person, result)
      and every _, other in old @directory.candidates {
        not look_alike(other.name, person.name) or ruled_out.has(other)
      }
  }

  @directory.save_candidate(none, person, ruled_out: ruled_out)
}

pub fn Bank.save_interviewer(edit self, id: InterviewerId?, person: Person) -> InterviewerId {
  claim if succeeds {
    is_saved(old @directory.interviewers, @directory.interviewers, id, person, result)
  }

  @directory.save_interviewer(id, person)
}

pub fn Bank.remove_candidate(edit self, id: CandidateId) {
  if @schedule.sessions.any(session => session.brief.candidate == id) { fail Refusal.in_use }
  @directory.remove_candidate(id)
}

pub fn Bank.remove_interviewer(edit self, id: InterviewerId) {
  if @schedule.sessions.any(session => session.brief.interviewer == id) { fail Refusal.in_use }
  @set_training(@catalog.entries.keys(), id, false)
  @directory.remove_interviewer(id)
}

pub fn Bank.remove_skill(edit self, id: SkillId) {
  is_in_use = @catalog.entries.any((_, entry) => entry.question.skills.has(id))
    or @schedule.sessions.any(session => {
      session.brief.skills.has(id) or session.listed().any(question => question.skills.has(id))
    })

  if is_in_use { fail Refusal.in_use }
  @directory.remove_skill(id)
}

// Takes on a changed catalog and schedule together, or refuses both.
fn Bank.adopt(edit self, take catalog: Catalog, take schedule: Schedule) {
  proved require forgets_nothing(@schedule, schedule)
  proved require if allows_bookings(catalog, schedule) {
    has_all_it_mentions(@directory, catalog, schedule)
  }

  claim if succeeds {
    identical(@catalog, catalog) and identical(@schedule, schedule)
  }

  for session in schedule.sessions {
    if session.status != :booked { continue }
    if not catalog.allows(session.brief.interviewer, session.questions) {
      fail Refusal.booked(session.id)
    }
  }

  @catalog = catalog
  @schedule = schedule
}

// The claims on Bank and Schedule share helpers with the code, so a slip in one of those would
// change both. This spells out what they mean for any booked question, without those helpers.
pub proof fn no_booking_does_harm(bank: Bank, at: Size, slot: Size) {
  require at < bank.schedule.sessions.size and bank.schedule.sessions[at].status == :booked
  require slot < bank.schedule.sessions[at].questions.size

  spec booked = bank.schedule.sessions[at]
  spec question = booked.questions[slot]

  // The candidate meets its family nowhere else, in this session or any other.
  claim every other_at, other in bank.schedule.sessions {
    other.brief.candidate != booked.brief.candidate
      or other.status == :canceled
      or other.status == :missed
      or every other_slot, asked in other.questions {
        asked.family != question.family or (other_at == at and other_slot == slot)
      }
  }

  claim (question.difficulty - booked.brief.band.middle).abs() <= 1
  claim booked.questions.sum(it => it.minutes) <= booked.brief.minutes
  claim bank.catalog.entries.get(question.id) is some(entry)
    and entry.question.wording == question.wording
    and entry.retirement is none
    and entry.trained.has(booked.brief.interviewer)
}
