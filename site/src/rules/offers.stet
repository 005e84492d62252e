// What the bank offers for a session. Every suggestion on the page comes from here.
import ./bank { Bank }
import ./catalog { Entry }
import ./ids { QuestionId, SkillId }
import ./question { Question, total_minutes, uncovered }
import ./search
import ./session { Brief, Session, are_unrelated }

// Why a question can or can't be offered. It gets the first of these that applies.
pub type Verdict = other_band | retired | already_met | untrained | fresh

pub fn verdict(bank: Bank, brief: Brief, entry: Entry) -> Verdict {
  if entry.question.band() != brief.band { return :other_band }
  if not entry.is_active() { return :retired }
  if bank.schedule.has_met(brief.candidate, entry.question.family) { return :already_met }
  if not entry.trained.has(brief.interviewer) { return :untrained }
  :fresh
}

// What SPEC.md promises of every question that's offered, written without the helpers above.
pub spec fn may_offer(bank: Bank, brief: Brief, question: Question) -> Bool {
  is_new = every session in bank.schedule.sessions {
    session.brief.candidate != brief.candidate
      or session.status == :canceled
      or session.status == :missed
      or every asked in session.questions { asked.family != question.family }
  }

  is_askable = any _, entry in bank.catalog.entries {
    entry.question == question and entry.retirement is none and entry.trained.has(brief.interviewer)
  }

  is_new and is_askable and question.band() == brief.band
}

// Returns all that may be offered, best first. Families that have leaked come last, and before that
// the least used come first, so that none wears out sooner than it has to.
pub fn fresh_questions(bank: Bank, brief: Brief) -> List<Question> {
  claim every question in result { may_offer(bank, brief, question) }
  claim every _, entry in bank.catalog.entries {
    not may_offer(bank, brief, entry.question) or result.has(entry.question)
  }

  uses = bank.schedule.uses_by_family()
  leaked = bank.catalog.leaked_families()
  var fresh = List<Question>()
  for _, entry in bank.catalog.entries {
    if verdict(bank, brief, entry) == :fresh { fresh.push(entry.question) }
  }

  fresh.sort_by(
    it => (leaked.has(it.family), uses.get(it.family) else 0, it.distance(brief.band.middle))
  )
  fresh
}

pub type Offer = set(List<Question>) | no_set(Shortfall)

pub type Shortfall =
  | nothing_tests(List<SkillId>)
  | needs_minutes(Int)
  | too_few_families  // Each skill has a question, but only by using some family twice.
  | gave_up

pub fn offer(bank: Bank, brief: Brief) -> Offer {
  claim if result is :set(questions) {
    (every question in questions { may_offer(bank, brief, question) })
      and (every skill in brief.skills {
        any question in questions { question.skills.has(skill) }
      })
      and questions.sum(question => question.minutes) <= brief.minutes
      and are_unrelated(questions)
  }

  pool = fresh_questions(bank, brief)
  found = search.find_set(pool, brief.skills, brief.minutes) catch _ { return :no_set(:gave_up) }
  if found is some(questions) { :set(questions) } else { :no_set(shortfall(pool, brief.skills)) }
}

// Keeps a set that someone has changed by hand, for as long as all of it may still be offered.
pub fn keep_or_offer(bank: Bank, brief: Brief, hand_picked: List<Question>?) -> Offer {
  claim if result is :set(questions) {
    every question in questions { may_offer(bank, brief, question) }
  }

  if hand_picked is some(set) and brief.allows(set) {
    fresh = fresh_questions(bank, brief)
    if set.all(question => fresh.has(question)) { return :set(set) }
  }

  offer(bank, brief)
}

fn shortfall(pool: [Question], skills: [SkillId]) -> Shortfall {
  untested = uncovered(skills, pool)
  if not untested.is_empty() { return :nothing_tests(untested) }
  least = search.least_minutes(pool, skills) catch _ { return :gave_up }
  if least is some(minutes) { :needs_minutes(minutes) } else { :too_few_families }
}

// Returns the questions that could join a set, with those that fill the most gaps first.
pub fn additions(bank: Bank, brief: Brief, set: [Question]) -> List<Question> {
  claim every question in result {
    may_offer(bank, brief, question) and every other in set { other.family != question.family }
  }

  gaps = uncovered(brief.skills, set)
  spare = brief.minutes - total_minutes(set)
  var found = unrelated_to(set, fresh_questions(bank, brief)).filter(it => it.minutes <= spare)
  found.sort_by(question => gaps.count(skill => not question.skills.has(skill)))
  found
}

// Returns the ways to replace one question of a set, nearest to it in difficulty first. Each is a
// single question, unless it takes several to test what that one did.
pub fn replacements(
  bank: Bank,
  brief: Brief,
  set: [Question],
  outgoing: Question,
) -> List<List<Question>> {
  claim every option in result {
    every question in option {
      may_offer(bank, brief, question) and every other in set { other.family != question.family }
    }
  }

  claim every option in result {
    option.sum(it => it.minutes) + set.filter(it => it.id != outgoing.id).sum(it => it.minutes)
      <= brief.minutes
  }

  claim every option in result {
    every skill in brief.skills {
      not outgoing.skills.has(skill)
        or (any question in option { question.skills.has(skill) })
        or (any other in set { other.id != outgoing.id and other.skills.has(skill) })
    }
  }

  kept = set.filter(question => question.id != outgoing.id)
  needed = uncovered(brief.skills, kept).filter(skill => outgoing.skills.has(skill))
  spare = brief.minutes - total_minutes(kept)
  leaked = bank.catalog.leaked_families()
  var pool = unrelated_to(set, fresh_questions(bank, brief))
  pool.sort_by(it => (leaked.has(it.family), it.distance(outgoing.difficulty)))

  singles = pool.filter(it => it.minutes <= spare and can_stand_in(it, outgoing, needed))
  if needed.is_empty() or not singles.is_empty() { return singles.map(question => [question]) }
  several = search.find_set(pool, needed, spare) catch _ { return [] }
  [several else return []]
}

// What retiring a question means for one upcoming session.
pub data Impact { session: Session, outgoing: Question, options: List<List<Question>> }

// Returns what someone picked if that's still on offer, and otherwise the best option. To pick
// nothing is to leave the question unreplaced.
pub fn Impact.choice(self, picked: List<Question>?) -> List<Question> {
  claim result.is_empty() or @options.has(result)

  if picked is some(option) and (option.is_empty() or @options.has(option)) { return option }
  @options.first() else []
}

pub fn impacts(bank: Bank, retiring: [QuestionId]) -> List<Impact> {
  claim every impact in result {
    every option in impact.options {
      every question in option {
        may_offer(bank, impact.session.brief, question)
          and question.band() == impact.outgoing.band()
      }
    }
  }

  bank.schedule.upcoming().filter_map(session => {
    outgoing = try session.questions.first_where(question => retiring.has(question.id))
    options = replacements(bank, session.brief, session.questions, outgoing)
    Impact { session, outgoing, options }
  })
}

// Even if the rest of the set covers every skill, a replacement has to test something in common.
fn can_stand_in(question: Question, outgoing: Question, needed: [SkillId]) -> Bool {
  needed.all(skill => question.skills.has(skill))
    and question.skills.any(skill => outgoing.skills.has(skill))
}

fn unrelated_to(set: [Question], pool: [Question]) -> List<Question> {
  pool.filter(question => set.all(other => other.family != question.family))
}
