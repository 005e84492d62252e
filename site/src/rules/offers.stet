// What the bank offers for a session. Every suggestion on the page comes from here.
import ./bank { Bank, can_book }
import ./catalog { Entry }
import ./ids { FamilyId, QuestionId, SkillId }
import ./question { Question, total_minutes, uncovered }
import ./search
import ./session { Brief, Session }

// Why a question can or can't be offered. It gets the first of these that applies.
pub type Verdict = other_band | retired | already_met | untrained | fresh

pub fn verdict(bank: Bank, brief: Brief, entry: Entry) -> Verdict {
  if entry.question.band() != brief.band { return :other_band }
  if not entry.is_active() { return :retired }
  if bank.schedule.has_met(brief.candidate, entry.question.family) { return :already_met }
  if not entry.trained.has(brief.interviewer) { return :untrained }
  :fresh
}

// What SPEC.md promises of every question that's offered, written without the helpers above.
pub spec fn may_offer(bank: Bank, brief: Brief, question: Question) -> Bool {
  is_new = every session in bank.schedule.sessions {
    session.brief.candidate != brief.candidate
      or session.status == :canceled
      or session.status == :missed
      or every asked in session.questions { asked.family != question.family }
  }

  is_askable = any _, entry in bank.catalog.entries {
    entry.question == question and entry.retirement is none and entry.trained.has(brief.interviewer)
  }

  is_new and is_askable and question.band() == brief.band
}

// Returns all that may be offered, best first. Families that have leaked come last, and before that
// the least used come first, so that none wears out sooner than it has to.
pub fn fresh_questions(bank: Bank, brief: Brief) -> List<Question> {
  claim every question in result { may_offer(bank, brief, question) }
  claim every _, entry in bank.catalog.entries {
    not may_offer(bank, brief, entry.question) or result.has(entry.question)
  }

  uses = bank.schedule.uses_by_family()
  leaked = bank.catalog.leaked_families()
  var fresh = List<Question>()
  for _, entry in bank.catalog.entries {
    if verdict(bank, brief, entry) == :fresh { fresh.push(entry.question) }
  }

  fresh.sort_by(
    it => (leaked.has(it.family), uses.get(it.family) else 0, it.distance(brief.band.middle))
  )
  fresh
}

pub type Offer = set(List<Question>) | no_set(Shortfall)

pub type Shortfall =
  | nothing_tests(List<SkillId>)
  | needs_minutes(Int)
  | too_few_families  // Each skill has a question, but only by using some family twice.
  | gave_up

// Each question may be offered, no two are of one family, and together they fit the time.
pub spec fn may_offer_set(bank: Bank, brief: Brief, set: [Question]) -> Bool {
  (every question in set { may_offer(bank, brief, question) })
    and set.sum(question => question.minutes) <= brief.minutes
    and every at, question in set {
      every other_at, other in set { other_at == at or other.family != question.family }
    }
}

pub spec fn covers(set: [Question], skills: [SkillId]) -> Bool {
  every skill in skills {
    any question in set { question.skills.has(skill) }
  }
}

pub spec fn has_no_set(bank: Bank, brief: Brief) -> Bool {
  every set: List<Question> {
    not (may_offer_set(bank, brief, set) and covers(set, brief.skills))
  }
}

// No question of the set is a variant of one that was retired as leaked.
pub spec fn is_clean(bank: Bank, set: [Question]) -> Bool {
  every question in set {
    every _, entry in bank.catalog.entries {
      entry.question.family != question.family or entry.retirement?.reason != :leaked
    }
  }
}

pub spec fn has_clean_set(bank: Bank, brief: Brief) -> Bool {
  any set: List<Question> {
    may_offer_set(bank, brief, set) and covers(set, brief.skills) and is_clean(bank, set)
  }
}

pub fn offer(bank: Bank, brief: Brief) -> Offer {
  claim match result {
    :set(set) => may_offer_set(bank, brief, set) and covers(set, brief.skills)
    :no_set(why) => why == :gave_up or has_no_set(bank, brief)
  }

  claim if search.find_set never failed and has_clean_set(bank, brief) {
    result is :set(set) and is_clean(bank, set)
  }

  pool = fresh_questions(bank, brief)
  leaked = bank.catalog.leaked_families()
  found = search.find_set_avoiding(leaked, pool, brief.skills, brief.minutes) catch _ {
    return :no_set(:gave_up)
  }

  if found is some(questions) { :set(questions) } else { :no_set(shortfall(pool, brief.skills)) }
}

// Keeps a set that someone has changed by hand, for as long as all of it may still be offered. They
// may have removed a question to make room for another, so that set alone may leave a skill out.
pub fn keep_or_offer(bank: Bank, brief: Brief, hand_picked: List<Question>?) -> Offer {
  claim match result {
    :set(set) =>
      may_offer_set(bank, brief, set) and (covers(set, brief.skills) or hand_picked == set)
    :no_set(why) => why == :gave_up or has_no_set(bank, brief)
  }

  claim if hand_picked is some(set) and may_offer_set(bank, brief, set) { result == :set(set) }
  claim if search.find_set never failed and has_clean_set(bank, brief) {
    result is :set(set) and (is_clean(bank, set) or hand_picked == set)
  }

  if hand_picked is some(set) and brief.allows(set) {
    fresh = fresh_questions(bank, brief)
    if set.all(question => fresh.has(question)) { return :set(set) }
  }

  offer(bank, brief)
}

pub proof fn an_offered_set_can_be_booked(bank: Bank, brief: Brief, set: List<Question>) {
  require may_offer_set(bank, brief, set) and covers(set, brief.skills)
  require bank.directory.knows(brief) and not brief.skills.is_empty()
  claim can_book(bank, brief, set)
}

fn shortfall(pool: [Question], skills: [SkillId]) -> Shortfall {
  untested = uncovered(skills, pool)
  if not untested.is_empty() { return :nothing_tests(untested) }
  least = search.least_minutes(pool, skills) catch _ { return :gave_up }
  if least is some(minutes) { :needs_minutes(minutes) } else { :too_few_families }
}

pub spec fn may_add(bank: Bank, brief: Brief, set: [Question], question: Question) -> Bool {
  may_offer(bank, brief, question)
    and set.sum(it => it.minutes) + question.minutes <= brief.minutes
    and every other in set { other.family != question.family }
}

// Returns the questions that could join a set, with those that fill the most gaps first.
pub fn additions(bank: Bank, brief: Brief, set: [Question]) -> List<Question> {
  claim every question in result { may_add(bank, brief, set, question) }
  claim every question: Question {
    if may_add(bank, brief, set, question) { result.has(question) }
  }

  gaps = uncovered(brief.skills, set)
  spare = brief.minutes - total_minutes(set)
  var found = unrelated_to(set, fresh_questions(bank, brief)).filter(it => it.minutes <= spare)
  found.sort_by(question => gaps.count(skill => not question.skills.has(skill)))
  found
}

// The required skills that no question of the set tests, other than `outgoing`.
pub spec fn resting_on(outgoing: Question, brief: Brief, set: [Question]) -> [SkillId] {
  brief.skills.filter(skill => {
    outgoing.skills.has(skill)
      and not set.any(other => other.id != outgoing.id and other.skills.has(skill))
  })
}

pub spec fn may_replace(
  bank: Bank,
  brief: Brief,
  set: [Question],
  outgoing: Question,
  option: [Question],
) -> Bool {
  kept = set.filter(it => it.id != outgoing.id)
  may_offer_set(bank, brief, option)
    and (every question in option {
      every other in set { other.family != question.family }
    })
    and option.sum(it => it.minutes) + kept.sum(it => it.minutes) <= brief.minutes
    and covers(option, resting_on(outgoing, brief, set))
    and shares_a_skill(option, outgoing)
}

pub spec fn shares_a_skill(option: [Question], outgoing: Question) -> Bool {
  any question in option {
    any skill in question.skills { outgoing.skills.has(skill) }
  }
}

// If the search gave up there are no options, though a group of several questions might have done.
pub data Replacements { options: List<List<Question>>, gave_up: Bool = false }

// Returns the ways to replace one question of a set, nearest to it in difficulty first. Each is a
// single question, unless it takes several to test what that one did.
pub fn replacements(bank: Bank, brief: Brief, set: [Question], outgoing: Question) -> Replacements {
  claim every option in result.options { may_replace(bank, brief, set, outgoing, option) }
  claim every question: Question {
    if may_replace(bank, brief, set, outgoing, [question]) { result.options.has([question]) }
  }

  claim if search.find_set never failed { not result.gave_up }
  claim if result.options.is_empty() and not result.gave_up {
    every option: List<Question> { not may_replace(bank, brief, set, outgoing, option) }
  }

  kept = set.filter(question => question.id != outgoing.id)
  needed = uncovered(brief.skills, kept).filter(skill => outgoing.skills.has(skill))
  spare = brief.minutes - total_minutes(kept)
  pool = nearest_first(bank, brief, set, outgoing)

  prove every skill: SkillId {
    needed.has(skill) == resting_on(outgoing, brief, set).has(skill)
  }

  prove every option: List<Question> {
    may_replace(bank, brief, set, outgoing, option)
      == stands_in(option, pool, outgoing, needed, spare)
  } by {
    replacing_is_standing_in(bank, brief, set, outgoing, option, pool, needed)
  }

  options = stand_ins(pool, bank.catalog.leaked_families(), outgoing, needed, spare) catch _ {
    return Replacements { options: [], gave_up: true }
  }

  Replacements { options }
}

fn nearest_first(bank: Bank, brief: Brief, set: [Question], outgoing: Question) -> List<Question> {
  claim is_pool_for(result, bank, brief, set)

  leaked = bank.catalog.leaked_families()
  var pool = unrelated_to(set, fresh_questions(bank, brief))
  pool.sort_by(it => (leaked.has(it.family), it.distance(outgoing.difficulty)))
  pool
}

spec fn is_pool_for(pool: [Question], bank: Bank, brief: Brief, set: [Question]) -> Bool {
  every question: Question {
    pool.has(question)
      == (may_offer(bank, brief, question)
        and every other in set { other.family != question.family })
  }
}

spec fn stands_in(
  option: [Question],
  pool: [Question],
  outgoing: Question,
  needed: [SkillId],
  spare: Int,
) -> Bool {
  search.is_answer(option, pool, needed, spare) and shares_a_skill(option, outgoing)
}

// Fails if the search gives up.
fn stand_ins(
  pool: [Question],
  leaked: Set<FamilyId>,
  outgoing: Question,
  needed: [SkillId],
  spare: Int,
) -> List<List<Question>> {
  proved require every skill in needed { outgoing.skills.has(skill) }
  claim if succeeds {
    every option in result { stands_in(option, pool, outgoing, needed, spare) }
  }

  claim every question in pool {
    if stands_in([question], pool, outgoing, needed, spare) { succeeds and result.has([question]) }
  }

  claim if succeeds and result.is_empty() {
    every option: List<Question> { not stands_in(option, pool, outgoing, needed, spare) }
  }

  singles = pool.filter(it => it.minutes <= spare and can_stand_in(it, outgoing, needed))
  if needed.is_empty() or not singles.is_empty() { return singles.map(question => [question]) }
  [search.find_set_avoiding(leaked, pool, needed, spare) else return []]
}

// What retiring a question means for one upcoming session.
pub data Impact { session: Session, outgoing: Question, found: Replacements }

// Returns what someone picked if that's still on offer, and otherwise the best option. To pick
// nothing is to leave the question unreplaced.
pub fn Impact.choice(self, picked: List<Question>?) -> List<Question> {
  claim result.is_empty() or @found.options.has(result)
  claim if picked is some(option) and (option.is_empty() or @found.options.has(option)) {
    result == option
  } else {
    @found.options.is_empty() or result == @found.options[0]
  }

  if picked is some(option) and (option.is_empty() or @found.options.has(option)) { return option }
  @found.options.first() else []
}

pub fn impacts(bank: Bank, retiring: [QuestionId]) -> List<Impact> {
  claim every impact in result {
    every option in impact.found.options {
      every question in option {
        may_offer(bank, impact.session.brief, question)
          and question.band() == impact.outgoing.band()
      }
    }
  }

  claim every impact in result {
    bank.schedule.sessions.has(impact.session)
      and impact.session.status == :booked
      and impact.session.questions.has(impact.outgoing)
      and retiring.has(impact.outgoing.id)
      and impact.found
        == replacements(bank, impact.session.brief, impact.session.questions, impact.outgoing)
  }

  claim every session in bank.schedule.sessions {
    if session.status == :booked and session.questions.any(it => retiring.has(it.id)) {
      any impact in result { impact.session == session }
    }
  }

  bank.schedule.upcoming().filter_map(session => {
    outgoing = try session.questions.first_where(question => retiring.has(question.id))
    found = replacements(bank, session.brief, session.questions, outgoing)
    Impact { session, outgoing, found }
  })
}

// Even if the rest of the set covers every skill, a replacement has to test something in common.
fn can_stand_in(question: Question, outgoing: Question, needed: [SkillId]) -> Bool {
  needed.all(skill => question.skills.has(skill))
    and question.skills.any(skill => outgoing.skills.has(skill))
}

fn unrelated_to(set: [Question], pool: [Question]) -> List<Question> {
  pool.filter(question => set.all(other => other.family != question.family))
}

proof fn replacing_is_standing_in(
  bank: Bank,
  brief: Brief,
  set: [Question],
  outgoing: Question,
  option: [Question],
  pool: [Question],
  needed: [SkillId],
) {
  require is_pool_for(pool, bank, brief, set)
  require every skill in needed { resting_on(outgoing, brief, set).has(skill) }
  require every skill in resting_on(outgoing, brief, set) { needed.has(skill) }

  spec spare = brief.minutes - set.filter(it => it.id != outgoing.id).sum(it => it.minutes)
  claim may_replace(bank, brief, set, outgoing, option)
    == stands_in(option, pool, outgoing, needed, spare)

  prove covers(option, resting_on(outgoing, brief, set)) == covers(option, needed)
}
