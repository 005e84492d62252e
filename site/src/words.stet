// The names and phrases that several screens show.
import locale
import ./rules/bank { Bank }
import ./rules/catalog { Retirement }
import ./rules/directory { Person, name_key }
import ./rules/ids { QuestionId, SessionId, SkillId }
import ./rules/question { Question }
import ./rules/refusal { Refusal }
import ./rules/session { Session }
import ./store

pub const gave_up =
  "No single question fits, and there were too many combinations of several to try."

pub fn candidate_of(session: Session) -> Text {
  store.bank.directory.candidate_name(session.brief.candidate)
}

pub fn interviewer_of(session: Session) -> Text {
  store.bank.directory.interviewer_name(session.brief.interviewer)
}

pub fn skills(ids: [SkillId]) -> Text {
  locale.list(ids.map(id => store.bank.directory.skill_name(id)))
}

pub fn titles(questions: [Question]) -> Text { questions.map(it => it.title).join(" + ") }

pub fn people_to_pick<Id: Key + Copy + Owned>(people: Map<Id, Person>) -> List<(Id, Text)> {
  told_apart(people.map((id, person) => (id, person.name, person.email)))
}

pub fn questions_to_pick() -> List<(QuestionId, Text)> {
  catalog = store.bank.catalog
  told_apart(catalog.entries.map((id, entry) => {
    (id, entry.question.title, "{catalog.family_name(entry.question.family)}, no. {Int(id)}")
  }))
}

// Labels each record by its name, and adds its detail if another has that name too.
fn told_apart<Id: Copy + Owned>(records: [(Id, Text, Text)]) -> List<(Id, Text)> {
  var uses = Map<Text, Int>()
  for (_, name, _) in records { uses.get_or_insert(name_key(name), 0) += 1 }
  records.map(((id, name, detail)) => {
    (id, if uses[name_key(name)] > 1 { "{name} ({detail})" } else { name })
  })
}

pub fn session_name(id: SessionId) -> Text {
  session = store.bank.schedule.get(id) else return "another session"
  "{candidate_of(session)}'s session on {locale.moment_date(session.starts)}"
}

pub fn retired(retirement: Retirement) -> Text {
  "Retired on {locale.moment_date(retirement.at)}: {retirement.reason.label}"
}

pub fn contents(bank: Bank) -> Text {
  questions = bank.catalog.entries.size.with_noun("question", "questions")
  "{questions} and {bank.schedule.sessions.size.with_noun("session", "sessions")}"
}

pub fn replacing_by(other: Bank) -> Text {
  "Its {contents(store.bank)} will be erased. The new bank has {contents(other)}."
}

pub fn explain(refusal: Refusal) -> Text {
  match refusal {
    :gone => "Something that this refers to is no longer in the bank."
    :changed_elsewhere => "This was changed in another tab. Cancel, and open it again."
    :out_of_date =>
      "This tab is out of date, so it offers no question and accepts no change until it's reloaded."
    :in_use => "That can't be removed, because a question or a session refers to it."
    :out_of_ids => "This bank has no ids left, so no person or skill can be added."
    :no_name => "Enter a name."
    :name_taken(name) => "There's already one called {name}."
    :same_person(name) =>
      "{name} is already here. If this is someone else, give each their own email address."
    :look_alike => "Someone else has a name like that. Check that it isn't them."
    :no_family => "Choose a family, or name a new one."
    :no_title => "Give the question a title."
    :no_wording => "Write the question's wording."
    :no_skills => "Choose at least one skill."
    :no_candidate => "Choose a candidate from the list."
    :no_questions => "Choose at least one question."
    :not_picked(texts) => {
      quoted = texts.map(text => "“{text}” hasn't been picked. Pick it from the list, or clear it.")
      quoted.join(" ")
    }
    :does_not_fit => "The questions wouldn't fit the session."
    :already_met(id) => "One of those families is already in {session_name(id)}."
    :booked(id) => "That would spoil {session_name(id)}. Swap the question there first."
    :met_twice(id, title) => "That would spoil {session_name(id)}, since they'd meet this family twice. Swap “{title}” there first."
    :not_booked => "This session has started or been canceled, so it can't be changed."
    :not_past => "A session that's booked or canceled can't be corrected."
    :nothing_asked =>
      "At least one question must have been asked. If none was, the session didn't take place."
    :nothing_corrected => "Change what was asked. A note alone isn't a correction."
    :not_previewed =>
      "The bookings have just changed, so nothing was saved. Check this preview again."
    :not_covered => "The questions don't cover every required skill."
    :not_askable =>
      "A question has been retired or changed, or the interviewer isn't trained on it."
    :in_the_past => "That time has passed. Choose a later one."
    :in_the_future => "That time hasn't come yet. Choose an earlier one."
  }
}
