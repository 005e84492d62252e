// The names and phrases that several screens show.
import locale
import ./rules/ids { SkillId }
import ./rules/question { Question }
import ./rules/session { Session }
import ./store

pub fn candidate_of(session: Session) -> Text {
  store.bank.directory.candidate_name(session.brief.candidate)
}

pub fn interviewer_of(session: Session) -> Text {
  store.bank.directory.interviewer_name(session.brief.interviewer)
}

pub fn skills(ids: [SkillId]) -> Text {
  locale.list(ids.map(id => store.bank.directory.skill_name(id)))
}

pub fn titles(questions: [Question]) -> Text { questions.map(it => it.title).join(" + ") }
