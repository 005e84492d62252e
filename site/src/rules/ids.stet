// Each kind of record has its own type of id, so one can't be passed in place of another.
pub type SkillId = distinct Int
pub type CandidateId = distinct Int
pub type InterviewerId = distinct Int
pub type FamilyId = distinct Int
pub type QuestionId = distinct Int
pub type SessionId = distinct Int
