// The skills and the people that questions and sessions refer to.
import json { Json }
import text_search
import unicode
import ./ids { CandidateId, InterviewerId, SkillId }
import ./refusal { Refusal }
import ./session { Brief }

// How many families of questions a skill should have in each band.
pub type Target = Int where 0 <= it <= 99, "Enter a number from 0 to 99."

pub data Skill { name: Text, target: Target }
pub data Person { name: Text, email: Text = "" }

// No id above this is given out or restored, so counting on can't overflow. Only an edited backup
// could come near it.
pub const max_id = 1_000_000_000_000_000

pub type Directory {
  pub readonly skills: Map<SkillId, Skill> = Map(),
  pub readonly candidates: Map<CandidateId, Person> = Map(),
  pub readonly interviewers: Map<InterviewerId, Person> = Map(),
  pub readonly last_id: Int = 0,
}
  // The next id is free, so a new record never takes the place of an old one.
  claim every id, _ in @skills { Int(id) <= @last_id }
  claim every id, _ in @candidates { Int(id) <= @last_id }
  claim every id, _ in @interviewers { Int(id) <= @last_id }

pub Directory is Json

pub fn Directory.new() -> Directory { Directory {} }

pub fn Directory.knows(self, brief: Brief) -> Bool {
  @candidates.has(brief.candidate)
    and @interviewers.has(brief.interviewer)
    and @has_skills(brief.skills)
}

pub fn Directory.has_skills(self, ids: [SkillId]) -> Bool { ids.all(id => @skills.has(id)) }

pub fn Directory.has_interviewers(self, ids: [InterviewerId]) -> Bool {
  ids.all(id => @interviewers.has(id))
}

// The bank has a name for all that it mentions, but an open form may hold an id that has just gone.
const unknown = "Unknown"

pub fn Directory.skill_name(self, id: SkillId) -> Text { @skills.get(id)?.name else unknown }

pub fn Directory.candidate_name(self, id: CandidateId) -> Text {
  @candidates.get(id)?.name else unknown
}

pub fn Directory.interviewer_name(self, id: InterviewerId) -> Text {
  @interviewers.get(id)?.name else unknown
}

pub fn Directory.look_alikes(self, name: Str) -> List<(CandidateId, Person)> {
  @candidates.map((id, person) => (id, person)).filter(((_, it)) => look_alike(it.name, name))
}

// `record` went under `id`, or if that's none, under an id that was free. The rest are as they
// were.
pub spec fn is_saved<Id: Key + Copy + Owned, Record: Equal + Copy + Owned>(
  before: Map<Id, Record>,
  after: Map<Id, Record>,
  id: Id?,
  record: Record,
  saved: Id,
) -> Bool {
  (if id is some(known) { saved == known } else { not before.has(saved) })
    and after.get(saved) == record
    and every other, was in before { other == saved or after.get(other) == was }
}

// Each of the three `save` methods adds a record if it's given no id.
pub fn Directory.save_skill(edit self, id: SkillId?, skill: Skill) -> SkillId {
  claim if succeeds { is_saved(old @skills, @skills, id, skill, result) }

  if id is some(known) and not @skills.has(known) { fail Refusal.gone }
  if unicode.trim(skill.name).is_empty() { fail Refusal.no_name }
  for other_id, other in @skills {
    if other_id != id and is_same_name(other.name, skill.name) {
      fail Refusal.name_taken(other.name)
    }
  }

  saved = id else SkillId(@next_id())
  @skills[saved] = skill
  saved
}

// `ruled_out` has the candidates that staff have said a new one isn't.
pub fn Directory.save_candidate(
  edit self,
  id: CandidateId?,
  person: Person,
  ruled_out: [Person] = [],
) -> CandidateId {
  claim if succeeds { is_saved(old @candidates, @candidates, id, person, result) }
  claim every other, _ in @candidates {
    (old @candidates).has(other) or (succeeds and id is none and other == result)
  }

  check_person(@candidates, id, person)
  if id is none and not @look_alikes(person.name).all(((_, other)) => ruled_out.has(other)) {
    fail Refusal.look_alike
  }

  saved = id else CandidateId(@next_id())
  @candidates[saved] = person
  saved
}

pub fn Directory.save_interviewer(edit self, id: InterviewerId?, person: Person) -> InterviewerId {
  claim if succeeds {
    is_saved(old @interviewers, @interviewers, id, person, result)
  }

  check_person(@interviewers, id, person)
  saved = id else InterviewerId(@next_id())
  @interviewers[saved] = person
  saved
}

// Remove things through the Bank, which knows whether they're in use.
pub fn Directory.remove_candidate(edit self, id: CandidateId) {
  @candidates.retain((other, _) => other != id)
}

pub fn Directory.remove_interviewer(edit self, id: InterviewerId) {
  @interviewers.retain((other, _) => other != id)
}

pub fn Directory.remove_skill(edit self, id: SkillId) { @skills.retain((other, _) => other != id) }

pub fn Directory.skip_ids_to(edit self, last_id: Int) { @last_id = max(@last_id, last_id) }

fn Directory.next_id(edit self) -> Int {
  claim never panics

  if @last_id >= max_id { fail Refusal.out_of_ids }
  @last_id += 1
  @last_id
}

fn check_person<Id: Key + Copy + Owned>(people: Map<Id, Person>, id: Id?, person: Person) {
  if id is some(known) and not people.has(known) { fail Refusal.gone }
  if unicode.trim(person.name).is_empty() { fail Refusal.no_name }
  for other_id, other in people {
    if other_id != id and may_be_same(other, person) { fail Refusal.same_person(other.name) }
  }
}

// A returning candidate who was entered twice would be offered what they've already seen. So two
// people may share a name only if their addresses tell them apart.
fn may_be_same(a: Person, b: Person) -> Bool {
  if a.email.is_empty() or b.email.is_empty() { return is_same_name(a.name, b.name) }
  unicode.lower(a.email) == unicode.lower(b.email)
}

// Capitals, kinds of space and the unseen marks in pasted text don't make a different name.
pub fn is_same_name(a: Str, b: Str) -> Bool { name_key(a) == name_key(b) }

pub fn name_key(name: Str) -> Text {
  seen = unicode.split_where(name, unicode.is_default_ignorable).join("")
  unicode.words(unicode.name_key(seen)).join(" ")
}

// Whether two names have the same words in any order, ignoring capitals, accents and punctuation.
pub fn look_alike(a: Str, b: Str) -> Bool {
  others = readings(b)
  readings(a).any(words => others.has(words))
}

// Punctuation parts the words of "Okafor,Amara", but not those of "O'Brien", and "Jean-Luc" is
// written both ways. So this returns a name's words, sorted, for each way to read it.
fn readings(name: Str) -> List<Text> {
  plain = text_search.fold(name_key(name))
  [(plain, ""), (plain, " "), (plain.replace("'", ""), " ")].map(((text, gap)) => {
    unicode.words(unicode.split_where(text, unicode.is_punctuation_or_symbol).join(gap))
      .sorted()
      .join(" ")
  })
}
