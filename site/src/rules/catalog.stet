// The questions in their families, with each one's earlier wordings, training and retirement.
import json { Json }
import unicode
import ./directory { is_same_name }
import ./ids { FamilyId, InterviewerId, QuestionId }
import ./question { Question }
import ./refusal { Refusal }

pub table Reason | label: Str {
  leaked         | "Leaked"
  overused       | "Overused"
  flawed         | "Flawed"
  outdated       | "Outdated"
}

pub data Retirement { reason: Reason, at: Moment, note: Text = "" }
pub data EarlierWording { wording: Text, replaced_at: Moment }

pub data Entry {
  question: Question,
  trained: List<InterviewerId> = [],
  earlier: List<EarlierWording> = [],  // The oldest comes first.
  retirement: Retirement? = none,
}

pub fn Entry.is_active(self) -> Bool { @retirement is none }

pub fn Entry.can_be_asked_by(self, interviewer: InterviewerId) -> Bool {
  @is_active() and @trained.has(interviewer)
}

// Whether every rewording had been made by then.
pub spec fn Entry.is_settled_by(self, moment: Moment) -> Bool {
  every earlier in @earlier { earlier.replaced_at <= moment }
}

// Returns the question with the wording that it had at that moment.
pub fn Entry.as_worded_at(self, moment: Moment) -> Question {
  claim result == Question { ..@question, wording: result.wording }
  claim if @is_settled_by(moment) { result == @question }

  then = @earlier.first_where(earlier => moment < earlier.replaced_at) else return @question
  Question { ..@question, wording: then.wording }
}

// A family lasts only while it has a question, so other files see just `families_in_use`. An empty
// one stays in `families`, where it keeps its id from being given to another.
pub type Catalog {
  families: Map<FamilyId, Text> = Map(),
  pub readonly entries: Map<QuestionId, Entry> = Map(),
}
  claim every id, entry in @entries { entry.question.id == id }
  claim every _, entry in @entries { @families.has(entry.question.family) }
  // Nothing is ever removed from a catalog, so counting gives an id that's free.
  claim every id, _ in @entries { Int(id) <= @entries.size }
  claim every id, _ in @families { Int(id) <= @families.size }

pub Catalog is Json

pub fn Catalog.new() -> Catalog { Catalog {} }

pub fn Catalog.next_id(self) -> QuestionId {
  claim not @entries.has(result)

  QuestionId(@entries.size + 1)
}

pub spec fn Catalog.is_in_use(self, family: FamilyId) -> Bool {
  any _, entry in @entries { entry.question.family == family }
}

// The name of each family that has a question, even if that's retired.
pub fn Catalog.families_in_use(self) -> Map<FamilyId, Text> {
  claim every id: FamilyId { result.has(id) == @is_in_use(id) }
  claim every id, name in result { name == @family_name(id) }

  used = Set.of(@entries.map((_, entry) => entry.question.family))
  @families.filter((id, _) => used.has(id))
}

// Every id that a family has had.
pub fn Catalog.family_ids(self) -> List<FamilyId> { @families.keys() }

pub fn Catalog.family_name(self, id: FamilyId) -> Text { @families.get(id) else "Unknown" }

pub fn Catalog.family_of(self, id: QuestionId) -> FamilyId? { @entries.get(id)?.question.family }

pub fn Catalog.as_worded_at(self, ids: [QuestionId], moment: Moment) -> List<Question> {
  claim if succeeds {
    result.size == ids.size and every at, id in ids {
      result[at].id == id and @entries.get(id)?.as_worded_at(moment) == result[at]
    }
  }

  var questions = List<Question>()
  for id in ids {
    entry = @entries.get(id) else fail Refusal.gone
    questions.push(entry.as_worded_at(moment))
  }

  questions
}

pub fn Catalog.variants(self, family: FamilyId) -> List<Entry> {
  @entries.values().filter(entry => entry.question.family == family)
}

pub fn Catalog.leaked_families(self) -> Set<FamilyId> {
  claim every family: FamilyId {
    result.has(family) == any _, entry in @entries {
      entry.question.family == family and entry.retirement?.reason == :leaked
    }
  }

  var leaked = Set<FamilyId>()
  for _, entry in @entries {
    if entry.retirement?.reason == :leaked { _ = leaked.add(entry.question.family) }
  }

  leaked
}

// Whether the interviewer may ask each of these questions, just as it's worded.
pub fn Catalog.allows(self, interviewer: InterviewerId, questions: [Question]) -> Bool {
  questions.all(question => {
    @entries.get(question.id) is some(entry)
      and entry.question == question
      and entry.retirement is none
      and entry.trained.has(interviewer)
  })
}

// Which family a question is saved in. A name starts a new one if none that's in use has it.
pub type FamilyChoice = existing(FamilyId) | named(Text)

// The family has this name, or it's a new one because none that's in use has.
pub spec fn is_family_named(catalog: Catalog, name: Str, id: FamilyId) -> Bool {
  if catalog.families.get(id) is some(known) {
    return catalog.is_in_use(id) and is_same_name(known, name)
  }

  every other_id, other in catalog.families {
    not (catalog.is_in_use(other_id) and is_same_name(other, name))
  }
}

pub fn Catalog.family_for(edit self, choice: FamilyChoice) -> FamilyId {
  match choice {
    :existing(id) => if @families_in_use().has(id) { id } else { fail Refusal.no_family }
    :named(name) => @family_named(name)
  }
}

// Returns the family that has this name, and starts one if there's none.
fn Catalog.family_named(edit self, name: Str) -> FamilyId {
  claim if succeeds { is_family_named(old self, name, result) }
  claim identical(@entries, old @entries)
  claim every id, was in old @families { @families.get(id) == was }

  if unicode.trim(name).is_empty() { fail Refusal.no_family }
  for id, other in @families_in_use() {
    if is_same_name(other, name) { return id }
  }

  id = FamilyId(@families.size + 1)
  @families[id] = name
  id
}

pub fn Catalog.rename_family(edit self, id: FamilyId, name: Str) {
  claim identical(@entries, old @entries)

  in_use = @families_in_use()
  if not in_use.has(id) { fail Refusal.gone }
  if unicode.trim(name).is_empty() { fail Refusal.no_name }
  for other_id, other in in_use {
    if other_id != id and is_same_name(other, name) { fail Refusal.name_taken(other) }
  }

  @families[id] = name
}

// Every question is still there, with the same wordings.
pub spec fn keeps_wordings(before: Catalog, after: Catalog) -> Bool {
  every id, was in before.entries {
    after.entries.get(id) is some(entry)
      and entry.question == was.question
      and entry.earlier == was.earlier
  }
}

// A rewording that's made `now` doesn't reach back to any earlier moment. And unless the clock has
// gone back past another rewording, it applies from `now` on.
pub spec fn rewords_from(now: Moment, before: Catalog, after: Catalog) -> Bool {
  every id, was in before.entries {
    after.entries.get(id) is some(entry)
      and (entry.is_settled_by(now) or not was.is_settled_by(now))
      and every moment: Moment {
        moment >= now or entry.as_worded_at(moment).wording == was.as_worded_at(moment).wording
      }
  }
}

// Adds a question, or revises the one that has its id.
pub fn Catalog.save(edit self, question: Question, trained: [InterviewerId], now: Moment) {
  claim rewords_from(now, old self, self)
  claim if succeeds {
    @entries.get(question.id) is some(entry)
      and entry.question == question
      and entry.trained == trained
      and entry.retirement == (old @entries).get(question.id)?.retirement
  }

  claim every id, was in old @entries { id == question.id or @entries.get(id) == was }
  claim identical(@families, old @families)
  claim if (old @entries).get(question.id) is some(was)
      and was.question.wording == question.wording {
    @entries.get(question.id)?.earlier == was.earlier
  }

  if not @entries.has(question.id) and question.id != @next_id() { fail Refusal.gone }
  if not @families.has(question.family) { fail Refusal.no_family }
  if unicode.trim(question.title).is_empty() { fail Refusal.no_title }
  if unicode.trim(question.wording).is_empty() { fail Refusal.no_wording }
  if question.skills.is_empty() { fail Refusal.no_skills }

  var entry = copy @entries.get(question.id) else Entry { question }
  if entry.question.wording != question.wording {
    entry.earlier.push(EarlierWording { wording: entry.question.wording, replaced_at: now })
  }

  @entries[question.id] = Entry { ..entry, question, trained }
}

pub fn Catalog.set_training(edit self, ids: [QuestionId], who: InterviewerId, is_trained: Bool) {
  claim succeeds == every id in ids { (old @entries).has(id) }
  claim every id, _ in old @entries { @entries.has(id) }
  claim if succeeds {
    every id, now in @entries {
      (old @entries).get(id) is some(was)
        and now == Entry { ..was, trained: now.trained }
        and every other: InterviewerId {
          now.trained.has(other)
            == if other == who and ids.has(id) { is_trained } else { was.trained.has(other) }
        }
    }
  }

  if not ids.all(id => @entries.has(id)) { fail Refusal.gone }
  for id in ids {
    edit entry = @entries[id]
    entry.trained.retain(other => other != who)
    if is_trained { entry.trained.push(who) }
  }
}

pub fn Catalog.set_retirement(edit self, ids: [QuestionId], retirement: Retirement?) {
  claim succeeds == every id in ids { (old @entries).has(id) }
  claim if succeeds {
    only_retires(old self, self, ids, retirement)
  } else {
    identical(self, old self)
  }

  if not ids.all(id => @entries.has(id)) { fail Refusal.gone }
  for id in ids { @entries[id].retirement = retirement }
}

// These questions have that retirement, and nothing else has changed.
pub spec fn only_retires(
  before: Catalog,
  after: Catalog,
  ids: [QuestionId],
  retirement: Retirement?,
) -> Bool {
  identical(after.families, before.families)
    and (every id, _ in after.entries { before.entries.has(id) })
    and every id, was in before.entries {
      after.entries.get(id) == if ids.has(id) { Entry { ..was, retirement } } else { was }
    }
}
