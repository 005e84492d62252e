// How many questions are left for each skill.
import ./bank { Bank }
import ./directory { Target }
import ./ids { CandidateId, QuestionId, SkillId }
import ./question { Band, Question }

// Stock is counted in families, since a candidate can be asked only one variant of each.
pub data Shelf { skill: SkillId, band: Band, families: Int, target: Target }

pub fn Shelf.is_short(self) -> Bool { @families < @target }

// The questions that aren't retired, and that somebody is trained to ask.
pub fn in_stock(bank: Bank) -> List<Question> {
  claim every question: Question {
    result.has(question) == any _, entry in bank.catalog.entries {
      entry.question == question and entry.retirement is none and entry.trained.size > 0
    }
  }

  bank.catalog.entries.values()
    .filter(entry => entry.is_active() and not entry.trained.is_empty())
    .map(entry => entry.question)
}

// Sorts the questions onto a shelf for each skill in each band.
pub fn shelves(bank: Bank, questions: [Question]) -> List<Shelf> {
  var all = List<Shelf>()
  for id, skill in bank.directory.skills {
    for band in Band.all {
      stocked = questions.filter(question => question.band() == band and question.skills.has(id))
      families = Set.of(stocked.map(question => question.family)).size
      all.push(Shelf { skill: id, band, families, target: skill.target })
    }
  }

  all
}

pub fn shelves_without(bank: Bank, retiring: [QuestionId]) -> List<Shelf> {
  shelves(bank, in_stock(bank).filter(question => not retiring.has(question.id)))
}

// Returns the shelves that would lose a family if these questions went, as they'd then be.
pub fn thinned_by(bank: Bank, retiring: [QuestionId]) -> List<Shelf> {
  before = shelves(bank, in_stock(bank))
  shelves_without(bank, retiring).filter(shelf => not before.has(shelf))
}

// What's still new to one candidate. A single family is enough for their next session.
pub fn left_for(bank: Bank, candidate: CandidateId) -> List<Shelf> {
  fresh = in_stock(bank).filter(question => not bank.schedule.has_met(candidate, question.family))
  shelves(bank, fresh).map(shelf => Shelf { ..shelf, target: 1 })
}
