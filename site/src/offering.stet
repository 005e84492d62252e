// The only way for a screen to find questions to offer. A tab that's out of date doesn't know who
// has been booked for what, so there each of these returns none.
import ./rules/ids { QuestionId }
import ./rules/offers { Impact, Offer, Replacements, Verdict }
import ./rules/question { Question }
import ./rules/reports { Picks, Rebooking, Report }
import ./rules/session { Brief }
import ./store

pub fn set_for(brief: Brief, hand_picked: List<Question>?) -> Offer? {
  if store.is_out_of_date { return none }
  offers.keep_or_offer(store.bank, brief, hand_picked)
}

pub fn verdicts(brief: Brief) -> List<(Verdict, Question)>? {
  if store.is_out_of_date { return none }
  store.bank.catalog.entries.values()
    .map(entry => (offers.verdict(store.bank, brief, entry), entry.question))
}

// Each option is a single question.
pub fn additions(brief: Brief, set: [Question]) -> List<List<Question>>? {
  if store.is_out_of_date { return none }
  options: List<List<Question>> = offers.additions(store.bank, brief, set).map(it => [it])
  options
}

pub fn replacements(brief: Brief, set: [Question], outgoing: Question) -> Replacements? {
  if store.is_out_of_date { return none }
  offers.replacements(store.bank, brief, set, outgoing)
}

pub fn impacts(retiring: [QuestionId]) -> List<Impact>? {
  if store.is_out_of_date { return none }
  offers.impacts(store.bank, retiring)
}

pub fn rebookings(report: Report, picks: Picks) -> List<Rebooking>? {
  if store.is_out_of_date { return none }
  reports.preview(store.bank, store.now, report, picks)
}
