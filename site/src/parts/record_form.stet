import router
import ../rules/ids { CandidateId, InterviewerId, QuestionId }
import ../rules/refusal { Refusal }
import ../rules/reports { Report }
import ../rules/session { brief_in_hindsight }
import ../store
import ./many_field { Chips, chips_of }
import ./report_dialog { Entered, ReportDialog }
import ./session_fields { AskedField, CandidateField, InterviewerField, StartFields }

// Tells the bank about a session that wasn't booked in it.
pub view RecordForm(on.close) {
  var candidate: CandidateId? = none
  var interviewer: InterviewerId? = none
  var starts: Moment? = none
  var asked = chips_of<QuestionId>([])

  live entered: Entered = :complete(
    report_of(@candidate, @interviewer, @starts, @asked)
  ) catch refusal {
    :incomplete(refusal)
  }

  <ReportDialog
    title="Record a session that's been held"
    accept="Record it"
    entered={@entered}
    has_silent_edits={@asked != chips_of([])}
    on.save={router.push("/sessions/{Int(value)}")}
    on.close={on.close()}
  >
    <div class="pair">
      <CandidateField chosen={edit @candidate}/>
      <InterviewerField chosen={edit @interviewer}/>
    </div>
    <StartFields starts={edit @starts}/>
    <AskedField label="Questions that were asked" chips={edit @asked}/>
  </ReportDialog>
}

fn report_of(
  candidate: CandidateId?,
  interviewer: InterviewerId?,
  starts: Moment?,
  chips: Chips<QuestionId>,
) -> Report fails Refusal {
  asked = chips.picked()
  guest = candidate else fail Refusal.no_candidate

  // The browser won't submit the form without these two, so only the questions can be missing then.
  (some(host), some(moment)) = (interviewer, starts) else fail Refusal.no_questions
  questions = asked.filter_map(id => store.bank.catalog.entries.get(id)?.question)
  brief = brief_in_hindsight(guest, host, questions) else fail Refusal.no_questions
  Report { subject: :record(moment, brief), asked }
}
