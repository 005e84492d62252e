import router
import ../rules/ids { CandidateId, InterviewerId, QuestionId }
import ../rules/reports { Report }
import ../rules/session { brief_in_hindsight }
import ../store
import ../words
import ./many_field { ManyField, chips_of }
import ./report_dialog { ReportDialog }
import ./session_fields { CandidateField, InterviewerField, StartFields }

// Tells the bank about a session that wasn't booked in it.
pub view RecordForm(on.close) {
  var candidate: CandidateId? = none
  var interviewer: InterviewerId? = none
  var starts: Moment? = none
  var asked = chips_of<QuestionId>([])

  live report = report_of(@candidate, @interviewer, @starts, @asked.picked())

  <ReportDialog
    title="Record a session that's been held"
    accept="Record it"
    report={@report}
    if_incomplete={
      if @asked.unpicked() is some(text) {
        :not_picked([text])
      } else if @candidate is none {
        :no_candidate
      } else {
        :no_questions
      }
    }
    has_new_chips={@asked != chips_of([])}
    on.save={router.push("/sessions/{Int(value)}")}
    on.close={on.close()}
  >
    <div class="pair">
      <CandidateField chosen={edit @candidate}/>
      <InterviewerField chosen={edit @interviewer}/>
    </div>
    <StartFields starts={edit @starts}/>
    <ManyField
      id="asked"
      label="Questions that were asked"
      choices={words.questions_to_pick()}
      chips={edit @asked}
    />
    <small class="muted">"Each is kept in the wording that it had at the time."</small>
  </ReportDialog>
}

fn report_of(
  candidate: CandidateId?,
  interviewer: InterviewerId?,
  starts: Moment?,
  picked: List<QuestionId>?,
) -> Report? {
  asked = try picked
  questions = asked.filter_map(id => store.bank.catalog.entries.get(id)?.question)
  brief = try brief_in_hindsight(try candidate, try interviewer, questions)
  Report { subject: :record(try starts, brief), asked }
}
