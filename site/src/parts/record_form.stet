import router
import ../rules/ids { CandidateId, InterviewerId, QuestionId }
import ../rules/refusal { Refusal }
import ../rules/session { brief_in_hindsight }
import ../store
import ../words
import ./form_dialog { FormDialog }
import ./many_field { ManyField }
import ./session_fields { CandidateField, InterviewerField, StartFields }

// Tells the bank about a session that wasn't booked in it.
pub view RecordForm(on.close) {
  var candidate: CandidateId? = none
  var interviewer: InterviewerId? = none
  var starts: Moment? = none
  var asked: List<QuestionId> = []
  var problem: Refusal? = none

  fn record() {
    questions = @asked.filter_map(id => store.bank.catalog.entries.get(id)?.question)
    who = @candidate else fail Refusal.no_candidate
    brief =
      brief_in_hindsight(who, @interviewer else return, questions) else fail Refusal.no_questions
    (moment, ids) = (@starts else return, copy @asked)
    id = store.change(
      "The session was recorded.",
      (edit bank, now) => bank.record(moment, brief, ids, now),
    )
    router.push("/sessions/{Int(id)}")
  }

  <FormDialog
    title="Record a session that's been held"
    accept="Record it"
    problem={@problem}
    has_new_chips={not @asked.is_empty()}
    on.accept={record() catch refusal { @problem = refusal }}
    on.close={on.close()}
  >
    <div class="pair">
      <CandidateField chosen={edit @candidate}/>
      <InterviewerField chosen={edit @interviewer}/>
    </div>
    <StartFields starts={edit @starts}/>
    <ManyField
      id="asked"
      label="Questions that were asked"
      choices={words.questions_to_pick()}
      chosen={edit @asked}
    />
    <small class="muted">"Each is kept in the wording that it had at the time."</small>
  </FormDialog>
}
