import unicode
import ../rules/ids { QuestionId }
import ../rules/refusal { Refusal }
import ../rules/reports { Report }
import ../rules/session { Session }
import ../words
import ./many_field { ManyField, chips_of }
import ./report_dialog { ReportDialog }

// Says what a past session really asked.
pub view CorrectionForm(session: Session, on.close) {
  var opened = session
  var ticked = session.questions.map(it => it.id).filter(id => session.was_asked(id))
  var added = chips_of<QuestionId>([])
  var note = ""

  live report = @added.picked().map(others => Report {
    subject: :correction(@opened, unicode.trim(@note)),
    asked: @ticked + copy others,
  })

  fn mark(id: QuestionId, is_asked: Bool) {
    @ticked.retain(other => other != id)
    if is_asked { @ticked.push(id) }
  }

  <ReportDialog
    title="Correct what was asked"
    accept="Save"
    report={@report}
    if_incomplete={@added.unpicked().map(text => Refusal.not_picked([text]))}
    has_new_chips={@added != chips_of([])}
    on.save={on.close()}
    on.close={on.close()}
  >
    <fieldset>
      <legend>"Tick the questions that were asked"</legend>
      for at, question in @opened.listed() key at {
        <label>
          <input
            type="checkbox"
            checked={@ticked.has(question.id)}
            on.change={mark(question.id, checked)}
          />
          {question.title}
        </label>
      }
    </fieldset>
    <ManyField
      id="asked"
      label="Other questions that were asked"
      choices={words.questions_to_pick().filter(((id, _)) => not @opened.lists(id))}
      chips={edit @added}
    />
    <small class="muted">"Each is kept in the wording that it had at the time."</small>
    <label>"Note" <input placeholder="Optional" value={edit @note}/></label>
  </ReportDialog>
}
