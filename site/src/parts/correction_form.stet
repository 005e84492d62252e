import unicode
import ../rules/ids { QuestionId }
import ../rules/reports { Report }
import ../rules/session { Session }
import ./many_field { chips_of }
import ./report_dialog { Entered, ReportDialog }
import ./session_fields { AskedField }

// Says what a past session really asked.
pub view CorrectionForm(session: Session, on.close) {
  var opened = session
  var ticked = session.questions.map(it => it.id).filter(id => session.was_asked(id))
  var added = chips_of<QuestionId>([])
  var note = ""

  live entered: Entered = :complete(Report {
    subject: :correction(@opened, unicode.trim(@note)),
    asked: @ticked + @added.picked(),
  }) catch refusal {
    :incomplete(refusal)
  }

  fn mark(id: QuestionId, is_asked: Bool) {
    @ticked.retain(other => other != id)
    if is_asked { @ticked.push(id) }
  }

  <ReportDialog
    title="Correct what was asked"
    accept="Save"
    entered={@entered}
    has_silent_edits={@added != chips_of([])}
    on.save={on.close()}
    on.close={on.close()}
  >
    <fieldset>
      <legend>"Tick the questions that were asked"</legend>
      for at, question in @opened.listed() key at {
        <label>
          <input
            type="checkbox"
            checked={@ticked.has(question.id)}
            on.change={mark(question.id, checked)}
          />
          {question.title}
        </label>
      }
    </fieldset>
    <AskedField
      label="Other questions that were asked"
      left_out={@opened.listed().map(it => it.id)}
      chips={edit @added}
    />
    <label>"Note" <input placeholder="Optional" value={edit @note}/></label>
  </ReportDialog>
}
