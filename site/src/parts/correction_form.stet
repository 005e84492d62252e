import unicode
import ../rules/ids { QuestionId }
import ../rules/refusal { Refusal }
import ../rules/reports { Report }
import ../rules/session { Session }
import ../store
import ../words
import ./form_dialog { FormDialog }
import ./many_field { ManyField }

// Says what a past session really asked.
pub view CorrectionForm(session: Session, on.close) {
  var opened = session
  var ticked = session.questions.map(it => it.id).filter(id => session.was_asked(id))
  var added: List<QuestionId> = []
  var note = ""
  var problem: Refusal? = none

  live report = Report {
    subject: :correction(@opened, unicode.trim(@note)),
    asked: @ticked + @added,
  }

  fn mark(id: QuestionId, is_asked: Bool) {
    @ticked.retain(other => other != id)
    if is_asked { @ticked.push(id) }
  }

  fn save() {
    _ = store.save_report(@report, Map(), [])
    on.close()
  }

  <FormDialog
    title="Correct what was asked"
    accept="Save"
    problem={@problem}
    has_new_chips={not @added.is_empty()}
    on.accept={save() catch refusal { @problem = refusal }}
    on.close={on.close()}
  >
    <fieldset>
      <legend>"Tick the questions that were asked"</legend>
      for at, question in @opened.listed() key at {
        <label>
          <input
            type="checkbox"
            checked={@ticked.has(question.id)}
            on.change={mark(question.id, checked)}
          />
          {question.title}
        </label>
      }
    </fieldset>
    <ManyField
      id="asked"
      label="Other questions that were asked"
      choices={words.questions_to_pick().filter(((id, _)) => not @opened.lists(id))}
      chosen={edit @added}
    />
    <small class="muted">"Each is kept in the wording that it had at the time."</small>
    <label>"Note" <input placeholder="Optional" value={edit @note}/></label>
  </FormDialog>
}
