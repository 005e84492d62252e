import icons { Icon }
import widgets/dialog
import ../rules/question { Minutes }
import ../rules/ids { InterviewerId }
import ../rules/refusal { Refusal, check_unchanged }
import ../rules/session { Brief, Session }
import ../store
import ../words
import ./correction_form { CorrectionForm }
import ./form_dialog { FormDialog }
import ./notices { show_refusal }
import ./session_fields { ClashWarning, InterviewerField, StartFields }

pub view SessionActions(session: Session) {
  var is_rescheduling = false
  var is_correcting = false

  fn start() {
    id = session.id
    store.change(
      "The session has started.",
      (edit bank, now) => bank.start(id, now),
    ) catch refusal {
      show_refusal(refusal)
    }
  }

  action call_off(title: Text, accept: Text) {
    skip if running

    (id, status) = (session.id, session.status)
    detail = "{words.candidate_of(session)} may then be offered these questions again."
    if not await dialog.confirm(
      title,
      detail: detail,
      accept: accept,
      decline: "Keep it",
      is_destructive: true,
    ) {
      return
    }

    store.call_off(id, status) catch refusal { show_refusal(refusal) }
  }

  <div class="row no-print">
    <button class="ghost" on.click={Window.print()}><Icon name={icons.printer}/>"Print"</button>
    if session.status == :booked {
      <button class="ghost" on.click={call_off("Cancel this session?", "Cancel it")}>
        "Cancel session"
      </button>
      <button on.click={@is_rescheduling = true}>"Reschedule"</button>
      <button class="primary" on.click={start()}>"Start now"</button>
    } else if session.status == :held {
      <button
        class="ghost"
        on.click={call_off("Were none of these questions asked?", "None were asked")}
      >
        "It didn't take place"
      </button>
    }
    if session.is_past() {
      <button on.click={@is_correcting = true}>"Correct what was asked"</button>
    }
  </div>
  if @is_correcting {
    <CorrectionForm session={session} on.close={@is_correcting = false}/>
  }
  if @is_rescheduling {
    <RescheduleDialog session={session} on.close={@is_rescheduling = false}/>
  }
}

view RescheduleDialog(session: Session, on.close) {
  var opened = (session.starts, session.brief)
  var starts: Moment? = session.starts
  var interviewer: InterviewerId? = session.brief.interviewer
  var minutes: Minutes? = session.brief.minutes
  var problem: Refusal? = none

  live moved = rescheduled(session, @starts, @interviewer, @minutes)

  fn save() {
    (was, changed) = (copy @opened, copy (@moved else return))
    store.change("The session was rescheduled.", (edit bank, now) => {
      check_unchanged(was, bank.schedule.get(changed.id).map(it => (it.starts, it.brief)))
      bank.amend(changed, now)
    }) catch refusal {
      @problem = refusal
      return
    }

    on.close()
  }

  <FormDialog
    title="Reschedule this session"
    accept="Save"
    problem={@problem}
    on.accept={save()}
    on.close={on.close()}
  >
    <StartFields starts={edit @starts}/>
    <div class="pair">
      <InterviewerField chosen={edit @interviewer}/>
      <label>"Minutes" <input inputmode="numeric" required value={edit @minutes}/></label>
    </div>
    if @moved is some(moved) {
      <ClashWarning starts={moved.starts} brief={moved.brief} moving={moved.id}/>
    }
  </FormDialog>
}

fn rescheduled(
  session: Session,
  starts: Moment?,
  interviewer: InterviewerId?,
  minutes: Minutes?,
) -> Session? {
  brief = Brief { ..session.brief, interviewer: try interviewer, minutes: try minutes }
  Session { ..session, starts: try starts, brief }
}
