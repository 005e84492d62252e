import ../offering
import ../rules/ids { QuestionId, SessionId }
import ../rules/question { Question }
import ../rules/refusal { Refusal }
import ../rules/reports { Picks, Rebooking, Report }
import ../store
import ./form_dialog { FormDialog }
import ./impacts { RebookingCard }

pub type Entered = complete(Report) | incomplete(Refusal)

// A form that says what a past session asked. If saving it would spoil a booking, a preview opens
// over it.
pub view ReportDialog(
  title: Str,
  accept: Str,
  entered: Entered,
  has_silent_edits: Bool,
  on.save: SessionId,
  on.close,
  children: view(),
) {
  var is_previewing = false
  var problem: Refusal? = none

  // The form drops its candidate if another tab removes or replaces them.
  task end_preview {
    run while @is_previewing and entered is :incomplete(refusal)

    (@problem, @is_previewing) = (refusal, false)
  }

  fn save() {
    @problem = if entered is :incomplete(refusal) { refusal } else { none }
    :complete(report) = entered else return
    id = store.save_report(report, Map(), []) catch refusal {
      if refusal == :not_previewed { @is_previewing = true } else { @problem = refusal }
      return
    }

    on.save(id)
  }

  <FormDialog
    title={title}
    accept={accept}
    problem={@problem}
    has_silent_edits={has_silent_edits}
    on.accept={save()}
    on.close={on.close()}
  >
    children()
  </FormDialog>
  if @is_previewing and entered is :complete(report) {
    <Preview report={report} on.save={on.save(value)} on.close={@is_previewing = false}/>
  }
}

type Outlook = changes(List<Rebooking>) | refused(Refusal)

fn outlook_for(report: Report, picks: Picks) -> Outlook {
  found = offering.rebookings(report, picks) catch refusal { return :refused(refusal) }
  :changes(found else return :refused(:out_of_date))
}

// This follows the bank and the clock for as long as it's open.
view Preview(report: Report, on.save: SessionId, on.close) {
  var picks = Picks()
  var problem: Refusal? = none

  live outlook = outlook_for(report, @picks)
  live rebookings: List<Rebooking> = if @outlook is :changes(all) { all } else { [] }

  fn pick(booking: SessionId, outgoing: QuestionId, incoming: List<Question>) {
    @picks[(booking, outgoing)] = incoming

    // A later pick that no longer suits is forgotten, so that it can't come back unnoticed.
    swaps = @rebookings.flat_map(it => it.swaps)
    chosen = Map.of(swaps, it => ((it.impact.session.id, it.impact.outgoing.id), it.chosen))
    @picks.retain((place, picked) => chosen.get(place) == picked)
  }

  fn save(shown: [Rebooking]) {
    id = store.save_report(report, @picks, shown) catch refusal {
      @problem = refusal
      return
    }

    on.save(id)
  }

  shown = @rebookings

  <FormDialog
    title="Bookings that this spoils"
    accept="Save it all"
    problem={if @outlook is :refused(refusal) { refusal } else { @problem }}
    on.accept={save(shown)}
    on.close={on.close()}
  >
    <div class="stack spoiled">
      if not shown.is_empty() {
        <p class="muted">
          "The candidate turns out to have seen a family that they're booked for. This is a preview, and nothing changes until you save."
        </p>
      } else if @outlook is :changes(_) {
        <p class="empty">"No booking is spoiled any more, so none will change."</p>
      }
      for rebooking in shown key rebooking.booking.id {
        <RebookingCard
          rebooking={rebooking}
          on.pick={pick(rebooking.booking.id, value.0, value.1)}
        />
      }
    </div>
  </FormDialog>
}
