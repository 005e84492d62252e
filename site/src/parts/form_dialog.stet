import router
import widgets/dialog
import ../rules/refusal { Refusal }
import ./notices { Problem }

// A click outside doesn't close this, and Escape, Back and a reload ask first, so a slip can't lose
// what's been entered. Picking from a list or removing a chip sends no input event, so a form
// passes `has_silent_edits` once a field that can be changed in those ways has changed.
pub view FormDialog(
  title: Str,
  accept: Str,
  problem: Refusal?,
  has_silent_edits: Bool = false,
  on.accept,
  on.close,
  children: view(),
) {
  var has_typing = false

  live is_touched = @has_typing or has_silent_edits

  task guard_work {
    run while @is_touched

    await router.ask_before_leaving("Discard what you've typed?")
  }

  action escape() {
    skip if running

    if @is_touched {
      is_sure = await dialog.confirm(
        "Discard what you've typed?",
        accept: "Discard",
        decline: "Keep editing",
      )
      if not is_sure { return }
    }

    await on.close()
  }

  <dialog.AlertDialog class="roomy" aria-label={title} on.close={escape()}>
    <form on.submit={on.accept()} on.input={@has_typing = true}>
      <h2>{title}</h2>
      children()
      <Problem refusal={problem}/>
      <footer>
        <button type="button" on.click={on.close()}>"Cancel"</button>
        <button class="primary">{accept}</button>
      </footer>
    </form>
  </dialog.AlertDialog>
}
