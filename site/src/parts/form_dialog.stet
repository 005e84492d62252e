import widgets/dialog
import ../rules/refusal { Refusal }
import ./notices { Problem }

// A click outside doesn't close this, and Escape asks first, so a slip can't lose what's been
// typed.
pub view FormDialog(
  title: Str,
  accept: Str,
  problem: Refusal?,
  on.accept,
  on.close,
  children: view(),
) {
  var is_touched = false

  action escape() {
    skip if running

    if @is_touched {
      is_sure = await dialog.confirm(
        "Discard what you've typed?",
        accept: "Discard",
        decline: "Keep editing",
      )
      if not is_sure { return }
    }

    await on.close()
  }

  <dialog.AlertDialog class="roomy" aria-label={title} on.close={escape()}>
    <form on.submit={on.accept()} on.input={@is_touched = true}>
      <h2>{title}</h2>
      children()
      <Problem refusal={problem}/>
      <footer>
        <button type="button" on.click={on.close()}>"Cancel"</button>
        <button class="primary">{accept}</button>
      </footer>
    </form>
  </dialog.AlertDialog>
}
