import widgets/dialog
import ../rules/refusal { Refusal }
import ./notices { Problem }

// A click outside doesn't close this, so a slip of the mouse can't lose what's been typed.
pub view FormDialog(
  title: Str,
  accept: Str,
  problem: Refusal?,
  on.accept,
  on.close,
  children: view(),
) {
  <dialog.AlertDialog class="roomy" aria-label={title} on.close={on.close()}>
    <form on.submit={on.accept()}>
      <h2>{title}</h2>
      children()
      <Problem refusal={problem}/>
      <footer>
        <button type="button" on.click={on.close()}>"Cancel"</button>
        <button class="primary">{accept}</button>
      </footer>
    </form>
  </dialog.AlertDialog>
}
