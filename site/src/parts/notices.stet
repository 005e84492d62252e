import widgets/toasts
import ../rules/refusal { Refusal }
import ../words

pub view NotFound(what: Str) {
  <title>"Not found · Unseen"</title>
  <div class="empty">
    <h1>"There's no such {what}"</h1>
    <a href="/">"Go to the overview"</a>
  </div>
}

// Takes the place of the questions that would have been offered.
pub view OutOfDate() { <p class="empty">{words.explain(:out_of_date)}</p> }

pub view Problem(refusal: Refusal?) {
  if refusal is some(reason) {
    <p class="alert danger" role="alert">{words.explain(reason)}</p>
  }
}

// For a change that has no form in which to show a Problem.
pub fn show_refusal(refusal: Refusal) { toasts.show(words.explain(refusal), kind: :error) }
