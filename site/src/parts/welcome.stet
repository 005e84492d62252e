import ../store
import ../tour

// Suggests what to try in the example, or what a new bank needs next.
pub view Welcome() {
  live directory = store.bank.directory

  if tour.is_shown {
    <aside class="welcome">
      <p>
        <b>"This is an example bank. "</b>
        "Try "
        <a href="/sessions/new?returning=11">"opening a session"</a>
        " for Amara Okafor, who has been here twice, or "
        <a href="/questions/17/retire">"retiring a question"</a> " that's already booked."
      </p>
      <a class="button small" href="/backup">"Start my own"</a>
      <button class="small ghost" on.click={tour.end()}>"Hide this"</button>
    </aside>
  } else if @directory.skills.is_empty() {
    <p class="welcome"><a href="/skills">"First, add the skills that your interviews test."</a></p>
  } else if @directory.interviewers.is_empty() {
    <p class="welcome"><a href="/interviewers">"Next, add your interviewers."</a></p>
  } else if store.bank.catalog.entries.is_empty() {
    <p class="welcome"><a href="/questions">"Now write your first question."</a></p>
  }
}
