import widgets/dialog
import ../rules/directory { Person }
import ../rules/ids { CandidateId }
import ../rules/refusal { Refusal }
import ../store
import ./notices { Problem }

// Asks whether a new candidate is one who's already here. `on.choose` is given the one that staff
// chose, and `on.add` the new one's id, if they said that it's someone else.
pub view LookAlikes(person: Person, on.choose: CandidateId, on.add: CandidateId, on.close) {
  var problem: Refusal? = none

  fn add_anyway(shown: [Person]) {
    newcomer = copy person
    id = store.change(
      "{person.name} was added.",
      (edit bank, _) => bank.add_someone_else(newcomer, shown),
    ) catch refusal {
      @problem = refusal
      return
    }

    on.add(id)
    on.close()
  }

  found = store.bank.directory.look_alikes(person.name)

  <dialog.AlertDialog
    class="look-alikes"
    aria-label="Is {person.name} already here?"
    on.close={on.close()}
  >
    <div class="stack">
      <h2>"Is {person.name} already here?"</h2>
      <p>
        "If a returning candidate is added again, they may be offered questions that they've seen."
      </p>
      <ul class="list">
        for (id, other) in found key id {
          <li>
            <div><b>{other.name}</b><small>{describe(id, other)}</small></div>
            <button
              type="button"
              aria-label="Choose {other.name}, {describe(id, other)}"
              on.click={
                on.choose(id)
                on.close()
              }
            >
              "Choose"
            </button>
          </li>
        }
      </ul>
      <Problem refusal={@problem}/>
    </div>
    <footer>
      <button type="button" autofocus on.click={on.close()}>"Cancel"</button>
      <button type="button" on.click={add_anyway(found.map(it => it.1))}>
        "This is someone else"
      </button>
    </footer>
  </dialog.AlertDialog>
}

fn describe(id: CandidateId, person: Person) -> Text {
  held = store.bank.schedule.sessions.count(it => it.brief.candidate == id and it.status == :held)
  email = if person.email.is_empty() { "No email address" } else { person.email }
  "{email} · {held.with_noun("session", "sessions")} held"
}
