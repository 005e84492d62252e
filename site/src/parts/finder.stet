import router
import widgets/shortcuts { Command }
import ../store
import ../words

type Place = planner | question(Int) | candidate(Int) | interviewer(Int)

// Goes to any question or person by name.
pub view Finder(on.close) {
  <shortcuts.Palette commands={places()} on.run={go_to(value)} on.close={on.close()}/>
}

fn places() -> List<Command<Place>> {
  var all: List<Command<Place>> = [Command { id: :planner, label: "Open a session" }]
  for (id, name) in words.people_to_pick(store.bank.directory.candidates) {
    all.push(Command { id: :candidate(Int(id)), label: "{name} · Candidate" })
  }

  for (id, name) in words.people_to_pick(store.bank.directory.interviewers) {
    all.push(Command { id: :interviewer(Int(id)), label: "{name} · Interviewer" })
  }

  catalog = store.bank.catalog
  for (id, title) in words.questions_to_pick() {
    family = catalog.family_name(catalog.entries[id].question.family)
    all.push(Command { id: :question(Int(id)), label: "{title} · {family}" })
  }

  all
}

fn go_to(place: Place) {
  match place {
    :planner => router.push("/sessions/new")
    :question(id) => router.push("/questions/{id}")
    :candidate(id) => router.push("/candidates/{id}")
    :interviewer(id) => router.push("/interviewers/{id}")
  }
}
