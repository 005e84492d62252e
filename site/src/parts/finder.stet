import router
import widgets/shortcuts { Command }
import ../store

type Place = planner | question(Int) | candidate(Int) | interviewer(Int)

// Goes to any question or person by name.
pub view Finder(on.close) {
  <shortcuts.Palette commands={places()} on.run={go_to(value)} on.close={on.close()}/>
}

fn places() -> List<Command<Place>> {
  var all: List<Command<Place>> = [Command { id: :planner, label: "Open a session" }]
  for id, person in store.bank.directory.candidates {
    all.push(Command { id: :candidate(Int(id)), label: "{person.name} · Candidate" })
  }

  for id, person in store.bank.directory.interviewers {
    all.push(Command { id: :interviewer(Int(id)), label: "{person.name} · Interviewer" })
  }

  for id, entry in store.bank.catalog.entries {
    family = store.bank.catalog.family_name(entry.question.family)
    all.push(Command { id: :question(Int(id)), label: "{entry.question.title} · {family}" })
  }

  all
}

fn go_to(place: Place) {
  match place {
    :planner => router.push("/sessions/new")
    :question(id) => router.push("/questions/{id}")
    :candidate(id) => router.push("/candidates/{id}")
    :interviewer(id) => router.push("/interviewers/{id}")
  }
}
