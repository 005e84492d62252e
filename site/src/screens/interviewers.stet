import avatar { Avatar }
import fields
import extra/data_table { DataTable, column }
import ../layout { Layout }
import ../parts/person_form { PersonForm }
import ../rules/directory { Person }
import ../rules/ids { InterviewerId }
import ../store

data Row { id: Int, name: Text, email: Text, can_ask: Int, booked: Int, held: Int }
Row is fields.Fields

fn row_of(id: InterviewerId, person: Person) -> Row {
  sessions = store.bank.schedule.sessions.filter(session => session.brief.interviewer == id)
  Row {
    id: Int(id),
    name: person.name,
    email: person.email,
    can_ask: store.bank.catalog.entries.count((_, entry) => entry.can_be_asked_by(id)),
    booked: sessions.count(session => session.status == :booked),
    held: sessions.count(session => session.status == :held),
  }
}

view Interviewers() at "/interviewers" in Layout {
  var is_adding = false

  live columns = [
    column("name", "Name"),
    column("email", "Email"),
    column("can_ask", "Can ask"),
    column("booked", "Upcoming"),
    column("held", "Sessions held"),
  ]
  live rows = store.bank.directory.interviewers.map((id, person) => row_of(id, person))
  live table = data_table.table(@rows, row => "{row.id}", @columns, default_sort: "name")

  <title>"Interviewers · Unseen"</title>
  <header>
    <hgroup>
      <h1>"Interviewers"</h1>
      <p>"Each is offered only the questions that they're trained on."</p>
    </hgroup>
    <button class="primary" on.click={@is_adding = true}>"New interviewer"</button>
  </header>
  <DataTable table={@table} label="Interviewers" empty="There are no interviewers yet.">
    view cell(row, field) {
      match field {
        "name" => <span class="person">
          <Avatar name={row.name}/><a class="row-link" href="/interviewers/{row.id}">{row.name}</a>
        </span>
        "can_ask" => "{row.can_ask.with_noun("question", "questions")}"
        else => "{@table.cell_text(row, field)}"
      }
    }
  </DataTable>
  if @is_adding {
    <PersonForm title="Add an interviewer" who={:interviewer(none)} on.close={@is_adding = false}/>
  }
}
