import avatar { Avatar }
import fields
import locale
import extra/data_table { DataTable, column }
import ../layout { Layout }
import ../parts/person_form { PersonForm }
import ../rules/directory { Person }
import ../rules/ids { CandidateId }
import ../store

data Row { id: Int, name: Text, email: Text, held: Int, families: Int, next: Moment? }
Row is fields.Fields

fn row_of(id: CandidateId, person: Person) -> Row {
  sessions = store.bank.schedule.sessions.filter(session => session.brief.candidate == id)
  held = sessions.filter(session => session.status == :held)
  Row {
    id: Int(id),
    name: person.name,
    email: person.email,
    held: held.size,
    families: Set.of(held.flat_map(session => session.questions.map(it => it.family))).size,
    next: sessions.filter(it => it.status == :booked).map(it => it.starts).min(),
  }
}

view Candidates() at "/candidates" in Layout {
  var is_adding = false

  live columns = [
    column("name", "Name"),
    column("email", "Email"),
    column("next", "Next session"),
    column("held", "Sessions held"),
    column("families", "Families seen"),
  ]
  live rows = store.bank.directory.candidates.map((id, person) => row_of(id, person))
  live table = data_table.table(@rows, row => "{row.id}", @columns, default_sort: "name")

  <title>"Candidates · Unseen"</title>
  <header>
    <hgroup>
      <h1>"Candidates"</h1>
      <p>"The bank remembers what each has seen, however long ago."</p>
    </hgroup>
    <button class="primary" on.click={@is_adding = true}>"New candidate"</button>
  </header>
  <DataTable table={@table} label="Candidates" empty="There are no candidates yet.">
    view cell(row, field) {
      match field {
        "name" => <span class="person">
          <Avatar name={row.name}/><a class="row-link" href="/candidates/{row.id}">{row.name}</a>
        </span>
        "next" => "{row.next.map(moment => locale.date_time(moment)) else "None"}"
        else => "{@table.cell_text(row, field)}"
      }
    }
  </DataTable>
  if @is_adding {
    <PersonForm title="Add a candidate" who={:candidate(none)} on.close={@is_adding = false}/>
  }
}
