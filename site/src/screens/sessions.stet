import fields
import locale
import extra/data_table { DataTable, FilterOption, column }
import ../layout { Layout }
import ../parts/badges { BandBadge, Standing, StandingBadge, standing_of }
import ../parts/record_form { RecordForm }
import ../rules/question { Band }
import ../store
import ../words

data Row {
  id: Int,
  candidate: Text,
  starts: Moment,
  interviewer: Text,
  band: Band,
  questions: Text,
  standing: Standing,
}

Row is fields.Fields

view Sessions() at "/sessions" in Layout {
  var is_recording = false

  live columns = [
    column("candidate", "Candidate"),
    column("starts", "Starts"),
    column("interviewer", "Interviewer", filter: true),
    column("questions", "Questions", cell_class: "wrap"),
    column("band", "Band", options: Band.all.map(it => FilterOption {
      value: it.name,
      label: it.label,
    })),
    column("standing", "Status", options: Standing.all.map(it => FilterOption {
      value: it.name,
      label: it.label,
    })),
  ]
  live rows = store.bank.schedule.sessions.map(session => Row {
    id: Int(session.id),
    candidate: words.candidate_of(session),
    starts: session.starts,
    interviewer: words.interviewer_of(session),
    band: session.brief.band,
    questions: words.titles(session.questions),
    standing: standing_of(session),
  })

  live table = data_table.table(@rows, row => "{row.id}", @columns, default_sort: "-starts")

  <title>"Sessions · Unseen"</title>
  <header>
    <hgroup>
      <h1>"Sessions"</h1>
      <p>"Every interview that's booked or has been held."</p>
    </hgroup>
    <div class="row">
      <button class="ghost" on.click={@is_recording = true}>"Record a past session"</button>
      <a class="button primary" href="/sessions/new">"Open a session"</a>
    </div>
  </header>
  if @is_recording { <RecordForm on.close={@is_recording = false}/> }
  <DataTable table={@table} label="Sessions" empty="There are no sessions yet.">
    view cell(row, field) {
      match field {
        "candidate" => <a class="row-link" href="/sessions/{row.id}">{row.candidate}</a>
        "band" => <BandBadge band={row.band}/>
        "standing" => <StandingBadge standing={row.standing}/>
        "starts" => "{locale.date_time(row.starts)}"
        else => "{@table.cell_text(row, field)}"
      }
    }
  </DataTable>
}
