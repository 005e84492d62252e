import fields
import extra/data_table { DataTable, FilterOption, Query, column }
import ../layout { Layout }
import ../parts/badges { DifficultyBadge, Readiness, ReadinessBadge, readiness_of }
import ../parts/question_form { QuestionForm }
import ../rules/catalog { Entry }
import ../rules/question { Band, Difficulty }
import ../store

data Row {
  id: Int,
  title: Text,
  wording: Text,
  family: Text,
  skills: List<Text>,
  band: Band,
  difficulty: Difficulty,
  minutes: Int,
  uses: Int,
  readiness: Readiness,
}

Row is fields.Fields

fn row_of(entry: Entry) -> Row {
  question = entry.question
  Row {
    id: Int(question.id),
    title: question.title,
    wording: question.wording,
    family: store.bank.catalog.family_name(question.family),
    skills: question.skills.map(skill => store.bank.directory.skill_name(skill)),
    band: question.band(),
    difficulty: question.difficulty,
    minutes: question.minutes,
    uses: store.bank.schedule.sessions.count(it => it.counts() and it.asks(question.id)),
    readiness: readiness_of(entry),
  }
}

view Questions(
  edit search: Text = "",
  edit filter: Text = "",
  edit sort: Text = "",
  edit page: Int = 1,
  edit page_size: Int = 25,
) at "/questions" in Layout {
  var is_writing = false

  live columns = [
    column("title", "Question", also_shows: ["wording"]),
    column("family", "Family"),
    column("skills", "Skills", sortable: false, filter: true, cell_class: "wrap"),
    column("band", "Band", options: Band.all.map(it => FilterOption {
      value: it.name,
      label: it.label,
    })),
    column("minutes", "Minutes", cell_class: "wide-only"),
    column("uses", "Sessions", cell_class: "wide-only"),
    column("readiness", "Status", options: Readiness.all.map(it => FilterOption {
      value: it.name,
      label: it.label,
    })),
  ]
  live rows = store.bank.catalog.entries.map((_, entry) => row_of(entry))
  live query = Query {
    search: @search,
    filter: @filter,
    sort: @sort,
    page: @page,
    page_size: @page_size,
  }

  live table = data_table.table(
    @rows,
    row => "{row.id}",
    @columns,
    @query,
    default_sort: "family",
    on.query: (@search, @filter, @sort, @page, @page_size) = value.parts(),
  )

  <title>"Questions · Unseen"</title>
  <header>
    <hgroup>
      <h1>"Questions"</h1>
      <p>"Close variants share a family. A candidate who has seen one has seen them all."</p>
    </hgroup>
    <button class="primary" on.click={@is_writing = true}>"New question"</button>
  </header>
  if @is_writing {
    <QuestionForm purpose={:new_question} on.close={@is_writing = false}/>
  }
  <DataTable table={@table} label="Questions" empty="There are no questions yet.">
    view cell(row, field) {
      match field {
        "title" => <a class="row-link" href="/questions/{row.id}">{row.title}</a>
        "skills" => "{row.skills.join(", ")}"
        "band" => <DifficultyBadge difficulty={row.difficulty}/>
        "readiness" => <ReadinessBadge readiness={row.readiness}/>
        else => "{@table.cell_text(row, field)}"
      }
    }
  </DataTable>
}
