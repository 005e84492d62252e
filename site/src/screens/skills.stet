import fields
import unicode
import extra/data_table { column }
import ../layout { Layout }
import ../parts/form_dialog { FormDialog }
import ../parts/notices { show_refusal }
import ../parts/stock_table { Gauge }
import ../rules/directory { Skill, Target }
import ../rules/ids { SkillId }
import ../rules/question { Band }
import ../rules/refusal { Refusal, check_unchanged }
import ../rules/stock
import ../store

data Row { id: SkillId, skill: Skill }
Row is fields.Fields

view Skills() at "/skills" in Layout {
  var is_adding = false
  var editing: Row? = none

  live columns = [column("skill.name", "Skill"), column("skill.target", "Target")]
    + Band.all.map(band => column(band.name, band.label, has_data: false))
    + [data_table.actions_column("Actions", width: 170)]
  live shelves = stock.shelves(store.bank, stock.in_stock(store.bank))
  live rows = store.bank.directory.skills.map((id, skill) => Row { id, skill })
  live table = data_table.table(@rows, row => "{row.id}", @columns, is_paged: false)

  <title>"Skills · Unseen"</title>
  <header>
    <hgroup>
      <h1>"Skills"</h1>
      <p>"A skill runs short when a band has fewer families that can be asked than its target."</p>
    </hgroup>
    <button class="primary" on.click={@is_adding = true}>"New skill"</button>
  </header>
  <data_table.Table table={@table} label="Skills" empty="There are no skills yet.">
    view cell(row, field) {
      if @shelves.first_where(it => it.skill == row.id and it.band.name == field) is some(shelf) {
        <Gauge shelf={shelf}/>
      } else if field == "actions" {
        <button class="small ghost" aria-label="Edit {row.skill.name}" on.click={@editing = row}>
          "Edit"
        </button>
        <button class="small ghost" aria-label="Remove {row.skill.name}" on.click={remove(row.id)}>
          "Remove"
        </button>
      } else {
        "{@table.cell_text(row, field)}"
      }
    }
  </data_table.Table>
  if @is_adding {
    <SkillForm id={none} skill={Skill { name: "", target: 3 }} on.close={@is_adding = false}/>
  }
  if @editing is some(row) {
    <SkillForm key={row.id} id={row.id} skill={row.skill} on.close={@editing = none}/>
  }
}

view SkillForm(id: SkillId?, skill: Skill, on.close) {
  var opened = skill
  var name = skill.name
  var target: Target? = skill.target
  var problem: Refusal? = none

  fn save() {
    edited = Skill { name: unicode.trim(@name), target: @target else return }
    save_skill(id, @opened, edited) catch refusal {
      @problem = refusal
      return
    }

    on.close()
  }

  <FormDialog
    title={if id is none { "Add a skill" } else { "Edit this skill" }}
    accept="Save"
    problem={@problem}
    on.accept={save()}
    on.close={on.close()}
  >
    <label>"Name" <input autofocus value={edit @name}/></label>
    <label>
      "Families wanted in each band" <input inputmode="numeric" required value={edit @target}/>
    </label>
  </FormDialog>
}

fn save_skill(id: SkillId?, opened: Skill, skill: Skill) {
  store.change("{skill.name} was saved.", (edit bank, _) => {
    if id is some(known) { check_unchanged(opened, bank.directory.skills.get(known)) }
    _ = bank.save_skill(id, skill)
  })
}

fn remove(id: SkillId) {
  store.change("The skill was removed.", (edit bank, _) => bank.remove_skill(id)) catch refusal {
    show_refusal(refusal)
  }
}
