import fields
import extra/data_table
import ../rules/ids { SkillId }
import ../rules/question { Band }
import ../rules/stock { Shelf }
import ../store

data Row { id: Int, skill: Text }
Row is fields.Fields

// A row for each skill, with the families that it has in each band.
pub view StockTable(shelves: [Shelf], label: Str) {
  live columns = [data_table.column("skill", "Skill", cell_class: "wrap")]
    + Band.all.map(band => data_table.column(band.name, band.label, has_data: false))
  live rows = store.bank.directory.skills.map((id, skill) => Row { id: Int(id), skill: skill.name })
  live table = data_table.table(@rows, row => "{row.id}", @columns, is_paged: false)

  <data_table.Table
    table={@table}
    label={label}
    empty="There are no skills yet."
    cards={false}
    class="stock"
  >
    view cell(row, field) {
      if shelves.first_where(it => it.skill == SkillId(row.id) and it.band.name == field)
          is some(shelf) {
        <Gauge shelf={shelf}/>
      } else {
        {row.skill}
      }
    }
  </data_table.Table>
}

const max_pips = 8

// Draws a solid pip for each family, and a hollow one for each that the target still wants.
pub view Gauge(shelf: Shelf) {
  <span
    class="gauge"
    class.short={shelf.is_short()}
    class.out={shelf.is_short() and shelf.families == 0}
  >
    <b>
      if shelf.is_short() { "{shelf.families} of {shelf.target}" } else { "{shelf.families}" }
    </b>
    <span class="pips" aria-hidden="true">
      for pip in 0..min(max(shelf.families, shelf.target), max_pips) {
        <i class.hollow={pip >= shelf.families}></i>
      }
    </span>
  </span>
}
