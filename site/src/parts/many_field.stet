import text_search
import widgets/combobox { MultiSelect, Option }

// A field for several records, which are shown by their names and kept by their ids.
pub view ManyField<Id: Equal + Shown + Copy + Owned>(
  id: HtmlName,
  label: Str,
  choices: List<(Id, Text)>,
  edit chosen: List<Id>,
) {
  var search = ""

  live options =
    choices.map(((choice, name)) => (choice, Option { value: "{choice}", label: name }))

  <div class="field">
    <label for={id}>{label}</label>
    <MultiSelect
      id={id}
      chosen={@chosen.filter_map(choice => @options.first_where(it => it.0 == choice)?.1)}
      options={@options.map(it => it.1).filter(it => text_search.contains(it.label, @search))}
      on.search={@search = value}
      on.change={
        @chosen = value.filter_map(option => @options.first_where(it => it.1 == option)?.0)
      }
    />
  </div>
}
