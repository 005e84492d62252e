import text_search
import unicode
import widgets/combobox { MultiSelect, Option }

// What a ManyField holds. The ids are private, so no form can save them and drop the text.
pub type Chips<Id> { ids: List<Id>, typed: Text = "" }

pub fn chips_of<Id: Copy + Owned>(ids: [Id]) -> Chips<Id> { Chips { ids } }

// Text that has been typed but not picked. Spaces alone don't count.
pub fn Chips.unpicked(self) -> Text? {
  text = unicode.trim(@typed)
  if text.is_empty() { none } else { text }
}

// Returns none while there's unpicked text.
pub fn Chips.picked<Id: Copy + Owned>(self) -> List<Id>? {
  if @unpicked() is none { copy @ids } else { none }
}

// A field for several records, which are shown by their names and kept by their ids.
pub view ManyField<Id: Equal + Shown + Copy + Owned>(
  id: HtmlName,
  label: Str,
  choices: List<(Id, Text)>,
  edit chips: Chips<Id>,
) {
  live options =
    choices.map(((choice, name)) => (choice, Option { value: "{choice}", label: name }))

  <div class="field">
    <label for={id}>{label}</label>
    <MultiSelect
      id={id}
      chosen={@chips.ids.filter_map(choice => @options.first_where(it => it.0 == choice)?.1)}
      options={@options.map(it => it.1).filter(it => text_search.contains(it.label, @chips.typed))}
      on.search={@chips.typed = value}
      on.change={
        @chips.ids = value.filter_map(option => @options.first_where(it => it.1 == option)?.0)
      }
    />
  </div>
}
