import text_search
import unicode
import widgets/combobox { MultiSelect, Option }
import ../rules/refusal { Refusal }

// What a ManyField holds. The ids are private, so no form can save them and drop the text.
pub type Chips<Id> { ids: List<Id>, typed: Text = "" }

pub fn chips_of<Id: Copy + Owned>(ids: [Id]) -> Chips<Id> { Chips { ids } }

// Returns the ids that were picked. It's refused while the field holds text that wasn't.
pub fn Chips.picked<Id: Copy + Owned>(self) -> List<Id> fails Refusal {
  refuse_unpicked([@typed])
  @ids
}

// For a form with two such fields, so that one refusal quotes the text in both.
pub fn both_picked<A: Copy + Owned, B: Copy + Owned>(
  first: Chips<A>,
  second: Chips<B>,
) -> (List<A>, List<B>) fails Refusal {
  refuse_unpicked([first.typed, second.typed])
  (first.ids, second.ids)
}

// Spaces alone don't count.
fn refuse_unpicked(typed: [Str]) fails Refusal {
  texts = typed.map(it => Text(unicode.trim(it))).filter(it => not it.is_empty())
  if not texts.is_empty() { fail Refusal.not_picked(texts) }
}

// A field for several records, which are shown by their names and kept by their ids.
pub view ManyField<Id: Equal + Shown + Copy + Owned>(
  id: HtmlName,
  label: Str,
  choices: List<(Id, Text)>,
  edit chips: Chips<Id>,
) {
  live options =
    choices.map(((choice, name)) => (choice, Option { value: "{choice}", label: name }))

  <div class="field">
    <label for={id}>{label}</label>
    <MultiSelect
      id={id}
      chosen={@chips.ids.filter_map(choice => @options.first_where(it => it.0 == choice)?.1)}
      options={@options.map(it => it.1).filter(it => text_search.contains(it.label, @chips.typed))}
      on.search={@chips.typed = value}
      on.change={
        @chips.ids = value.filter_map(option => @options.first_where(it => it.1 == option)?.0)
      }
    />
  </div>
}
